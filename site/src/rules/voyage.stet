// Works the ship's cargo at each port in turn.
import ./booking { Booking }
import ./lading { Outcome, is_loaded_in_turn, is_new_cargo, those_loaded }
import ./ports { Mark, Port }
import ./reloading {
  Reloading, can_try_again, is_bottom_up, fills_places_in_turn, goes_before, is_queue_for,
  is_reachable, keeps_order, keeps_to_own_stacks,
}
import ./ship { Bay, Hold, Slot, is_hold_of }
import ./stacking { Container, is_open, is_same, is_sound, times_in }
import ./stow { Stow }
import ./unloading {
  Removal, are_just_those_needed, is_deck_first, is_top_down, is_true_reason, must_lift,
}

part voyage_rules

// A port loads her in three steps. The shifted containers have a first try at getting places, the
// new cargo goes in, and then any that were unplaced have a second try.
pub data LoadingUp { first_try: Reloading, outcomes: List<Outcome>, second_try: Reloading }

// All that happens at one port. `new_cargo` is the later cargo that's waiting there, in loading
// order.
pub type Call {
  pub readonly port: Port,
  pub readonly arriving: List<Container>,
  pub readonly new_cargo: List<Container>,
  pub readonly removals: List<Removal>,
  pub readonly opened: List<Hold>,
  pub readonly loading: LoadingUp,
  pub readonly departing: List<Container>,
}
  // `replay.lifts` relies on these to put the lids' lifts in the right places.
  claim is_deck_first(@removals)
  claim every hold: Hold { @opened.count(it => it == hold) <= 1 }
  claim clears_lids(@arriving, @removals, @opened)
  claim every it in @removals { is_reachable(@opened, it.box.slot) }
  claim reaches_every_slot(@opened, @loading)

pub fn sail(stow: Stow, route: [Port]) -> List<Call> {
  proved require loads_in_time(route, stow.later_cargo)
  claim result.map(call => call.port) == route

  // The voyage starts with the instructor's cargo, and each port gets what the last one left.
  claim if not result.is_empty() { result[0].arriving == stow.home_cargo }
  claim every i in 1..result.size { result[i].arriving == result[i - 1].departing }

  // Each port has just its own new cargo, and none is aboard before its loading port.
  claim every call in result { has_own_cargo(stow.later_cargo, call) }
  claim every i in 0..result.size {
    has_none_early(stow.later_cargo, route[..i], result[i].arriving)
  }

  claim every call in result { unloads_rightly(stow.bays, call) }
  claim every call in result { lands_what_is_due(call) }
  claim every call in result { opens_just_what_it_must(stow.bays, call) }
  claim every call in result { counts_every_extra_lift(stow.bays, call) }
  claim every call in result { reloads_by_the_rules(stow.bays, call) }
  claim every call in result { strands_only_for_want_of_room(stow.bays, call) }
  claim every call in result { loses_nothing(call) }
  claim every call in result { is_sound(stow.bays, call.departing) }

  // Over the voyage, each container is landed, left ashore or shut out exactly once, just as it
  // was planned.
  claim every box in stow.home_cargo {
    if any port in route { port.mark == box.port } {
      result.sum(call => times_ashore(call, box)) == 1
    }
  }

  claim every it in stow.later_cargo {
    if calls_at(route, it.from) and calls_at(route, it.port) {
      result.sum(call => times_ashore(call, it.on_quay())) == 1
    }
  }

  // No other container ever is.
  claim every box: Container {
    result.sum(call => times_ashore(call, box))
      <= times_in(stow.home_cargo, box) + times_booked(stow.later_cargo, route, box)
  }

  var calls = List<Call>(), aboard = copy stow.home_cargo
  for index, port in route {
    invariant aboard
      == if calls.is_empty() { stow.home_cargo } else { calls[calls.size - 1].departing }
    invariant every box: Container {
      calls.sum(call => times_ashore(call, box)) + times_in(aboard, box)
        == times_in(stow.home_cargo, box) + times_booked(stow.later_cargo, route[..index], box)
    }

    invariant has_none_early(stow.later_cargo, route[..index], aboard)

    invariant every box in aboard {
      every passed in route[..index] { box.port != passed.mark }
    }

    new_cargo = stow.new_cargo_at(port.mark)
    proof adds_own_cargo(stow.later_cargo, route, index, new_cargo)
    call = work(stow.bays, aboard, port, new_cargo)
    proof nothing_comes_from_nowhere(call)
    aboard = call.departing
    calls.push(call)
  }

  prove every box in stow.home_cargo { times_in(stow.home_cargo, box) == 1 }
  prove every box in stow.home_cargo { times_booked(stow.later_cargo, route, box) == 0 }
  prove every it in stow.later_cargo {
    if calls_at(route, it.from) { times_booked(stow.later_cargo, route, it.on_quay()) == 1 }
  } by {
    is_booked_once(stow.later_cargo, route, it)
  }

  prove every it in stow.later_cargo { times_in(stow.home_cargo, it.on_quay()) == 0 }
  prove every it in stow.later_cargo {
    if calls_at(route, it.port) { times_in(aboard, it.on_quay()) == 0 }
  }

  calls
}

fn work(bays: [Bay], arriving: [Container], port: Port, new_cargo: [Container]) -> Call {
  proved require is_sound(bays, arriving) and is_new_cargo(bays, arriving, new_cargo)
  proved require every box in new_cargo { box.port != port.mark }
  claim result.port == port and result.arriving == arriving and result.new_cargo == new_cargo
  claim is_sound(bays, result.departing)
  claim unloads_rightly(bays, result)
  claim lands_what_is_due(result)
  claim opens_just_what_it_must(bays, result)
  claim counts_every_extra_lift(bays, result)
  claim loses_nothing(result)
  claim reloads_by_the_rules(bays, result)
  claim strands_only_for_want_of_room(bays, result)

  removals = unloading.removals(bays, arriving, port.mark, new_cargo)
  waiting = removals.filter(it => it.reason != :due).map(it => it.box).reversed()
  prove every removal in removals { (removal.reason == :due) == (removal.box.port == port.mark) }
  prove every box in waiting { box.port != port.mark }
  prove waiting.size == removals.map(it => it.box).count(box => box.port != port.mark)

  opened = holds_to_open(bays, arriving, port.mark, new_cargo)
  proof lids_match_removals(bays, arriving, port.mark, new_cargo, removals, opened)
  prove every box in waiting { is_reachable(opened, box.slot) }
  var departing = unloading.left_aboard(bays, arriving, port.mark, new_cargo)
  prove every box in departing { box.port != port.mark }
  proof unloading.each_is_landed_shifted_or_left(bays, arriving, port.mark, new_cargo, removals)
  proof shifted_ones_form_a_queue(
    bays, arriving, port.mark, new_cargo, removals, departing, waiting,
  )
  loading = load_up(bays, opened, edit departing, waiting, new_cargo)
  Call { port, arriving, new_cargo, removals, opened, loading, departing }
}

fn load_up(
  bays: [Bay],
  opened: [Hold],
  edit aboard: List<Container>,
  waiting: [Container],
  new_cargo: [Container],
) -> LoadingUp {
  proved require is_sound(bays, aboard) and is_queue_for(bays, aboard, waiting)
  proved require is_new_cargo(bays, aboard, new_cargo) and is_new_cargo(bays, waiting, new_cargo)
  proved require every box in waiting { is_reachable(opened, box.slot) }
  proved require every box in new_cargo { is_reachable(opened, box.slot) }

  spec unloaded = Unloaded { opened, left: old aboard, shifted: waiting, new_cargo }
  spec stranded = result.second_try.unplaced
  claim is_sound(bays, aboard)
  claim is_loaded_up(bays, unloaded, result, aboard)
  claim have_no_room(bays, opened, aboard, stranded)
  claim reaches_every_slot(opened, result)
  claim every box in stranded { waiting.has(box) }
  claim every port: Mark {
    if has_none_for(old aboard, port)
        and has_none_for(waiting, port)
        and has_none_for(new_cargo, port) {
      has_none_for(aboard, port)
    }
  }

  claim count_put_back(result.first_try) + count_put_back(result.second_try) + stranded.size
    == waiting.size
  claim every box: Container {
    times_in(aboard, box) + times_in(stranded, box) + times_shut_out(result.outcomes, box)
      == times_in(old aboard, box) + times_in(waiting, box) + times_in(new_cargo, box)
  }

  first_try = reloading.reload(bays, opened, edit aboard, waiting)
  outcomes = lading.lade(bays, edit aboard, new_cargo)
  proof each_is_loaded_or_shut_out(outcomes)
  ashore = first_try.unplaced.sorted_by(box => box.slot.tier)
  proof unplaced_ones_form_a_queue(bays, aboard, first_try.unplaced, ashore)
  second_try = reloading.reload(bays, opened, edit aboard, ashore)
  prove every box in first_try.put_back() { is_among(waiting, box) }
  prove every box in second_try.put_back() { is_among(waiting, box) }
  prove every it in outcomes { is_among(new_cargo, it.box) }
  prove every box in those_loaded(outcomes) { is_among(new_cargo, box) }
  LoadingUp { first_try, outcomes, second_try }
}

fn holds_to_open(
  bays: [Bay],
  aboard: [Container],
  port: Mark,
  new_cargo: [Container],
) -> List<Hold> {
  proved require every box in aboard { box.slot.is_within(bays) }
  proved require every box in new_cargo { box.slot.is_within(bays) }
  claim every hold: Hold {
    result.count(it => it == hold)
      == Int(is_hold_of(bays, hold) and has_work(aboard, port, new_cargo, hold))
  }

  claim are_lids_for(bays, aboard, port, new_cargo, result)
  claim every box in new_cargo { is_reachable(result, box.slot) }

  due = aboard.filter(box => box.port == port)
  ship.holds(bays).filter(hold => has_any_of(hold, due) or has_any_of(hold, new_cargo))
}

fn has_any_of(hold: Hold, boxes: [Container]) -> Bool {
  boxes.any(box => box.slot.level == :hold and hold.serves(box.slot))
}

pub fn Call.discharged(self) -> List<Container> {
  @removals.filter(it => it.reason == :due).map(it => it.box)
}

pub fn Call.shifts(self) -> List<Removal> { @removals.filter(it => it.reason != :due) }

// The shifted containers that she sails without.
pub fn Call.stranded(self) -> List<Container> { @loading.second_try.unplaced }

pub fn Call.loaded(self) -> List<Container> { lading.loaded(@loading.outcomes) }

pub fn Call.shut_out(self) -> List<Outcome> { @loading.outcomes.filter(it => it.fate != :loaded) }

// All that goes aboard here, in the order that its places are settled.
pub fn Call.put_aboard(self) -> List<Container> {
  @loading.first_try.put_back() + @loaded() + @loading.second_try.put_back()
}

// Every lift of a container that arrived for another port, whether off the ship or back on.
pub fn Call.extra_lifts(self) -> Int {
  @shifts().size + @loading.first_try.put_back().size + @loading.second_try.put_back().size
}
