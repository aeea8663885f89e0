// Works the ship's cargo at each port in turn.
import ./lading { Lading }
import ./ports { Mark, Port }
import ./reloading {
  Reloading, fills_places_in_turn, goes_before, is_queue_for, is_reachable, keeps_order,
  keeps_to_own_stacks,
}
import ./ship { Bay, Hold, Slot, is_hold_of }
import ./stacking { Container, is_open, is_sound, times_in }
import ./stow { Stow }
import ./unloading {
  Removal, are_just_those_needed, is_deck_first, is_top_down, is_true_reason, must_lift,
}

part voyage_rules

// All that happens at one port. `planned` is the new cargo that's waiting there, in loading order.
// Those that `reloading` strands have a `retry` once that's aboard.
pub type Call {
  pub readonly port: Port,
  pub readonly arriving: List<Container>,
  pub readonly planned: List<Container>,
  pub readonly removals: List<Removal>,
  pub readonly opened: List<Hold>,
  pub readonly reloading: Reloading,
  pub readonly ladings: List<Lading>,
  pub readonly retry: Reloading,
  pub readonly departing: List<Container>,
}
  // `replay.lifts` relies on these to put the lids' lifts in the right places.
  claim is_deck_first(@removals)
  claim every hold: Hold { @opened.count(it => it == hold) <= 1 }
  claim clears_lids(@arriving, @removals, @opened)
  claim every it in @removals { is_reachable(@opened, it.box.slot) }
  claim every box in @reloading.restowed { is_reachable(@opened, box.slot) }
  claim every box in @reloading.moved { is_reachable(@opened, box.slot) }

pub fn sail(stow: Stow, route: [Port]) -> List<Call> {
  claim result.map(call => call.port) == route

  // The voyage starts with the instructor's cargo, and each port gets what the last one left.
  claim if not result.is_empty() { result[0].arriving == stow.boxes }
  claim every i in 1..result.size { result[i].arriving == result[i - 1].departing }

  claim every call in result { unloads_rightly(stow.bays, call) }
  claim every call in result { lands_what_is_due(call) }
  claim every call in result { opens_just_what_it_must(stow.bays, call) }
  claim every call in result { counts_every_extra_lift(stow.bays, call) }
  claim every call in result { reloads_by_the_rules(stow.bays, call) }
  claim every call in result { strands_only_for_want_of_room(stow.bays, call) }
  claim every call in result { loses_nothing(call) }
  claim every call in result { is_sound(stow.bays, call.departing) }

  // Over the voyage, each container is landed or reported ashore exactly once, just as it was
  // loaded.
  claim every box in stow.boxes {
    if any port in route { port.mark == box.port } {
      result.sum(call => times_ashore(call, box)) == 1
    }
  }

  // No other container ever is.
  claim every box: Container {
    result.sum(call => times_ashore(call, box)) <= times_in(stow.boxes, box)
  }

  var calls = List<Call>(), aboard = copy stow.boxes
  for index, port in route {
    invariant aboard == if calls.is_empty() { stow.boxes } else { calls[calls.size - 1].departing }
    invariant every box: Container {
      calls.sum(call => times_ashore(call, box)) + times_in(aboard, box)
        == times_in(stow.boxes, box)
    }

    invariant every box in aboard {
      every passed in route[..index] { box.port != passed.mark }
    }

    call = work(stow.bays, aboard, port, stow.cargo_from(port.mark))
    aboard = call.departing
    calls.push(call)
  }

  prove every box in stow.boxes { times_in(stow.boxes, box) == 1 }
  calls
}

fn work(bays: [Bay], arriving: [Container], port: Port, planned: [Container]) -> Call {
  proved require is_sound(bays, arriving)
  claim result.port == port and result.arriving == arriving and result.planned == planned
  claim is_sound(bays, result.departing)
  claim unloads_rightly(bays, result)
  claim lands_what_is_due(result)
  claim opens_just_what_it_must(bays, result)
  claim counts_every_extra_lift(bays, result)
  claim loses_nothing(result)
  claim reloads_by_the_rules(bays, result)
  claim strands_only_for_want_of_room(bays, result)

  removals = unloading.removals(bays, arriving, port.mark, planned)
  waiting = removals.filter(it => it.reason != :due).map(it => it.box).reversed()
  prove every removal in removals { (removal.reason == :due) == (removal.box.port == port.mark) }
  prove every box in waiting { box.port != port.mark }
  prove waiting.size == removals.map(it => it.box).count(box => box.port != port.mark)

  opened = holds_to_open(bays, arriving, port.mark, planned)
  proof lids_match_removals(bays, arriving, port.mark, planned, removals, opened)
  prove every box in waiting { is_reachable(opened, box.slot) }
  var departing = unloading.left_aboard(bays, arriving, port.mark, planned)
  proof unloading.each_is_landed_shifted_or_left(bays, arriving, port.mark, planned, removals)
  proof shifted_ones_form_a_queue(bays, arriving, port.mark, planned, removals, departing, waiting)
  done = reloading.reload(bays, opened, edit departing, waiting)
  ladings = lading.lade(bays, edit departing, planned)
  ashore = done.stranded.sorted_by(box => box.slot.tier)
  retry = reloading.reload(bays, opened, edit departing, ashore)
  Call { port, arriving, planned, removals, opened, reloading: done, ladings, retry, departing }
}

fn holds_to_open(bays: [Bay], aboard: [Container], port: Mark, planned: [Container]) -> List<Hold> {
  proved require every box in aboard { box.slot.is_within(bays) }
  claim every hold: Hold {
    result.count(it => it == hold)
      == Int(is_hold_of(bays, hold) and has_work(aboard, port, planned, hold))
  }

  claim are_lids_for(bays, aboard, port, planned, result)

  due = aboard.filter(box => box.port == port)
  ship.holds(bays).filter(hold => has_any_of(hold, due) or has_any_of(hold, planned))
}

fn has_any_of(hold: Hold, boxes: [Container]) -> Bool {
  boxes.any(box => box.slot.level == :hold and hold.serves(box.slot))
}

pub fn Call.discharged(self) -> List<Container> {
  @removals.filter(it => it.reason == :due).map(it => it.box)
}

pub fn Call.shifts(self) -> List<Removal> { @removals.filter(it => it.reason != :due) }

pub fn Call.stranded(self) -> List<Container> { @retry.stranded }

pub fn Call.loaded(self) -> List<Container> { lading.loaded(@ladings) }

pub fn Call.shut_out(self) -> List<Lading> { @ladings.filter(it => it.fate != :loaded) }

// All that goes aboard here, in the order that its places are settled.
pub fn Call.put_aboard(self) -> List<Container> {
  @reloading.put_back() + @loaded() + @retry.put_back()
}

// Every lift of a container that arrived for another port, whether off the ship or back on.
pub fn Call.extra_lifts(self) -> Int {
  @shifts().size + @reloading.put_back().size + @retry.put_back().size
}
