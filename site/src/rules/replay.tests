import crc
import ./helpers {
  baltic, one_row, oslo, riga, stack, tilting_cargo, buried_at_oslo, busy_oslo, crowded_stow,
  four_ports, levelled_at_oslo, random_stow, with_high_cubes, with_later_cargo,
}
import ./lesson { Lesson }
import ./ship { Slot }
import ./stow { Stow }

fn expect_reachable(scene: Scene, slot: Slot) {
  expect scene.open.any(hold => hold.serves(slot)) == (slot.level == :hold)
  expect not scene.aboard.any(box => stacking.is_over(box.slot, slot))
}

test "every lift could be made by hand, and together they do the port's work" (seed: u32) {
  from_home = each(random_stow(seed, 10 + seed % 20), crowded_stow(seed))
  cargo = each(from_home, with_later_cargo(from_home, seed))
  for call in voyage.sail(cargo, four_ports) {
    var scene = scene_after(call, [])
    for lift in lifts(call) {
      match lift {
        :land(box) | :restow(box) | :move(box) | :load(box) => expect_reachable(scene, box.slot)
        :shift(removal) => expect_reachable(scene, removal.box.slot)
        :open(hold) | :shut(hold) => {
          expect not scene.aboard.any(box => box.slot.level == :deck and hold.serves(box.slot))
        }
      }

      scene.apply(lift)
      expect stacking.is_sound(cargo.bays, scene.aboard) and describe(call, lift).ends_with(".")
    }

    expect Set.of(scene.aboard) == Set.of(call.departing) and scene.open.is_empty()
    expect Set.of(scene.waiting) == Set.of(call.stranded())
    expect scene.landed == call.discharged()
    expect scene.to_load == call.shut_out().map(it => it.box)
  }
}

fn lifts_at_oslo(shown: Lesson) -> List<Text> {
  call = voyage.sail(shown.stow, shown.route)[0]
  lifts(call).map(lift => describe(call, lift))
}

test "a lid comes off and goes back for new cargo alone" {
  expect lifts_at_oslo(buried_at_oslo())
    == ["Take off lid 1.", "Load No. 2, in bay 1, row 1, hold tier 2.", "Put lid 1 back."]
}

test "a hold gets its shifted containers and then its new ones, before its lid goes back" {
  expect lifts_at_oslo(busy_oslo()) == [
    "Lift No. 3 off: it is on lid 1, which must come off for No. 1.",
    "Take off lid 1.",
    "Lift No. 2 off: it stands over No. 1.",
    "Land No. 1, from bay 1, row 1, hold tier 1.",
    "Put No. 2 back, in bay 1, row 1, hold tier 1.",
    "Load No. 4, in bay 1, row 1, hold tier 2.",
    "Put lid 1 back.",
    "Put No. 3 back, in bay 1, row 1, deck tier 1.",
    "Load No. 5, in bay 1, row 1, deck tier 2.",
  ]
}

test "a long container's second try is made before the lid goes back" {
  expect lifts_at_oslo(levelled_at_oslo())[4..] == [
    "Load No. 5, in bay 1, row 1, hold tier 1, fore.",
    "Put No. 3 back, in bay 1, row 1, hold tier 2.",
    "Put lid 1 back.",
    "Put No. 4 back, in bay 1, row 1, deck tier 1.",
  ]
}

test "a stack that new cargo has levelled isn't said to be uneven" {
  shown = baltic([one_row], tilting_cargo[..3], [(oslo, stack(:hold, 0, :fore), riga)])
  expect lifts_at_oslo(shown)[3..] == [
    "Load No. 4, in bay 1, row 1, hold tier 1, fore.",
    "Put lid 1 back.",
    "Move No. 3 to bay 1, row 1, deck tier 1, as its own stack had no level place when its turn came.",
  ]
}

// If this fails, an answer sheet that's already been printed no longer matches a new one.
test "any voyage with no later cargo keeps its answers, and leaves the same containers ashore" {
  var printed = List<Text>()
  for seed in 0..60 {
    for call in voyage.sail(crowded_stow(u32(seed)), four_ports) {
      printed.append(lifts(call).map(lift => describe(call, lift)))
      printed.append(call.stranded().map(wording.stranded))
    }
  }

  expect printed.size == 4193 and crc.crc32(0, printed.join("\n")) == 3301582232
}

// For each port, its extra lifts and then all that the answers say of it.
fn answers(cargo: Stow) -> List<(Int, List<Text>)> {
  voyage.sail(cargo, four_ports).map(
    call => (
      call.extra_lifts(),
      lifts(call).map(lift => describe(call, lift)) + wording.left_behind(call),
    )
  )
}

test "making containers high cubes changes no lift and no count" (seed: u32) {
  from_home = each(random_stow(seed, 10 + seed % 20), crowded_stow(seed))
  cargo = each(from_home, with_later_cargo(from_home, seed))
  expect answers(with_high_cubes(cargo, seed)) == answers(cargo)
}
