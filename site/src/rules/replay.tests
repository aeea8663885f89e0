import crc
import ./helpers { crowded_stow, random_stow }
import ./ports { Mark, Port }
import ./ship { Slot }

fn expect_reachable(scene: Scene, slot: Slot) {
  expect scene.open.any(hold => hold.serves(slot)) == (slot.level == :hold)
}

test "every lift could be made by hand, and together they do the port's work" (seed: u32) {
  cargo = each(random_stow(seed, 10 + seed % 20), crowded_stow(seed))
  for call in voyage.sail(cargo, Mark.all[..4].map(mark => Port { mark, name: "" })) {
    var scene = scene_after(call, [])
    for lift in lifts(call) {
      match lift {
        :land(box) | :restow(box) | :move(box) => expect_reachable(scene, box.slot)
        :shift(removal) => expect_reachable(scene, removal.box.slot)
        :open(hold) | :shut(hold) => {
          expect not scene.aboard.any(box => box.slot.level == :deck and hold.serves(box.slot))
        }
      }

      scene.apply(lift)
      expect stacking.is_sound(cargo.bays, scene.aboard) and describe(call, lift).ends_with(".")
    }

    expect Set.of(scene.aboard) == Set.of(call.departing) and scene.open.is_empty()
    expect Set.of(scene.waiting) == Set.of(call.stranded())
    expect scene.landed == call.discharged()
  }
}

// If this fails, an answer sheet that's already been printed no longer matches a new one.
test "a voyage that finds room enough on deck keeps its answers, word for word" {
  var printed = List<Text>()
  for seed in 0..60 {
    calls = voyage.sail(crowded_stow(u32(seed)), Mark.all[..4].map(mark => Port { mark, name: "" }))
    is_deck_enough = calls.all(
      call => call.stranded().is_empty()
        and call.reloading.moved.all(box => box.slot.level == :deck)
    )
    if not is_deck_enough { continue }
    for call in calls {
      printed.append(lifts(call).map(lift => describe(call, lift)))
    }
  }

  expect printed.size == 2425 and crc.crc32(0, printed.join("\n")) == 4016863370
}

test "any voyage with no later cargo keeps its answers, and leaves the same containers ashore" {
  var printed = List<Text>()
  for seed in 0..60 {
    route = Mark.all[..4].map(mark => Port { mark, name: "" })
    for call in voyage.sail(crowded_stow(u32(seed)), route) {
      printed.append(lifts(call).map(lift => describe(call, lift)))
      printed.append(call.stranded().map(wording.stranded))
    }
  }

  expect printed.size == 4193 and crc.crc32(0, printed.join("\n")) == 3301582232
}
