// Chapter I, where the bays are shaped and the ports are named.
import widgets/toasts
import ../figures/bay_plan { BayPlans, Tile }
import ../figures/projection { Hull }
import ../figures/ship_picture { ShipPicture }
import ../rules/ship { Bay, max_bays, max_rows, max_tiers }
import ../rules/stow { Stow }
import ../state/desk
import ./lesson_words { LessonWords }
import ./route_editor { RouteEditor }

pub view ShipChapter() {
  <div class="spread">
    <div class="margin">
      <p class="opening">
        "Shape a small ship, load her with a trap or two, and print her in card for your class to "
        "unload by hand. Each bay is as long as one long container, or two short ones."
      </p>
      <RouteEditor/>
      <LessonWords/>
    </div>
    <div class="plates">
      <figure>
        <ShipPicture hull={Hull(desk.current.stow)} aboard={desk.home_cargo}/>
        <figcaption><b>"Fig. 1. "</b>"The ship, with her port side cut away."</figcaption>
      </figure>
      <figure>
        <BayPlans bays={desk.bays}>
          view cell(slot) { <Tile boxes={desk.home_cargo} slot={slot}/> }
          view footer(index) { <BayControls index={index}/> }
        </BayPlans>
        <figcaption>
          <b>"Fig. 2. "</b>"Her bays. A lid can’t be raised while anything stands on it. "
          <button
            class="small"
            disabled={desk.bays.size >= max_bays}
            on.click={desk.change_stow(it => it.add_bay())}
          >
            "Add a bay"
          </button>
        </figcaption>
      </figure>
    </div>
  </div>
}

// Changes the ship, and says so if that cost her any cargo.
fn refit(change: fn(edit Stow)) {
  before = desk.consignments.size
  desk.change_stow(change)
  lost = before - desk.consignments.size
  if lost > 0 {
    toasts.show(
      "That took {lost.with_noun("container", "containers")} off the ship. You can undo it."
    )
  }
}

view BayControls(index: Size) {
  fn reshape(shape: Bay) { refit(it => it.reshape_bay(index, shape)) }

  bay = desk.bays.get(index) else return
  name = "bay {index + 1}"

  <div class="bay-controls">
    <Stepper
      label="Rows"
      of={name}
      count={bay.rows}
      most={max_rows}
      on.step={reshape(Bay { ..bay, rows: value, split: min(bay.split, value - 1) })}
    />
    <Stepper
      label="Deck tiers"
      of={name}
      count={bay.deck_tiers}
      most={max_tiers}
      on.step={reshape(Bay { ..bay, deck_tiers: value })}
    />
    <Stepper
      label="Hold tiers"
      of={name}
      count={bay.hold_tiers}
      most={max_tiers}
      on.step={reshape(Bay { ..bay, hold_tiers: value })}
    />
    <select
      aria-label="Lids of {name}"
      value={bay.split}
      on.change={reshape(Bay { ..bay, split: value })}
    >
      <option value="0">"One lid"</option>
      for split in 1..bay.rows {
        <option value={split}>"Two lids, {split} + {bay.rows - split}"</option>
      }
    </select>
    <button
      class="ghost small"
      disabled={desk.bays.size == 1}
      on.click={refit(it => it.remove_bay(index))}
    >
      "Remove {name}"
    </button>
  </div>
}

view Stepper(label: Str, of: Str, count: Int, most: Int, on.step: Int) {
  what = "{label.lower_ascii()} in {of}"

  <div class="stepper">
    <span>{label}</span>
    <button
      class="small"
      aria-label="Fewer {what}"
      disabled={count <= 1}
      on.click={on.step(count - 1)}
    >
      "−"
    </button>
    <b>{count}</b>
    <button
      class="small"
      aria-label="More {what}"
      disabled={count >= most}
      on.click={on.step(count + 1)}
    >
      "+"
    </button>
  </div>
}
