// The plan on which containers are loaded, chosen and moved.
import page
import extra/sortable/dragging
import ../figures/bay_plan { BayPlans, TileFace }
import ../rules/ship { Slot }
import ../rules/stacking { Container }
import ../state/desk
import ../state/loading

live shifted = desk.calls.flat_map(call => call.shifts().map(it => it.box.number))

fn id_of(slot: Slot) -> HtmlName {
  "slot-{slot.bay}-{slot.row}-{slot.level.name}-{slot.tier}-{slot.span.name}"
}

fn is_under(pointer: dragging.Point, slot: Slot) -> Bool {
  cell = page.rect("#{id_of(slot)}") else return false
  cell.x <= pointer.x < cell.x + cell.width and cell.y <= pointer.y < cell.y + cell.height
}

pub view CargoPlan() {
  // A carried container isn't selected until it's dropped. In a narrow window its controls are
  // above the plan, and would push that from under the pointer.
  var lifted_number = 0
  live drag = dragging.drag<Int>(
    on.lift: @lifted_number = value,
    on.follow: {},
    on.drop: drop(),
    on.cancel: {},
  )
  live carried = if @drag.is_lifted { loading.sailing.find(@lifted_number) } else { none }
  live in_hand = if @carried is none { loading.selected } else { @carried }
  live open_slots = if @carried is some(box) {
    loading.sailing.moves_for(box)
  } else {
    loading.open_slots
  }

  // A container that's dropped on a free place moves there, and one dropped on another swaps.
  fn drop() {
    loading.select(@lifted_number)
    if loading.selected is none { return }
    pointer = copy @drag.pointer
    if loading.open_slots.first_where(it => is_under(pointer, it)) is some(slot) {
      loading.fill(slot)
    } else if desk.boxes.first_where(it => is_under(pointer, it.slot)) is some(other) {
      loading.swap_with(other.number)
    }
  }

  task call_off_by_escape {
    run while @drag.is_lifted

    await Window.wait_for_key("Escape")
    @drag.stop()
  }

  <div class="cargo-plan" on.touchmove={if @drag.is_lifted { event.prevent_default() }}>
    <BayPlans bays={desk.bays}>
      view cell(slot) {
        if desk.boxes.first_where(it => it.slot == slot) is some(box) {
          <BoxButton
            box={box}
            is_selected={@in_hand == box}
            on.pointerdown={@drag.begin(box.number, event.handle)}
          />
        } else if @open_slots.has(slot) {
          <OpenSlot slot={slot} is_move={@in_hand is not none}/>
        }
      }
    </BayPlans>
    if @carried is some(box) {
      <div
        class="tile carried {box.length().name}"
        style.background-color={box.port.tint}
        style.left="{@drag.pointer.x}px"
        style.top="{@drag.pointer.y}px"
      >
        <TileFace box={box}/>
      </div>
    }
  </div>
}

view BoxButton(box: Container, is_selected: Bool, ...button) {
  <button
    id={id_of(box.slot)}
    class="plain tile span-{box.slot.span.name}"
    class.flagged={@shifted.has(box.number)}
    style.background-color={box.port.tint}
    aria-label="No. {box.number}, for {desk.current.port_name(box.port)}"
    title="{box.tonnes} tonnes, in {box.slot.describe()}"
    aria-pressed={is_selected}
    on.click={loading.select(if is_selected { none } else { box.number })}
    ...
  >
    <TileFace box={box}/>
  </button>
}

view OpenSlot(slot: Slot, is_move: Bool) {
  <button
    id={id_of(slot)}
    class="plain tile open-slot span-{slot.span.name}"
    aria-label="{if is_move { "Move to" } else { "Load" }} {slot.describe()}"
    on.click={
      loading.fill(slot)
      Window.focus("{id_of(slot)}")
    }
  >
    if is_move { "↓" } else { "+" }
  </button>
}
