// The plan on which containers are loaded, chosen and moved.
import page
import extra/sortable/dragging
import ../figures/bay_plan { BayPlans, TileFace }
import ../rules/ship { Slot }
import ../rules/stacking { Container }
import ../state/desk
import ../state/loading

live shifted = desk.calls.flat_map(call => call.shifts().map(it => it.box.number))

fn id_of(slot: Slot) -> HtmlName {
  "slot-{slot.bay}-{slot.row}-{slot.level.name}-{slot.tier}-{slot.span.name}"
}

fn is_under(pointer: dragging.Point, slot: Slot) -> Bool {
  cell = page.rect("#{id_of(slot)}") else return false
  cell.x <= pointer.x < cell.x + cell.width and cell.y <= pointer.y < cell.y + cell.height
}

pub view CargoPlan() {
  live drag = dragging.drag<Int>(
    on.lift: loading.select(value),
    on.follow: {},
    on.drop: drop(),
    on.cancel: loading.select(none),
  )

  // A container that's dropped on a free place moves there, and one dropped on another swaps.
  fn drop() {
    if loading.selected is none { return }
    pointer = copy @drag.pointer
    if loading.open_slots.first_where(it => is_under(pointer, it)) is some(slot) {
      loading.fill(slot)
    } else if desk.boxes.first_where(it => is_under(pointer, it.slot)) is some(other) {
      loading.swap_with(other.number)
    }
  }

  task call_off_by_escape {
    run while @drag.is_lifted

    await Window.wait_for_key("Escape")
    @drag.stop()
    loading.select(none)
  }

  <div class="cargo-plan" on.touchmove={if @drag.is_lifted { event.prevent_default() }}>
    <BayPlans bays={desk.bays}>
      view cell(slot) {
        if desk.boxes.first_where(it => it.slot == slot) is some(box) {
          <BoxButton box={box} on.pointerdown={@drag.begin(box.number, event.handle)}/>
        } else if loading.open_slots.has(slot) {
          <OpenSlot slot={slot}/>
        }
      }
    </BayPlans>
    if @drag.is_lifted and loading.selected is some(box) {
      <div
        class="tile carried {box.length().name}"
        style.background-color={box.port.tint}
        style.left="{@drag.pointer.x}px"
        style.top="{@drag.pointer.y}px"
      >
        <TileFace box={box}/>
      </div>
    }
  </div>
}

view BoxButton(box: Container, ...button) {
  live is_selected = loading.selected == box

  <button
    id={id_of(box.slot)}
    class="plain tile span-{box.slot.span.name}"
    class.flagged={@shifted.has(box.number)}
    style.background-color={box.port.tint}
    aria-label="No. {box.number}, for {desk.current.port_name(box.port)}"
    title="{box.tonnes} tonnes, in {box.slot.describe()}"
    aria-pressed={@is_selected}
    on.click={loading.select(if @is_selected { none } else { box.number })}
    ...
  >
    <TileFace box={box}/>
  </button>
}

view OpenSlot(slot: Slot) {
  live is_move = loading.selected is not none

  <button
    id={id_of(slot)}
    class="plain tile open-slot span-{slot.span.name}"
    aria-label="{if @is_move { "Move to" } else { "Load" }} {slot.describe()}"
    on.click={
      loading.fill(slot)
      Window.focus("{id_of(slot)}")
    }
  >
    if @is_move { "↓" } else { "+" }
  </button>
}
