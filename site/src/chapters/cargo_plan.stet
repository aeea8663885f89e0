// The plan on which containers are loaded, chosen and moved.
import ../figures/bay_plan { BayPlans, TileFace }
import ../rules/ship { Slot }
import ../rules/stacking { Container }
import ../state/desk
import ../state/loading

live shifted = desk.calls.flat_map(call => call.shifts().map(it => it.box.number))

fn id_of(slot: Slot) -> HtmlName {
  "slot-{slot.bay}-{slot.row}-{slot.level.name}-{slot.tier}-{slot.span.name}"
}

pub view CargoPlan() {
  <div class="cargo-plan">
    <BayPlans bays={desk.bays}>
      view cell(slot) {
        if desk.boxes.first_where(it => it.slot == slot) is some(box) {
          <BoxButton box={box}/>
        } else if loading.open_slots.has(slot) {
          <OpenSlot slot={slot}/>
        }
      }
    </BayPlans>
  </div>
}

view BoxButton(box: Container, ...button) {
  live is_selected = loading.selected == box

  <button
    id={id_of(box.slot)}
    class="plain tile span-{box.slot.span.name}"
    class.flagged={@shifted.has(box.number)}
    style.background-color={box.port.tint}
    aria-label="No. {box.number}, for {desk.current.port_name(box.port)}"
    title="{box.tonnes} tonnes, in {box.slot.describe()}"
    aria-pressed={@is_selected}
    on.click={loading.select(if @is_selected { none } else { box.number })}
    ...
  >
    <TileFace box={box}/>
  </button>
}

view OpenSlot(slot: Slot) {
  live is_move = loading.selected is not none

  <button
    id={id_of(slot)}
    class="plain tile open-slot span-{slot.span.name}"
    aria-label="{if @is_move { "Move to" } else { "Load" }} {slot.describe()}"
    on.click={
      loading.fill(slot)
      Window.focus("{id_of(slot)}")
    }
  >
    if @is_move { "↓" } else { "+" }
  </button>
}
