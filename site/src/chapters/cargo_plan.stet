// The plan on which containers are loaded, chosen and moved.
import page
import extra/sortable/dragging
import ../figures/bay_plan { BayPlans, Tile, TileFace }
import ../rules/naming
import ../rules/ship { Slot }
import ../rules/stacking { Container }
import ../state/desk
import ../state/loading

live shifted =
  desk.calls[loading.calls_made..].flat_map(call => call.shifts().map(it => Int(it.box.number)))

fn id_of(slot: Slot) -> HtmlName {
  "slot-{slot.bay}-{slot.row}-{slot.level.name}-{slot.tier}-{slot.span.name}"
}

fn tile_id(box: Container) -> HtmlName {
  if loading.sailing.shut_out.has(box) { "shut-out-{box.number}" } else { id_of(box.slot) }
}

fn is_under(pointer: dragging.Point, id: HtmlName) -> Bool {
  cell = page.rect("#{id}") else return false
  cell.x <= pointer.x < cell.x + cell.width and cell.y <= pointer.y < cell.y + cell.height
}

pub view CargoPlan() {
  // A carried container isn't selected until it's dropped. In a narrow window its controls are
  // above the plan, and would push that from under the pointer.
  var lifted_number = 0
  live drag = dragging.drag<Int>(
    on.lift: @lifted_number = value,
    on.follow: {},
    on.drop: drop(),
    on.cancel: {},
  )
  live carried = if @drag.is_lifted { loading.sailing.find(@lifted_number) } else { none }
  live in_hand = if @carried is none { loading.selected } else { @carried }
  live open_slots = if @carried is some(box) {
    loading.sailing.moves_for(box)
  } else {
    loading.open_slots
  }

  // A container that's dropped on a free place moves there, and one dropped on another swaps.
  fn drop() {
    loading.select(@lifted_number)
    if loading.selected is none { return }
    pointer = copy @drag.pointer
    if loading.open_slots.first_where(it => is_under(pointer, id_of(it))) is some(slot) {
      loading.fill(slot)
    } else if loading.sailing.own_cargo().first_where(it => is_under(pointer, tile_id(it)))
        is some(other) {
      loading.swap_with(other.number)
    }
  }

  task call_off_by_escape {
    run while @drag.is_lifted

    await Window.wait_for_key("Escape")
    @drag.stop()
  }

  <div class="cargo-plan" on.touchmove={if @drag.is_lifted { event.prevent_default() }}>
    <BayPlans bays={desk.bays}>
      view cell(slot) {
        if loading.sailing.loaded.first_where(it => it.slot == slot) is some(box) {
          <BoxButton
            box={box}
            is_selected={@in_hand == box}
            on.pointerdown={@drag.begin(box.number, event.handle)}
          />
        } else if loading.sailing.aboard.first_where(it => it.slot == slot) is some(box) {
          <EarlierBox box={box}/>
        } else if @open_slots.has(slot) {
          <OpenSlot slot={slot} is_move={@in_hand is not none}/>
        }
      }
    </BayPlans>
    if not loading.sailing.shut_out.is_empty() {
      <section class="shut-out">
        <h3>"Shut Out, on the Quay"</h3>
        for box in loading.sailing.shut_out {
          <div>
            <BoxButton
              box={box}
              is_selected={@in_hand == box}
              on.pointerdown={@drag.begin(box.number, event.handle)}
            />
            <i>{box.slot.place().describe()}</i>
          </div>
        }
      </section>
    }
    if @carried is some(box) {
      <div
        class="tile carried {box.length().name}"
        style.background-color={box.port.tint}
        style.left="{@drag.pointer.x}px"
        style.top="{@drag.pointer.y}px"
      >
        <TileFace box={box}/>
      </div>
    }
  </div>
}

view BoxButton(box: Container, is_selected: Bool, ...button) {
  place = if loading.sailing.shut_out.has(box) { "shut out" } else { "in {box.slot.describe()}" }

  <button
    id={tile_id(box)}
    class="plain tile span-{box.slot.span.name}"
    class.flagged={@shifted.has(box.number)}
    style.background-color={box.port.tint}
    aria-label="No. {box.number}, for {naming.in_words(desk.current, box.port)}"
    title="{box.tonnes} tonnes, {place}"
    aria-pressed={is_selected}
    on.click={loading.select(if is_selected { none } else { box.number })}
    ...
  >
    <TileFace box={box}/>
  </button>
}

view EarlierBox(box: Container) {
  from = naming.in_words(desk.current, desk.current.stow.loading_port(box.number))

  <Tile
    boxes={[box]}
    slot={box.slot}
    flagged={@shifted}
    class="earlier"
    role="img"
    title="No. {box.number}, for {naming.in_words(desk.current, box.port)}, loaded at {from}"
  />
}

view OpenSlot(slot: Slot, is_move: Bool) {
  <button
    id={id_of(slot)}
    class="plain tile open-slot span-{slot.span.name}"
    aria-label="{if is_move { "Move to" } else { "Load" }} {slot.describe()}"
    on.click={
      loading.fill(slot)
      Window.focus("{id_of(slot)}")
    }
  >
    if is_move { "↓" } else { "+" }
  </button>
}
