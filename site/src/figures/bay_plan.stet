// The plan of the bays. Each stack is drawn from the side, so that short and long containers look
// it, and the stacks of a bay are set side by side, so that each lid spans the rows that it covers.
import ../rules/ship { Bay, Hold, Level, Slot, Span }
import ../rules/stacking { Container }
import ./marks { Symbol }

// `cell` draws whatever is in a slot, and `footer` whatever goes under a bay.
pub view BayPlans(bays: [Bay], open: [Hold] = [], cell: view(Slot), footer: view(Size)) {
  live tallest = bays.map(bay => Int(bay.deck_tiers)).max() else 0

  <div class="bay-plans">
    for index, bay in bays key index {
      <section class="bay" aria-label="Bay {index + 1}">
        <h3>"Bay {index + 1}"</h3>
        <div class="holds lowered-{@tallest - bay.deck_tiers}">
          for hold in bay.holds(index) key hold.side {
            <div>
              <Stacks hold={hold} level={:deck} tiers={bay.deck_tiers} cell={cell}/>
              <div class="lid" class.open={open.has(hold)}>
                "Lid {hold.name()}"
                if open.has(hold) { " off" }
              </div>
              <Stacks hold={hold} level={:hold} tiers={bay.hold_tiers} cell={cell}/>
              <div class="row-names">
                for row in hold.first_row..hold.first_row + hold.rows {
                  <span>"row {row + 1}"</span>
                }
              </div>
            </div>
          }
        </div>
        footer(index)
      </section>
    }
  </div>
}

view Stacks(hold: Hold, level: Level, tiers: Int, cell: view(Slot)) {
  <div class="stacks in-{level.name}">
    for row in hold.first_row..hold.first_row + hold.rows {
      <div>
        for tier in reverse 0..tiers {
          <div class="tier">
            for span in Span.all { cell(Slot { bay: hold.bay, row, level, tier, span }) }
          </div>
        }
      </div>
    }
  </div>
}

// The container in a slot, if there is one. Those whose numbers are `flagged` get a dagger.
pub view Tile(boxes: [Container], slot: Slot, flagged: [Int] = [], ...div) {
  box = boxes.first_where(it => it.slot == slot) else return

  <div
    class="tile span-{slot.span.name}"
    class.flagged={flagged.has(box.number)}
    style.background-color={box.port.tint}
    ...
  >
    <TileFace box={box}/>
  </div>
}

pub view TileFace(box: Container) {
  <svg viewBox="-10 -10 20 20" aria-hidden="true">
    <Symbol mark={box.port} x={0} y={0} size={20}/>
  </svg>
  <b>{box.number}</b>
  if box.height == :high_cube { <span class="high-cube">"HC"</span> }
  <small>"{box.tonnes} t"</small>
}
