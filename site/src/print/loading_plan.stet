// What the students are given. Nothing here comes from the voyage, so it can't give an answer away.
import ../figures/bay_plan { BayPlans, Tile }
import ../figures/marks { MarkAndName }
import ../figures/projection { Hull }
import ../figures/ship_picture { ShipPicture }
import ../rules/consignment { Consignment, of_booking, of_home_cargo }
import ../rules/lesson { Lesson }
import ../rules/naming
import ../rules/ports { Mark }
import ../rules/stow { Stow }
import ../rules/wording
import ./handout { Handout }

pub view LoadingPlan(lesson: Lesson) {
  <Handout lesson={lesson} kind="Loading plan">
    if not lesson.brief.is_blank() { <p class="brief">"{lesson.brief}"</p> }
    <ShipPicture hull={Hull(lesson.stow)} aboard={lesson.stow.home_cargo}/>
    <p class="rotation">
      "From {naming.in_words(lesson, none)}"
      for port in lesson.route { " → " <MarkAndName port={port}/> }
    </p>
    <BayPlans bays={lesson.stow.bays}>
      view cell(slot) { <Tile boxes={lesson.stow.home_cargo} slot={slot}/> }
    </BayPlans>
    <p class="hint">
      "Each stack is seen from the side, fore end to the left. Bays count from the bow, rows from "
      "the port side, and tiers from the bottom. No stack may be higher than is drawn here."
    </p>
    <Rules/>
    if lesson.stow.has_later_cargo() { <NewCargoRules/> }
    <Worksheet lesson={lesson}/>
    <CargoList lesson={lesson} from={none} boxes={home_list(lesson.stow)}/>
    for port in lesson.route {
      boxes = lesson.stow.bookings_at(port.mark).map(of_booking)
      if not boxes.is_empty() {
        <CargoList lesson={lesson} from={port.mark} boxes={boxes}/>
      }
    }
  </Handout>
}

view Rules() {
  <section class="unbroken">
    <h3>"At Each Port"</h3>
    <ol>
      <li>
        "Land every container that bears the port’s mark. Nothing can be lifted from under another."
      </li>
      <li>
        "To reach a hold, first clear everything from its lid. Move nothing that you needn’t."
      </li>
      <li>
        "Put the others back in their own stacks, at the same end and in the same order, as low as they’ll go."
      </li>
      <li>
        "If a long one wouldn’t sit level, let the others have their places first. Then, lowest "
        "number first, it goes on the first deck stack that is level and has room, going by bay and "
        "then by row. Failing that, it goes in the first such stack of a hold opened at this port. "
        "No lid comes off just to make room. If there is still no place, it stays ashore."
      </li>
      <li>
        "Settle where those long ones will go before you put the lids back, and load any that go in "
        "a hold while it is open."
      </li>
      <li>
        "Each lift of another port’s container, off or on, is one extra lift. Lids don’t count."
      </li>
    </ol>
  </section>
}

view NewCargoRules() {
  <section class="unbroken new-cargo-rules">
    <h3>"Where There Is New Cargo"</h3>
    <ol>
      <li>
        "Unload as above. A lid also comes off if this port has cargo listed for its hold, so clear "
        "that lid too."
      </li>
      <li>
        "Shifted containers get their places first, by the rules above. A hold opened for loading "
        "counts as opened."
      </li>
      <li>
        "Put the new cargo in its stacks, in the order listed, each as low as it will go. That is "
        "never an extra lift."
      </li>
      <li>
        "One is shut out if its stack is full, if it is long and wouldn’t sit level, or if it is "
        "short and would stand on a long one. It stays on the quay at no lift, though its lid has "
        "come off. Still try the rest."
      </li>
      <li>
        "A shifted long one that found no place now tries again by the rules above: its own stack, "
        "then the deck, then an opened hold. Only then does it stay ashore."
      </li>
      <li>"Settle all these places first, and finish each hold before its lid goes back."</li>
    </ol>
  </section>
}

view Worksheet(lesson: Lesson) {
  has_later_cargo = lesson.stow.has_later_cargo()

  <section class="unbroken">
    <h3>"Your Tally"</h3>
    <table class="worksheet">
      <thead>
        <tr>
          <th>"Port"</th>
          <th>"Lids opened"</th>
          <th>"Containers shifted"</th>
          if has_later_cargo { <th>"Shut out"</th> }
          <th>"Extra lifts"</th>
        </tr>
      </thead>
      <tbody>
        for port in lesson.route {
          <tr>
            <td><MarkAndName port={port}/></td>
            <td></td>
            <td></td>
            if has_later_cargo { <td></td> }
            <td></td>
          </tr>
        }
      </tbody>
    </table>
  </section>
}

// It goes by number, unless there are other ports' lists for it to match.
fn home_list(stow: Stow) -> List<Consignment> {
  var boxes = stow.home_cargo.sorted_by(it => it.number)
  if stow.has_later_cargo() {
    boxes.sort_by(it => (it.slot.level == :deck, it.slot.bay, it.slot.row, it.slot.tier))
  }

  boxes.map(of_home_cargo)
}

// The cargo that's loaded at a port of call, or at home for none.
view CargoList(lesson: Lesson, from: Mark?, boxes: [Consignment]) {
  <section class="cargo-list">
    <h3>
      "Cargo"
      if lesson.stow.has_later_cargo() { " from {naming.in_words(lesson, from)}, in loading order" }
      ": {boxes.size.with_noun("container", "containers")}, {boxes.sum(box => box.tonnes).with_commas()} tonnes"
    </h3>
    <table>
      <thead>
        <tr><th>"No."</th><th>"For"</th><th>"Length"</th><th>"Weight"</th><th>"Load in"</th></tr>
      </thead>
      <tbody>
        for box in boxes {
          <tr>
            <td>{box.number}</td>
            <td><MarkAndName port={lesson.port(box.port)}/></td>
            <td>{wording.length_of(box)}</td>
            <td>"{box.tonnes} t"</td>
            <td>{box.describe_place()}</td>
          </tr>
        }
      </tbody>
    </table>
  </section>
}
