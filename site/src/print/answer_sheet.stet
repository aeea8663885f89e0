// What the instructor keeps: a tally for each port, and then every lift.
import ../figures/marks { MarkAndName }
import ../figures/voyage_cost { VoyageCost }
import ../rules/edition { edition_of }
import ../rules/lesson { Lesson }
import ../rules/replay
import ../rules/voyage { Call }
import ../rules/wording { number_list }
import ./handout { Handout }

pub view AnswerSheet(lesson: Lesson) {
  live calls = lesson.sail()

  <Handout lesson={lesson} kind="Answer sheet">
    <p class="verdict"><VoyageCost calls={@calls}/></p>
    <Summary calls={@calls} has_later_cargo={lesson.stow.has_later_cargo()}/>
    <p class="hint">
      "These answers are for card marked Edition {edition_of(lesson)}. "
      "Below, each extra lift is in bold, with a dagger. Students may work in another order."
    </p>
    for call in @calls key call.port.mark { <PortAnswers call={call}/> }
  </Handout>
}

view Summary(calls: [Call], has_later_cargo: Bool) {
  <table class="summary">
    <thead>
      <tr>
        <th>"Port"</th>
        <th>"Landed"</th>
        <th>"Lids opened"</th>
        <th>"Shifted from on top"</th>
        <th>"Shifted just to open a lid"</th>
        if has_later_cargo { <th>"Loaded"</th><th>"Shut out"</th> }
        <th>"Extra lifts"</th>
      </tr>
    </thead>
    <tbody>
      for call in calls key call.port.mark {
        lids = call.opened.map(hold => hold.name()).join(", ")
        <tr>
          <td><MarkAndName port={call.port}/></td>
          <td>{number_list(call.discharged())}</td>
          <td>
            if lids.is_empty() { "none" } else { {lids} }
          </td>
          <td>
            {number_list(call.shifts().filter(it => it.reason is :overstow(_)).map(it => it.box))}
          </td>
          <td>
            {number_list(call.shifts().filter(it => it.reason is :hatch(_)).map(it => it.box))}
          </td>
          if has_later_cargo {
            <td>{number_list(call.loaded())}</td>
            <td>{number_list(call.shut_out().map(it => it.box))}</td>
          }
          <td><b>{call.extra_lifts()}</b></td>
        </tr>
      }
    </tbody>
  </table>
}

view PortAnswers(call: Call) {
  <section>
    <h3><MarkAndName port={call.port}/>": {wording.extra_lifts(call.extra_lifts())}"</h3>
    if call.discharged().is_empty() { <p>"She has nothing to land here."</p> }
    <ol class="answers">
      for index, lift in replay.lifts(call) key index {
        <li class.extra={lift.is_extra()}>{replay.describe(call, lift)}</li>
      }
    </ol>
    for line in wording.left_behind(call) { <p>{line}</p> }
  </section>
}
