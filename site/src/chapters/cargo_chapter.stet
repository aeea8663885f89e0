// Chapter II, where the ship is loaded and the traps are set.
import ../figures/marks { MarkAndName }
import ../figures/projection { Hull }
import ../figures/ship_picture { ShipPicture }
import ../figures/voyage_cost { VoyageCost }
import ../rules/naming
import ../rules/wording
import ../state/desk
import ../state/loading
import ./cargo_controls { LoadingPortChoice, NextContainer, SelectedContainer }
import ./cargo_plan { CargoPlan }
import ./manifest { Manifest }

pub view CargoChapter() {
  <div class="spread">
    <div class="margin">
      <div class="stack">
        <LoadingPortChoice/>
        if loading.selected is some(box) {
          <SelectedContainer box={box}/>
        } else {
          <NextContainer/>
        }
      </div>
      <Traps/>
    </div>
    <div class="plates">
      <figure>
        <ShipPicture
          hull={Hull(desk.current.stow)}
          aboard={loading.sailing.aboard}
          faded={loading.sailing.earlier_cargo()}
        />
        <figcaption>
          <b>"Fig. 3. "</b>
          "She leaves {naming.in_words(desk.current, loading.from)} with {loading.sailing.aboard.size.with_noun("container", "containers")}, "
          "weighing {loading.sailing.tonnes().with_commas()} tonnes."
        </figcaption>
      </figure>
      <figure>
        <CargoPlan/>
        <figcaption>
          <b>"Fig. 4. "</b>
          "Each stack from the side, bow to the left. A dagger † marks a container that will be in the way."
          if loading.from is not none {
            " Earlier cargo is pale, and is changed at its own loading port."
          }
        </figcaption>
      </figure>
      <Manifest/>
    </div>
  </div>
}

view Traps() {
  live total = desk.calls.sum(call => call.extra_lifts())

  <section class="traps">
    <h2>"Traps in This Stow"</h2>
    <p role="status"><VoyageCost calls={desk.calls}/></p>
    if @total == 0 {
      <p class="hint">
        "To set a trap, put a container for a later port over one for an earlier port, or on its lid."
      </p>
    }
    for call in desk.calls.filter(it => it.extra_lifts() > 0 or not it.shut_out().is_empty())
        key call.port.mark {
      <div>
        <h3><MarkAndName port={call.port}/></h3>
        <ul>
          for shift in call.shifts() key shift.box.number {
            <li>"No. {shift.box.number} {wording.why_lifted(call, shift)}."</li>
          }
          for line in wording.left_behind(call) { <li class="danger">{line}</li> }
        </ul>
      </div>
    }
  </section>
}
