// Chapter III, where the voyage is worked one lift at a time.
import icons { Icon }
import ../figures/bay_plan { BayPlans, Tile }
import ../figures/marks { MarkAndName }
import ../figures/projection { Hull }
import ../figures/quay { Crane, Quay, quay_height }
import ../figures/ship_picture { ShipPicture }
import ../rules/edition { edition_of }
import ../rules/naming
import ../rules/replay { Lift, Scene }
import ../rules/voyage { Call }
import ../rules/wording
import ../state/desk
import ../state/playing { player }

// A change to the design starts the voyage again.
pub view VoyageChapter() {
  <Voyage key={edition_of(desk.current)} calls={desk.calls}/>
}

view Voyage(calls: [Call]) {
  live run = player(calls)

  <div class="spread">
    <div class="margin">
      <Controls run={@run}/>
      <Itinerary run={@run} calls={calls}/>
    </div>
    <div class="plates">
      <Berth run={@run}/>
      <Remaining run={@run}/>
    </div>
  </div>
}

view Controls(run: player) {
  <section>
    <h2>"At the Crane"</h2>
    <div class="transport">
      <button disabled={run.is_at_start} on.click={run.back()}>"Back"</button>
      <button on.click={run.play_or_pause()}>
        if run.is_playing {
          <Icon name={icons.pause}/>"Pause"
        } else {
          <Icon name={icons.play}/>"Play"
        }
      </button>
      <button class="primary" disabled={run.is_at_end} on.click={run.forward()}>
        if run.done < run.lifts.size or run.is_at_end { "Next lift" } else { "Sail on" }
      </button>
    </div>
    <p class="tally">
      if run.is_at_end { "Extra lifts in all: " } else { "Extra lifts so far: " }
      <b>{run.extra_lifts}</b>
    </p>
  </section>
}

view Itinerary(run: player, calls: [Call]) {
  <section class="itinerary">
    <h2>"Ports of Call"</h2>
    for index, call in calls key call.port.mark {
      <button
        class="plain call"
        aria-label="Go to {naming.in_words(desk.current, call.port.mark)}"
        aria-pressed={index == run.port}
        on.click={run.go_to(index, 0)}
      >
        <MarkAndName port={call.port}/>
        <small>{wording.extra_lifts(call.extra_lifts())}</small>
      </button>
    }
    <h2>"Lifts at {naming.in_words(desk.current, run.call.port.mark)}"</h2>
    <LiftList run={run}/>
  </section>
}

view LiftList(run: player) {
  <ol class="lifts">
    for index, lift in run.lifts key index {
      <li class.extra={lift.is_extra()} class.latest={index + 1 == run.done}>
        <button class="plain" on.click={run.go_to(run.port, index + 1)}>
          {replay.describe(run.call, lift)}
        </button>
      </li>
    }
  </ol>
  if run.lifts.is_empty() { <p class="hint">"She has nothing to land here."</p> }
  for line in wording.left_behind(run.call) { <p class="danger">{line}</p> }
}

fn without_load(take scene: Scene, lift: Lift?) -> Scene {
  if lift is some(hoisted) { scene.pick_up(hoisted) }
  scene
}

view Berth(run: player) {
  live hull = Hull(desk.current.stow)
  live hoisted = if run.progress < 1.0 { run.latest } else { none }
  live finished = if @hoisted is none { run.done } else { run.done - 1 }
  live before = replay.scene_after(run.call, run.lifts[..@finished])
  live still = without_load(@before, @hoisted)
  live has_later_cargo = desk.current.stow.has_later_cargo()

  <figure>
    <ShipPicture
      hull={@hull}
      aboard={@still.aboard}
      open={@still.open}
      room_below={quay_height(@has_later_cargo)}
    >
      <Quay hull={@hull} scene={@still} has_later_cargo={@has_later_cargo}/>
      if @hoisted is some(lift) {
        <Crane hull={@hull} before={@before} lift={lift} progress={run.progress}/>
      }
    </ShipPicture>
    <figcaption class="narration" role="status">
      <b>"Fig. 5. {naming.in_words(desk.current, run.call.port.mark)}. "</b>
      if run.latest is some(lift) {
        {replay.describe(run.call, lift)}
      } else {
        "She has {run.call.discharged().size.with_noun("container", "containers")} to land, "
        "and {run.call.shifts().size} in the way."
        if not run.call.new_cargo.is_empty() {
          " The port has {run.call.new_cargo.size} for her to load."
        }
      }
    </figcaption>
  </figure>
}

view Remaining(run: player) {
  live scene = replay.scene_after(run.call, run.lifts[..run.done])
  live blocking = run.lifts[run.done..].filter_map(lift => if lift is :shift(it) {
    some(it.box.number)
  } else {
    none
  })

  live due = @scene.aboard.filter(box => box.port == run.call.port.mark).map(box => box.slot)

  <figure class="remaining">
    <BayPlans bays={desk.bays} open={@scene.open}>
      view cell(slot) {
        <Tile boxes={@scene.aboard} slot={slot} flagged={@blocking} class.due={@due.has(slot)}/>
      }
    </BayPlans>
    <figcaption>
      <b>"Fig. 6. "</b>
      "What is aboard. Those ringed in black are for this port, and those with a dagger † are in the way."
    </figcaption>
  </figure>
}
