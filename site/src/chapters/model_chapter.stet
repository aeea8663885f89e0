// Chapter IV, where the design becomes sheets of card.
import icons { Icon }
import extra/zoomable { Zoomable }
import ../card/packing { Sheet }
import ../card/paper { Paper }
import ../card/pieces { Piece }
import ../card/scale { Scale }
import ../print/card_sheet { CardSheet }
import ../rules/ship
import ../rules/stow { Stow }
import ../state/desk
import ../state/press { Setup }
import ./folding_guide { FoldingGuide }

type Layout = packed(List<Sheet>) | too_large(Piece)

fn lay_out(cargo: Stow, setup: Setup) -> Layout {
  :packed(packing.pack(cargo, setup.scale, setup.paper) catch e { return :too_large(e.piece) })
}

pub view ModelChapter() {
  live layout = lay_out(desk.current.stow, press.setup)

  <div class="spread paper-{press.setup.paper.name}">
    <div class="margin">
      <section>
        <h2>"At the Press"</h2>
        <div class="choices"><PaperChoice/><ScaleChoice/></div>
        <Measurements/>
        if @layout is :packed(sheets) {
          <button class="primary" on.click={Window.print()}>
            <Icon name={icons.printer}/>"Print {sheets.size.with_noun("sheet", "sheets")} of card"
          </button>
        }
        <p class="hint">
          "Print on one side of card no thicker than 0.25 mm, at 100% and not “fit to page”. "
          "Score the dashed lines, cut the solid ones, and glue the tabs inside."
        </p>
      </section>
      <FoldingGuide/>
    </div>
    <div class="plates">
      match @layout {
        :packed(sheets) => <Sheets sheets={sheets}/>
        :too_large(piece) => <TooLargeNotice piece={piece}/>
      }
    </div>
  </div>
}

view TooLargeNotice(piece: Piece) {
  live fits_other_paper =
    Paper.all.any(paper => lay_out(desk.current.stow, Setup { ..press.setup, paper }) is :packed(_))

  <p class="alert warning" role="alert">
    "{piece.label()} is too large for {press.setup.paper.label} at 1:{press.setup.scale.ratio}. "
    "Choose a smaller scale"
    if @fits_other_paper { " or larger paper" }
    ". Any ship fits at 1:150."
  </p>
}

pub view PaperChoice() {
  <label>
    "Paper"
    <select value={press.setup.paper} on.change={press.choose_paper(value)}>
      for size in Paper.all { <option value={size.name}>{size.label}</option> }
    </select>
  </label>
}

view ScaleChoice() {
  <label>
    "Scale"
    <select value={press.setup.scale} on.change={press.choose_scale(value)}>
      for size in Scale.all { <option value={size.name}>"1:{size.ratio}"</option> }
    </select>
  </label>
}

fn whole_millimetres(tenths: Int) -> Text { "{(tenths + 5) / 10}" }

view Measurements() {
  box = press.setup.scale.container(:long, :ordinary)
  millimetres = [box.length, box.width, box.height].map(tenths => whole_millimetres(tenths))
  holds = ship.holds(desk.bays).size

  <p>
    "{holds.with_noun("hold", "holds")}, {holds.with_noun("lid", "lids")} and "
    "{desk.consignments.size.with_noun("container", "containers")}. "
    "A long one folds to {millimetres.join(" × ")} mm."
    if desk.tallest == :high_cube {
      high_cube = press.setup.scale.container(:long, :high_cube)
      " A high cube is {whole_millimetres(high_cube.height)} mm tall, so every hold is made deeper."
    }
  </p>
}

// The small copies are the ones that are printed, at their full size.
view Sheets(sheets: [Sheet]) {
  var wanted: Int = sheets.find_where(it => it.placements[0].piece is :container(_)) else 0
  live shown = min(@wanted, sheets.size - 1)

  <div class="proofs">
    <Zoomable
      class="enlarged"
      label="The chosen sheet"
      index={@shown}
      count={sheets.size}
      on.swipe={@wanted = value}
    >
      <Numbered sheets={sheets} index={@shown}/>
    </Zoomable>
    <div class="sheets">
      for index in 0..sheets.size {
        <button
          class="plain"
          aria-label="Show sheet {index + 1}"
          aria-pressed={index == @shown}
          on.click={@wanted = index}
        >
          <Numbered sheets={sheets} index={index}/>
        </button>
      }
    </div>
  </div>
}

view Numbered(sheets: [Sheet], index: Int) {
  sheet = sheets.get(index) else return

  <CardSheet
    lesson={desk.current}
    sheet={sheet}
    title="Sheet {index + 1} of {sheets.size}"
    scale={press.setup.scale}
    paper={press.setup.paper}
  />
}
