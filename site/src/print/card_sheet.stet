// One sheet of card, drawn in tenths of a millimetre.
import markup
import ../card/packing { Placement, Sheet }
import ../card/paper { Paper, margin }
import ../card/scale { Scale }
import ../rules/edition { edition_of }
import ../rules/lesson { Lesson }
import ./artwork { artwork_for }
import ./panels { FlatPiece }

fn transform_of(placed: Placement) -> Text {
  if placed.is_turned {
    "translate({placed.area.right()} {placed.area.y}) rotate(90)"
  } else {
    "translate({placed.area.x} {placed.area.y})"
  }
}

pub view CardSheet(lesson: Lesson, sheet: Sheet, title: Str, scale: Scale, paper: Paper) {
  // The drawing stops in the bottom margin, or rounding could spill it onto a second page.
  height = paper.height - margin / 2

  <svg
    class="card-sheet"
    viewBox="0 0 {paper.width} {height}"
    width="{F64(paper.width) / 10.0}mm"
    height="{F64(height) / 10.0}mm"
    role="img"
    aria-label={title}
  >
    <g transform="translate({margin} {margin})" font-size="28">
      <text
        x="6"
        y="48"
        font-size={if lesson.heading().char_count() > 30 { 28 } else { 42 }}
        font-weight="bold"
      >
        {lesson.heading()}
      </text>
      <text x="6" y="92">
        "{title} · Scale 1:{scale.ratio} · {paper.label} · Edition {edition_of(lesson)} · Cut solid lines, fold dashed ones back"
      </text>
      <g transform="translate({paper.room().width - 502} 0)">
        <path class="ruler" d="M0 10v30h500v-30M100 20v20M200 20v20M300 20v20M400 20v20"/>
        <text x="250" y="92" text-anchor="middle">"This bar must measure 50 mm"</text>
      </g>
    </g>
    for placed in sheet.placements key placed.piece.label() {
      <g data-piece={markup.attribute_text(placed.piece.label())} transform={transform_of(placed)}>
        <FlatPiece artwork={artwork_for(placed.piece, lesson)} flat={placed.piece.net(scale)}/>
      </g>
    }
  </svg>
}
