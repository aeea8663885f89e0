// Shows how each kind of piece folds up.
import ../card/pieces { pieces_of }
import ../figures/folding_piece { FoldingPiece }
import ../print/artwork { artwork_for }
import ../state/desk
import ../state/press

pub view FoldingGuide() {
  var wanted = "No. 1"
  var percent = 60
  live all = pieces_of(desk.current.stow)
  live piece = @all.first_where(it => it.label() == @wanted) else @all[0]

  <section>
    <h2>"How It Folds"</h2>
    <FoldingPiece
      piece={@piece}
      scale={press.setup.scale}
      artwork={artwork_for(@piece, desk.current)}
      amount={F64(@percent) / 100.0}
    />
    <div class="choices">
      <label>
        "Piece"
        <select value={@piece.label()} on.change={@wanted = value}>
          for it in @all key it.label() { <option value={it.label()}>{it.label()}</option> }
        </select>
      </label>
      <label>"Fold it" <input type="range" min="0" max="100" value={edit @percent}/></label>
    </div>
  </section>
}
