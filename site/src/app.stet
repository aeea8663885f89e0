import ./figures/ship_picture { ShipPicture }
import ./rules/samples

view Page() {
  stow = samples.under_the_hatch.stow

  <main class="book light">
    <header class="masthead">
      <hgroup>
        <h1>"Cut " <i>"and"</i> " Fold Container Ship"</h1>
        <p>"A practical course in stowage, with models to be made in card"</p>
      </hgroup>
    </header>
    <figure class="plate"><ShipPicture bays={stow.bays} aboard={stow.boxes}/></figure>
  </main>
}
