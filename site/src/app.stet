import widgets/dialog
import widgets/tabs
import widgets/toasts
import ./chapters/cargo_chapter { CargoChapter }
import ./chapters/model_chapter { ModelChapter }
import ./chapters/papers_chapter { PapersChapter }
import ./chapters/ship_chapter { ShipChapter }
import ./chapters/voyage_chapter { VoyageChapter }
import ./masthead { Masthead }

table Chapter | title: Str {
  ship        | "I. The Ship"
  cargo       | "II. The Cargo"
  voyage      | "III. The Voyage"
  model       | "IV. The Model"
  papers      | "V. The Papers"
}

var chapter = Chapter.ship

view Page() {
  <main class="book light">
    <Masthead/>
    <tabs.Tabs
      id="chapters"
      class="contents"
      aria-label="Chapters"
      items={Chapter.all}
      selected={@chapter}
      on.select={@chapter = value}
    >
      view label(item) { {item.title} }
    </tabs.Tabs>
    <tabs.Panel id="chapters">
      match @chapter {
        :ship => <ShipChapter/>
        :cargo => <CargoChapter/>
        :voyage => <VoyageChapter/>
        :model => <ModelChapter/>
        :papers => <PapersChapter/>
      }
    </tabs.Panel>
    <toasts.ToastList/>
    <dialog.ConfirmDialog/>
  </main>
}
