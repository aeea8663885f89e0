// The cargo as a table that can be sorted, as by weight or by how often each container is shifted.
import fields
import extra/data_table
import ../rules/stacking { Container }
import ../state/desk

pub data Entry { number: Int, port: Text, length: Text, tonnes: Int, place: Text, shifts: Int }

pub Entry is fields.Fields

fn entry_for(box: Container) -> Entry {
  Entry {
    number: box.number,
    port: desk.current.port_name(box.port),
    length: box.length().name,
    tonnes: box.tonnes,
    place: box.slot.describe(),
    shifts: desk.calls.count(call => call.shifts().any(it => it.box.number == box.number)),
  }
}

pub view Manifest() {
  live columns = [
    data_table.column("number", "No.", width: 70),
    data_table.column("port", "For", width: 190),
    data_table.column("length", "Length", width: 100),
    data_table.column("tonnes", "Tonnes", width: 100),
    data_table.column("place", "Loaded in", width: 280),
    data_table.column("shifts", "Times shifted", width: 140),
  ]
  live entries = desk.boxes.map(box => entry_for(box))
  live table = data_table.table(
    @entries,
    it => "{it.number}",
    @columns,
    default_sort: "number",
    is_paged: false,
  )

  <section class="manifest">
    <h2>"The Manifest"</h2>
    <data_table.Table
      table={@table}
      label="Manifest"
      empty="Nothing has been loaded yet."
      cards={false}
      style.max-height="22rem"
    />
  </section>
}
