// The cargo as a table that can be sorted, as by weight or by how often each container is shifted.
import fields
import extra/data_table
import ../rules/consignment { Consignment }
import ../rules/naming
import ../rules/wording
import ../state/desk

pub data Entry {
  number: Int,
  port: Text,
  length: Text,
  tonnes: Int,
  from: Text,
  place: Text,
  shifts: Int,
}

pub Entry is fields.Fields

live shut_out = desk.calls.flat_map(call => call.shut_out().map(it => it.box.number))

fn entry_for(box: Consignment) -> Entry {
  from = naming.in_words(desk.current, box.loading_port())
  Entry {
    number: box.number,
    port: naming.in_words(desk.current, box.port),
    length: wording.length_of(box),
    tonnes: box.tonnes,
    from: if @shut_out.has(box.number) { "{from} (shut out)" } else { from },
    place: box.describe_place(),
    shifts: desk.calls.count(call => call.shifts().any(it => it.box.number == box.number)),
  }
}

pub view Manifest() {
  live columns = [
    data_table.column("number", "No.", width: 70),
    data_table.column("port", "For", width: 140, cell_class: "wrap"),
    data_table.column("length", "Length", width: 90),
    data_table.column("tonnes", "Tonnes", width: 90),
    data_table.column("from", "Loaded at", width: 140, cell_class: "wrap"),
    data_table.column("place", "Loaded in", width: 230, cell_class: "wrap"),
    data_table.column("shifts", "Times shifted", width: 140),
  ]
  live entries = desk.consignments.map(box => entry_for(box))
  live table = data_table.table(
    @entries,
    it => "{it.number}",
    @columns,
    default_sort: "number",
    is_paged: false,
  )

  <section class="manifest">
    <h2>"The Manifest"</h2>
    <data_table.Table
      table={@table}
      label="Manifest"
      empty="Nothing has been loaded yet."
      cards={false}
      style.max-height="22rem"
    />
  </section>
}
