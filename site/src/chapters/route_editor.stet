// Names the ports, and puts them in order.
import icons { Icon }
import extra/sortable { Sortable }
import widgets/toasts
import ../figures/marks { Flag }
import ../rules/consignment { Consignment }
import ../rules/lesson
import ../rules/naming
import ../rules/ports { Mark, Name, Port, max_name_length }
import ../rules/wording
import ../state/desk

fn rename_home(typed: Str) {
  name = Name.of(typed) else return
  desk.change(it => it.home = copy name, field: "home")
}

fn rename(mark: Mark, typed: Str) {
  name = Name.of(typed) else return
  desk.change(it => it.rename_port(mark, name), field: "port {mark.name}")
}

fn add_port() {
  desk.change(it => it.add_port())
  if desk.current.route.last() is some(port) { Window.focus("port-{port.mark.name}") }
}

fn remove_port(port: Port) {
  heir = desk.current.heir_to(port.mark) else return
  before = copy desk.consignments
  name = naming.in_words(desk.current, port.mark)
  heir_name = naming.in_words(desk.current, heir.mark)
  desk.change(it => it.remove_port(port.mark))

  kept = Set.of(desk.consignments.map(it => it.number))
  if before.any(it => it.port == port.mark and kept.has(it.number)) {
    toasts.show("The cargo for {name} now goes to {heir_name}.")
  }

  gone = before.filter(it => not kept.has(it.number))
  loaded_there = gone.filter(it => it.loading_port() == port.mark)
  misrouted = gone.filter(it => it.loading_port() != port.mark)
  report_taken_off(loaded_there, "she no longer loads at {name}")
  report_taken_off(misrouted, "no port is left after {heir_name}")
}

fn report_taken_off(gone: [Consignment], why: Str) {
  subject = wording.say_of(gone.map(it => it.number), "was", "were") else return
  toasts.show("{subject} taken off, as {why}. You can undo it.")
}

fn reorder(move: sortable.Move<Mark>) {
  var route = copy desk.current.route
  move.apply(edit route, port => port.mark)
  misrouted = lesson.misrouted(desk.current.stow.later_cargo, route)
  match wording.say_of(
    misrouted,
    "would be loaded after its port",
    "would be loaded after their ports",
  ) {
    some(why) => toasts.show("She can’t call in that order: {why}.", kind: :error)
    none => desk.change(it => it.change_route(ports => ports = copy route))
  }
}

pub view RouteEditor() {
  live route = desk.current.route

  <section>
    <h2>"Her Ports"</h2>
    <label>
      "She is loaded at"
      <input
        dir="auto"
        value="{desk.current.home}"
        maxlength={max_name_length}
        on.input={rename_home(value)}
      />
    </label>
    <p>"She then calls at these, in order."</p>
    <Sortable
      class="route"
      items={@route}
      id={port => port.mark}
      name={port => naming.in_words(desk.current, port.mark)}
      label="Ports of call"
      by_handle_only
      on.move={reorder(value)}
    >
      view row(port) { <PortRow port={port}/> }
    </Sortable>
    <button disabled={@route.size == Mark.all.size} on.click={add_port()}>"Add a port"</button>
  </section>
}

view PortRow(port: Port) {
  <div class="port-row">
    <Flag mark={port.mark}/>
    <input
      id="port-{port.mark.name}"
      aria-label="Name of the {port.mark.name} port"
      dir="auto"
      placeholder={naming.beside_mark(port)}
      value="{port.name}"
      maxlength={max_name_length}
      on.input={rename(port.mark, value)}
    />
    <button
      class="ghost icon small"
      aria-label="Remove {naming.in_words(desk.current, port.mark)}"
      disabled={desk.current.route.size == 1}
      on.click={remove_port(port)}
    >
      <Icon name={icons.x}/>
    </button>
  </div>
}
