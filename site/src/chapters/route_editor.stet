// Names the ports, and puts them in order.
import icons { Icon }
import extra/sortable { Sortable }
import widgets/toasts
import ../figures/marks { Flag }
import ../rules/ports { Mark, Name, Port, max_name_length }
import ../state/desk

fn rename_home(typed: Str) {
  name = Name.of(typed) else return
  desk.change(it => it.home = copy name, field: "home")
}

fn rename(mark: Mark, typed: Str) {
  name = Name.of(typed) else return
  desk.change(it => it.rename_port(mark, name), field: "port {mark.name}")
}

fn add_port() {
  desk.change(it => it.add_port())
  if desk.current.route.last() is some(port) { Window.focus("port-{port.mark.name}") }
}

fn remove_port(port: Port) {
  heir = desk.current.heir_to(port.mark) else return
  if desk.boxes.any(box => box.port == port.mark) {
    toasts.show("The cargo for {port.label()} now goes to {heir.label()}.")
  }

  desk.change(it => it.remove_port(port.mark))
}

pub view RouteEditor() {
  live route = desk.current.route

  <section>
    <h2>"Her Ports"</h2>
    <label>
      "She is loaded at"
      <input value="{desk.current.home}" maxlength={max_name_length} on.input={rename_home(value)}/>
    </label>
    <p>"She then calls at these, in order."</p>
    <Sortable
      class="route"
      items={@route}
      id={port => port.mark}
      name={port => port.label()}
      label="Ports of call"
      by_handle_only
      on.move={desk.change(
        it => it.change_route(ports => value.apply(edit ports, port => port.mark))
      )}
    >
      view row(port) { <PortRow port={port}/> }
    </Sortable>
    <button disabled={@route.size == Mark.all.size} on.click={add_port()}>"Add a port"</button>
  </section>
}

view PortRow(port: Port) {
  <div class="port-row">
    <Flag mark={port.mark}/>
    <input
      id="port-{port.mark.name}"
      aria-label="Name of the {port.mark.name} port"
      placeholder={port.label()}
      value="{port.name}"
      maxlength={max_name_length}
      on.input={rename(port.mark, value)}
    />
    <button
      class="ghost icon small"
      aria-label="Remove {port.label()}"
      disabled={desk.current.route.size == 1}
      on.click={remove_port(port)}
    >
      <Icon name={icons.x}/>
    </button>
  </div>
}
