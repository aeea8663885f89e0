// The controls for the next container to load, and for one that's selected.
import ../figures/marks { MarkAndName }
import ../rules/naming
import ../rules/ports { Mark }
import ../rules/ship { Length }
import ../rules/stacking { Container, Height, Tonnes, max_tonnes, min_tonnes }
import ../rules/stow { max_containers }
import ../rules/wording
import ../state/desk
import ../state/loading

pub view LoadingPortChoice() {
  <label>
    "Loading at"
    <select value={loading.calls_made} on.change={loading.load_after(value)}>
      <option value="0">{naming.in_words(desk.current, none)}</option>
      for index, mark in loading.loading_ports key index {
        <option value={index + 1}>{naming.in_words(desk.current, mark)}</option>
      }
    </select>
  </label>
}

pub view NextContainer() {
  <section>
    <h2>"The Next Container"</h2>
    <div class="choices" role="group" aria-label="Length">
      for length in Length.all {
        <button aria-pressed={length == loading.length} on.click={loading.choose_length(length)}>
          if length == :short { "Short, 20 ft" } else { "Long, 40 ft" }
        </button>
      }
    </div>
    if loading.length == :long {
      <HeightChoice chosen={loading.height} on.choose={loading.choose_height(value)}/>
    }
    <PortChoice chosen={loading.port} on.choose={loading.choose_port(value)}/>
    <Weight tonnes={loading.tonnes} on.choose={loading.choose_tonnes(value)}/>
    <p class="hint">
      if loading.is_at_limit {
        "A lesson has {max_containers} containers at most. Take one off before you load another. "
      } else if loading.open_slots.is_empty() {
        "There is no place left for a {loading.length.name} container. "
      } else {
        "Press a + on the plan to load it. Press a container to change it, or drag it elsewhere. "
      }
      "A long one may stand on two short ones, but a short one never stands on a long."
    </p>
  </section>
}

pub view SelectedContainer(box: Container) {
  live cover = loading.sailing.topmost_over(box)

  <section class="selected">
    <h2>"Container No. {box.number}"</h2>
    <ul class="story">
      for i, line in wording.story(desk.current, desk.calls, box.number) key i { <li>{line}</li> }
    </ul>
    if box.length() == :long {
      <HeightChoice chosen={box.height} on.choose={loading.set_height(box.number, value)}/>
    }
    <PortChoice chosen={box.port} on.choose={loading.revise(Container { ..box, port: value })}/>
    <Weight
      tonnes={box.tonnes}
      on.choose={loading.revise(Container { ..box, tonnes: value }, field: "weight {box.number}")}
    />
    <Swap key={box.slot} box={box}/>
    <p class="hint">
      if @cover is some(upper) {
        "No. {upper.number} stands over it, so it can be swapped but not moved or taken off."
      } else if loading.open_slots.is_empty() {
        "There is no free place to move it to."
      } else {
        "Press an arrow on the plan to move it there."
      }
    </p>
    <div class="choices">
      <button disabled={@cover is not none} on.click={loading.remove_selected()}>
        "Take it off"
      </button>
      <button class="primary" on.click={loading.select(none)}>"Done"</button>
    </div>
  </section>
}

// An arrow key changes the list's choice at once, so the swap waits for a button.
view Swap(box: Container) {
  var wanted: Int? = none
  live partners = loading.sailing.own_cargo()
    .filter(it => it != box and it.length() == box.length())
    .sorted_by(it => it.number)
  live partner = @partners.first_where(it => @wanted == it.number)

  <div class="swap">
    <select aria-label="Swap with" value={edit @wanted}>
      <option value="">"Swap it with…"</option>
      for other in @partners {
        <option value={other.number}>
          "No. {other.number}, for {naming.in_words(desk.current, other.port)}"
        </option>
      }
    </select>
    <button disabled={@partner is none} on.click={loading.swap_with(@partner?.number else return)}>
      "Swap"
    </button>
  </div>
}

view HeightChoice(chosen: Height, on.choose: Height) {
  <label>
    <input
      type="checkbox"
      checked={chosen == :high_cube}
      on.change={on.choose(if checked { :high_cube } else { :ordinary })}
    />
    "High cube"
  </label>
}

view PortChoice(chosen: Mark, on.choose: Mark) {
  <div class="choices" role="group" aria-label="Port">
    for port in loading.ports_ahead {
      <button aria-pressed={port.mark == chosen} on.click={on.choose(port.mark)}>
        <MarkAndName port={port}/>
      </button>
    }
  </div>
}

view Weight(tonnes: Tonnes, on.choose: Tonnes) {
  <label>
    "{tonnes} tonnes"
    <input
      type="range"
      aria-label="Weight in tonnes"
      min={min_tonnes}
      max={max_tonnes}
      value={tonnes}
      on.input={on.choose(value)}
    />
  </label>
}
