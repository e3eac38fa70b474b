// Adding, renaming and deleting streets, and putting junctions on them.
import icons { Icon }
import widgets/dialog
import widgets/menus
import widgets/toasts
import ../rules/city { Junction, usual_minimums }
import ../rules/phases { Axis }
import ../rules/plan { Id }
import ../rules/street { Street }
import ../selection
import ../state
import ../window_size
import ./name_field { NameField, read_name }
import ./travel_table { TravelTable }

type Form = street | junction

var open_form: Form? = none

pub fn ask_for_street() { @open_form = :street }

// These are drawn apart from the columns, which start afresh when the window's width changes.
pub view StreetForms() {
  form = @open_form else return

  match form {
    :street => <NewStreet on.close={@open_form = none}/>
    :junction => if state.town.streets.get(selection.street_index) is some(road) {
      <NewJunction index={selection.street_index} road={road} on.close={@open_form = none}/>
    }
  }
}

pub view StreetEditor(index: Size, road: Street) {
  <section class="panel">
    <h2>"The street itself " <small class="hint">"in both plans"</small></h2>
    <div class="heading street-tools">
      <NameField
        label="Street name"
        name={road.name}
        on.rename={state.change(it => it.rename_street(index, value))}
      />
      <button class.primary={road.stops.size < 2} on.click={@open_form = :junction}>
        <Icon name={icons.plus}/>"Add junction"
      </button>
      <StreetMenu index={index} road={road}/>
    </div>
    if road.stops.size > 1 {
      // In a narrow window, the open table would push the outline far from the chart.
      <details open={window_size.is_wide}>
        <summary>"Distances and travel times"</summary>
        <TravelTable index={index} road={road}/>
      </details>
    }
  </section>
}

view StreetMenu(index: Size, road: Street) {
  fn delete() {
    if not state.change(it => it.remove_street(index)) { return }
    toasts.show("Deleted {road.name}, and its junctions that were on no other street.")
  }

  <menus.Menu class="ghost icon" aria-label="More for this street">
    view label() { <Icon name={icons.ellipsis}/> }
    for position, stop in road.stops key position {
      if state.town.streets.count(it => it.has(stop.junction)) < 2 { continue }
      <menus.MenuItem on.click={state.change(it => it.leave(index, stop.junction))}>
        "Take {state.name_of(stop.junction)} off this street"
      </menus.MenuItem>
    }
    <menus.MenuItem class="danger" on.click={delete()}>"Delete this street"</menus.MenuItem>
  </menus.Menu>
}

view NewJunction(index: Size, road: Street, on.close) {
  var typed = ""
  var crossing: Id? = none
  var position: Size = road.stops.size
  live crossings = state.town.junctions.keys().filter(id => state.town.can_join(road.axis, id))

  fn add() {
    // Another tab may have shortened the street while this dialog was open.
    at = min(@position, road.stops.size)
    if @crossing is some(id) {
      state.change(it => it.join(index, at, id))
    } else {
      junction = Junction { name: read_name(@typed) else return, minimums: usual_minimums }
      neighbor = road.stops.get(max(at - 1, 0))?.junction
      state.change(it => {
        id = it.add_junction(junction, neighbor)
        it.join(index, at, id)
      })
    }

    on.close()
  }

  <dialog.Dialog aria-label="Add a junction" on.close={on.close()}>
    <form on.submit={add()}>
      <h2>"Add a junction to {road.name}"</h2>
      if not @crossings.is_empty() {
        <label>
          "Junction"
          <select aria-label="Junction to add" value={edit @crossing}>
            <option value="">"A new one"</option>
            for id in @crossings { <option value={id}>"Cross at {state.name_of(id)}"</option> }
          </select>
        </label>
      }
      if @crossing is none {
        <label>"Junction name" <input autofocus value={edit @typed}/></label>
      }
      <label>
        "Place"
        <select aria-label="Place" value={edit @position}>
          <option value="0">
            if road.axis == :east_west { "At the west end" } else { "At the north end" }
          </option>
          for at, stop in road.stops key at {
            <option value={at + 1}>"After {state.name_of(stop.junction)}"</option>
          }
        </select>
      </label>
      <FormButtons on.cancel={on.close()}/>
    </form>
  </dialog.Dialog>
}

view NewStreet(on.close) {
  var typed = ""
  var axis = Axis.east_west

  fn add() {
    name = read_name(@typed) else return
    if not state.change(it => { _ = it.add_street(name, @axis) }) { return }
    selection.show_street(state.town.streets.size - 1)
    on.close()
  }

  <dialog.Dialog aria-label="Add a street" on.close={on.close()}>
    <form on.submit={add()}>
      <h2>"Add a street"</h2>
      <label>"Name of the street" <input autofocus value={edit @typed}/></label>
      <label>
        "It runs"
        <select aria-label="It runs" value={edit @axis}>
          for choice in Axis.all { <option value={choice.name}>{choice.label}</option> }
        </select>
      </label>
      <FormButtons on.cancel={on.close()}/>
    </form>
  </dialog.Dialog>
}

view FormButtons(on.cancel) {
  <footer>
    <button type="button" on.click={on.cancel()}>"Cancel"</button>
    <button class="primary">"Add"</button>
  </footer>
}
