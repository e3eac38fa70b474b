// Which plan and street are in view, which row is selected, and which protected run is marked.
import ./rules/city { Peak }
import ./rules/plan { Id }
import ./rules/protection { Standing }
import ./rules/street { Course }
import ./state
import ./typing

pub var peak = Peak.morning
var chosen_node: Id? = none
var chosen_street: Size = 0
var chosen_course: Course? = none

// This goes up each time that she chooses a plan or a street, even the one that's in view.
pub var view_number = 0

// What was chosen may have been deleted since, or belong to the other plan.
pub live node: Id? = if @chosen_node is some(id) and state.timing.nodes.has(id) { id } else { none }

pub live street_index: Size = if @chosen_street < state.town.streets.size {
  @chosen_street
} else {
  0
}

pub live marked: Standing? =
  state.standings.first_where(it => it.street == @street_index and it.course == @chosen_course)

// Says that this is the selected row, or is inside it.
pub fn covers(id: Id) -> Bool {
  @node is some(chosen) and state.timing.nodes.has(id) and state.timing.lineage(id).has(chosen)
}

pub fn show_peak(chosen: Peak) {
  @peak = chosen
  @view_number += 1
}

pub fn show_street(index: Size) {
  @chosen_street = index
  @view_number += 1
}

pub fn mark(index: Size, course: Course?) {
  show_street(index)
  @chosen_course = course
}

// Selecting a junction brings up one of its streets, unless one is in view already.
pub action select(id: Id?) {
  restart if running

  // The settings' fields are about to be replaced, and a finger or a drag leaves the focus in one.
  await typing.finish()
  @chosen_node = id
  junction = id else return
  if state.town.streets.get(@street_index) is some(road) and road.has(junction) { return }
  @chosen_street = state.town.streets.find_where(it => it.has(junction)) else return
}

pub fn clear() {
  (@chosen_node, @chosen_street, @chosen_course) = (none, 0, none)
}
