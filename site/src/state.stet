// The city that's being edited, its history, and which part of it is in view.
import storage
import extra/undo
import ./rules/city { City, Peak }
import ./rules/plan { Id, Plan }
import ./rules/sample
import ./rules/survey

// Undo would erase another tab's work, so the history ends when one saves.
live store = storage.slot("city", sample.town(), on.outside_change: @history.clear())
var history = undo.History<City>.new(max_steps: 200)

pub var peak = Peak.morning
var chosen_node: Id? = none

pub live town = @store.value
pub live timing: Plan = copy @town.plan(@peak)
pub live shortfalls = survey.shortfalls(@town, @peak)
pub live can_undo = @history.can_undo()
pub live can_redo = @history.can_redo()

// What was chosen may have been deleted since, or belong to the other plan.
pub live selected: Id? = if @chosen_node is some(id) and @timing.nodes.has(id) { id } else { none }

pub fn name_of(id: Id) -> Text { @town.name_of(@peak, id) }

pub fn show_peak(chosen: Peak) { @peak = chosen }

pub fn select(id: Id?) { @chosen_node = id }

// Makes one change that can be undone, and saves it.
pub fn change(make: fn(edit City)) {
  var changed = copy @store.value
  make(edit changed)
  if changed == @store.value { return }
  @history.record(@store.value)
  @store.set(changed)
}

pub fn change_plan(make: fn(edit Plan)) { change(it => it.change_plan(@peak, make)) }

pub fn step_back() {
  var earlier = copy @store.value
  if @history.undo(edit earlier) { @store.set(earlier) }
}

pub fn step_forward() {
  var later = copy @store.value
  if @history.redo(edit later) { @store.set(later) }
}
