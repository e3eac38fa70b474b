// Undo and redo, which last until a reload or until another tab saves.
import extra/undo
import ./rules/city { City }
import ./saving

var steps = undo.History<City>.new(max_steps: 200)

// "What the last change did" starts from this city. Undo and redo empty that list.
pub var before_change: City? = none

pub live can_undo = @steps.can_undo()
pub live can_redo = @steps.can_redo()

pub fn record(take before: City) {
  @steps.record(before)
  @before_change = before
}

pub fn step_back() {
  var earlier = copy saving.town
  if @steps.undo(edit earlier) { saving.save(earlier) }
  @before_change = none
}

pub fn step_forward() {
  var later = copy saving.town
  if @steps.redo(edit later) { saving.save(later) }
  @before_change = none
}

pub fn forget() {
  @steps.clear()
  @before_change = none
}
