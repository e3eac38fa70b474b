// The city that's being edited, and which part of it is in view.
import ./history
import ./rules/city { City, Peak }
import ./rules/findings { Finding }
import ./rules/plan { Id, Plan }
import ./rules/protection { Standing }
import ./rules/sample
import ./rules/street { Course, Protected }
import ./rules/survey
import ./saving
import ./typing

data Slide { junction: Id, seconds: Int }

pub var peak = Peak.morning
var chosen_node: Id? = none
var chosen_street: Size = 0
var chosen_course: Course? = none

// While a light is being slid along the chart, the page shows the result but doesn't save it.
var slide: Slide? = none

pub live town = after_slide(saving.town, @peak, @slide)

pub live earlier_town: City? = if @town == saving.town {
  history.before_change
} else {
  saving.town
}

pub live timing: Plan = copy @town.plan(@peak)
pub live surveys = @town.streets.map(road => survey.of_street(@town, @peak, road))
pub live faults = survey.faults_by_junction(@town, @peak)
pub live standings = protection.standings(@town, @peak)
pub live all_findings = findings.gather(@town, @peak, @standings, @surveys)
pub live listed = findings.listed(@town, @peak, @all_findings)
pub live flagged = findings.flagged(@town, @peak)

// What was chosen may have been deleted since, or belong to the other plan.
pub live selected: Id? = if @chosen_node is some(id) and @timing.nodes.has(id) { id } else { none }
pub live street_index: Size = if @chosen_street < @town.streets.size { @chosen_street } else { 0 }

pub live marked: Standing? =
  @standings.first_where(it => it.street == @street_index and it.course == @chosen_course)

pub fn name_of(id: Id) -> Text { @town.name_of(@peak, id) }

pub fn is_within_selection(id: Id) -> Bool {
  @selected is some(chosen) and @timing.nodes.has(id) and @timing.lineage(id).has(chosen)
}

pub fn show_peak(chosen: Peak) { (@peak, @slide) = (chosen, none) }

pub fn show_street(index: Size) { (@chosen_street, @slide) = (index, none) }

pub fn mark(index: Size, course: Course?) {
  show_street(index)
  @chosen_course = course
}

// Selecting a junction brings up one of its streets, unless one is in view already.
pub action select(id: Id?) {
  restart if running

  await typing.finish()
  @chosen_node = id
  junction = id else return
  if @town.streets.get(@street_index) is some(road) and road.has(junction) { return }
  @chosen_street = @town.streets.find_where(it => it.has(junction)) else return
}

// Makes one change that can be undone, and saves it. Returns false if another tab got there first.
pub fn change(make: fn(edit City)) -> ignorable Bool {
  before = copy saving.town
  var changed = copy before
  make(edit changed)
  findings.forget_changed(edit changed)
  if changed == before { return true }
  if not saving.save(changed) { return false }
  history.record(before)
  true
}

pub fn replace_town(fresh: City) {
  (@chosen_node, @chosen_street, @chosen_course) = (none, 0, none)
  change(it => it = fresh)
}

pub fn change_plan(make: fn(edit Plan)) -> ignorable Bool {
  change(it => it.change_plan(@peak, make))
}

pub fn shift_start(junction: Id, seconds: Int) {
  change_plan(it => it.shift_start(junction, seconds))
}

pub fn protect(index: Size, run: Protected) {
  change(it => { it.protect(index, run) })
}

pub fn dismiss(chosen: [Finding]) { change(it => it.dismiss(@peak, chosen)) }

pub fn bring_back() { change(it => it.bring_back(@peak)) }

pub fn begin_slide(junction: Id) { @slide = Slide { junction, seconds: 0 } }

pub fn slide_by(junction: Id, seconds: Int) {
  if @slide?.junction == junction { @slide = Slide { junction, seconds } }
}

pub fn cancel_slide() { @slide = none }

// This leaves alone a slide that another finger has begun since.
pub fn cancel_slide_of(junction: Id) {
  if @slide?.junction == junction { @slide = none }
}

pub fn finish_slide(junction: Id) {
  if @slide?.junction != junction { return }
  if replace(edit @slide, none) is some(it) { shift_start(junction, it.seconds) }
}

fn after_slide(saved: City, shown: Peak, moved: Slide?) -> City {
  var tried = copy saved
  if moved is some(held) {
    tried.change_plan(shown, it => it.shift_start(held.junction, held.seconds))
  }

  tried
}
