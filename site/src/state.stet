// The city as the page shows it, what the rules find in the plan that's in view, and the edits.
import ./history
import ./rules/city { City, Peak }
import ./rules/findings { Finding }
import ./rules/plan { Id, Plan }
import ./rules/protection
import ./rules/street { Protected }
import ./rules/survey
import ./saving
import ./selection

data Slide { junction: Id, seconds: Int }

// While a light is being slid along the chart, the page shows the result but doesn't save it.
var slide: Slide? = none

pub live town = after_slide(saving.town, selection.peak, @slide)

pub live earlier_town: City? = if @town == saving.town {
  history.before_change
} else {
  saving.town
}

pub live timing: Plan = copy @town.plan(selection.peak)
pub live surveys = @town.streets.map(road => survey.of_street(@town, selection.peak, road))
pub live faults = survey.faults_by_junction(@town, selection.peak)
pub live standings = protection.standings(@town, selection.peak)
pub live all_findings = findings.gather(@town, selection.peak, @standings, @surveys)
pub live listed = findings.listed(@town, selection.peak, @all_findings)
pub live flagged = findings.flagged(@town, selection.peak)

pub fn name_of(id: Id) -> Text { @town.name_of(selection.peak, id) }

// Makes one change that can be undone, and saves it. Returns false if another tab got there first.
pub fn change(make: fn(edit City)) -> ignorable Bool {
  before = copy saving.town
  var changed = copy before
  make(edit changed)
  findings.forget_changed(edit changed)
  if changed == before { return true }
  if not saving.save(changed) { return false }
  history.record(before)
  true
}

pub fn replace_town(fresh: City) {
  selection.clear()
  change(it => it = fresh)
}

pub fn change_plan(make: fn(edit Plan)) -> ignorable Bool {
  change(it => it.change_plan(selection.peak, make))
}

pub fn shift_start(junction: Id, seconds: Int) {
  change_plan(it => it.shift_start(junction, seconds))
}

pub fn protect(index: Size, run: Protected) {
  change(it => { it.protect(index, run) })
}

pub fn dismiss(chosen: [Finding]) { change(it => it.dismiss(selection.peak, chosen)) }

pub fn bring_back() { change(it => it.bring_back(selection.peak)) }

pub fn begin_slide(junction: Id) { @slide = Slide { junction, seconds: 0 } }

pub fn slide_by(junction: Id, seconds: Int) {
  if @slide?.junction == junction { @slide = Slide { junction, seconds } }
}

pub fn cancel_slide() { @slide = none }

// This leaves alone a slide that another finger has begun since.
pub fn cancel_slide_of(junction: Id) {
  if @slide?.junction == junction { @slide = none }
}

pub fn finish_slide(junction: Id) {
  if @slide?.junction != junction { return }
  if replace(edit @slide, none) is some(it) { shift_start(junction, it.seconds) }
}

fn after_slide(saved: City, shown: Peak, moved: Slide?) -> City {
  var tried = copy saved
  if moved is some(held) {
    tried.change_plan(shown, it => it.shift_start(held.junction, held.seconds))
  }

  tried
}
