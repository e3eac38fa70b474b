// The city as the page shows it, what the rules find in the plan that's in view, and the edits.
import ./history
import ./rules/city { City }
import ./rules/findings { Finding }
import ./rules/plan { Id, Plan }
import ./rules/protection
import ./rules/street { Protected }
import ./rules/survey
import ./saving
import ./selection
import ./slide

// While a row of lights is being slid, the page shows a city that hasn't been saved.
pub live town = slide.tried_on(saving.town)

// "What the last change did" compares `town` with this.
pub live earlier_town: City? = if @town == saving.town {
  history.before_change
} else {
  saving.town
}

pub live timing: Plan = copy @town.plan(selection.peak)
pub live surveys = @town.streets.map(road => survey.of_street(@town, selection.peak, road))
pub live faults = survey.faults_by_junction(@town, selection.peak)
pub live standings = protection.standings(@town, selection.peak)
pub live all_findings = findings.gather(@town, selection.peak, @standings, @surveys)
pub live listed = findings.listed(@town, selection.peak, @all_findings)
pub live flagged = findings.flagged(@town, selection.peak)

pub fn name_of(id: Id) -> Text { @town.name_of(selection.peak, id) }

// Makes one change that can be undone, and saves it. Returns false if another tab got there first.
pub fn change(make: fn(edit City)) -> ignorable Bool {
  before = copy saving.town
  var changed = copy before
  make(edit changed)
  findings.forget_changed(edit changed)
  if changed == before { return true }
  if not saving.save(changed) { return false }
  history.record(before)
  true
}

pub fn replace_town(fresh: City) {
  selection.clear()
  change(it => it = fresh)
}

pub fn change_plan(make: fn(edit Plan)) -> ignorable Bool {
  change(it => it.change_plan(selection.peak, make))
}

pub fn shift_start(junction: Id, seconds: Int) {
  change_plan(it => it.shift_start(junction, seconds))
}

pub fn protect(index: Size, run: Protected) {
  change(it => { it.protect(index, run) })
}

pub fn dismiss(chosen: [Finding]) { change(it => it.dismiss(selection.peak, chosen)) }

pub fn bring_back() { change(it => it.bring_back(selection.peak)) }
