// Everything in the plan that needs a second look. Each finding leads to its junction and street.
import icons { Icon }
import ../rules/findings { Finding }
import ../selection
import ../state
import ../typing
import ../words
import ./protected_runs

// With this key, a click while typing can't land on another finding (typing.stet).
data Row { key finding: Finding, title: Text, detail: Text }

pub view Findings() {
  live rows = state.listed.map(it => row_for(it))
  live dismissed = state.all_findings.size - state.listed.size

  // Dismiss all and Bring back go once they're pressed, and the section then takes the focus.
  <section class="findings" tabindex="-1">
    <div class="heading">
      <h2>
        "Needs attention "
        <span class="badge" class.danger={not @rows.is_empty()}>"{@rows.size}"</span>
      </h2>
      if state.listed.any(it => it.can_be_dismissed()) { <DismissAll/> }
    </div>
    if @dismissed > 0 {
      <div class="row">
        <p class="hint dismissed">
          "{@dismissed.with_noun("finding is", "findings are")} dismissed."
        </p>
        <button class="small" on.click={state.bring_back()}>"Bring back"</button>
      </div>
    }
    <ul class="notes">
      for at, row in @rows { <Note at={at} row={row}/> }
    </ul>
    if state.all_findings.is_empty() {
      <p class="hint">"No run is broken, and every junction's phases fit."</p>
    }
  </section>
}

// A number that's being typed may bring findings that she hasn't seen.
view DismissAll() {
  <typing.ButtonForSeen class="small ghost" shown={state.listed} on.act={state.dismiss(value)}>
    "Dismiss all"
  </typing.ButtonForSeen>
}

view Note(at: Int, row: Row) {
  kind = row.finding.kind()

  <li>
    <button id="finding-{at}" class="plain note {kind.name}" on.click={go_to(row.finding)}>
      match kind {
        :phases => <Icon name={icons.footprints}/>
        :missed => <Icon name={icons.shield_alert}/>
        :drift => <Icon name={icons.unlink}/>
        :red_light => <Icon name={icons.octagon_x}/>
      }
      <b>"{row.title} "</b>
      <small>{row.detail}</small>
    </button>
    if row.finding.can_be_dismissed() {
      <button
        class="small ghost"
        aria-label="Dismiss {row.title}: {row.detail}"
        on.click={dismiss_row(row.finding, at)}
      >
        "Dismiss"
      </button>
    } else {
      <span class="hint always">"Can't be dismissed"</span>
    }
  </li>
}

fn row_for(finding: Finding) -> Row {
  Row {
    finding,
    title: words.finding_title(state.town, finding),
    detail: words.about_finding(state.town, selection.peak, finding),
  }
}

// The focus goes to the finding that takes its place, so that Tab carries on down the list.
fn dismiss_row(finding: Finding, at: Int) {
  state.dismiss([finding])
  if not state.listed.is_empty() { Window.focus("finding-{min(at, state.listed.size - 1)}") }
}

fn go_to(finding: Finding) {
  if finding.street_in(state.town) is some(index) {
    if finding is :missed(_, course, _, _) { return protected_runs.show_on_chart(index, course) }
    selection.show_street(index)
  }

  selection.select(finding.junction())
  Window.scroll_into_view("inspector")
}
