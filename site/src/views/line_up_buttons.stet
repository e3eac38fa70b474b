import icons { Icon }
import widgets/toasts
import ../rules/line_up { Goal }
import ../rules/retiming { Refusal }
import ../rules/runs
import ../rules/street { Direction }
import ../rules/survey { Survey }
import ../selection
import ../state
import ../words

pub view LineUpButtons(surveyed: Survey) {
  <div class="heading" role="group" aria-label="Line up the greens">
    <h3><Icon name={icons.wand_sparkles}/>" Line up the greens"</h3>
    <div class="heading">
      for direction in Direction.all {
        <button class="small" on.click={pursue(surveyed, :one_way(direction))}>
          {street.heading(surveyed.street.axis, direction)}
        </button>
      }
      <button class="small" on.click={pursue(surveyed, :both_ways)}>"Both ways"</button>
    </div>
  </div>
}

fn pursue(surveyed: Survey, goal: Goal) {
  before = copy state.timing
  var refusal: Refusal? = none
  is_saved = state.change(
    it => refusal = retiming.line_up_street(edit it, selection.peak, selection.street_index, goal)
  )
  if refusal is some(why) { return explain(why) }
  if not is_saved { return }

  if runs.steady_period(surveyed.waves[0].gates) is none {
    toasts.show("Only cycles that keep in step were lined up. Regroup them to join the rest.")
  } else if state.timing == before {
    toasts.show("The greens are lined up that way already.")
  }
}

fn explain(refusal: Refusal) {
  match refusal {
    :no_window => toasts.show(
      "No offsets give that window. Try longer greens or another cycle.",
      kind: :warning,
    )
    :in_the_way(named) => {
      names =
        named.map(it => words.protected_run(state.town, state.town.streets[it.street], it.course))
      subject = if named.size == 1 { "This protected run is" } else { "These protected runs are" }
      toasts.show(
        "Nothing was changed. {subject} in the way: {names.join("; ")}.",
        kind: :warning,
        duration: 20s,
      )
    }
  }
}
