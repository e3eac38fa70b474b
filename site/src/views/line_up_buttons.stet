import icons { Icon }
import widgets/toasts
import ../rules/line_up { Goal }
import ../rules/street { Direction }
import ../rules/survey { Survey }
import ../state

pub view LineUpButtons(found: Survey) {
  <div class="heading" role="group" aria-label="Line up the greens">
    <h3><Icon name={icons.wand_sparkles}/>" Line up the greens"</h3>
    <div class="heading">
      for direction in Direction.all {
        <button class="small" on.click={pursue(found, :one_way(direction))}>
          {street.heading(found.street.axis, direction)}
        </button>
      }
      <button class="small" on.click={pursue(found, :both_ways)}>"Both ways"</button>
    </div>
  </div>
}

fn pursue(found: Survey, goal: Goal) {
  shifts = line_up.shifts(found, goal) else {
    toasts.show("No offsets give that window. Try longer greens or another cycle.", kind: :warning)
    return
  }

  before = copy state.timing
  is_saved = state.change_plan(it => {
    for position, stop in found.street.stops { it.shift_start(stop.junction, shifts[position]) }
  })

  if not is_saved { return }
  waves = survey.of_street(state.town, state.peak, found.street).waves
  if waves.any(wave => wave.runs.any(((_, ending)) => ending == :drift)) {
    toasts.show("Only cycles that keep in step were lined up. Regroup them to join the rest.")
  } else if state.timing == before {
    toasts.show("The greens are lined up that way already.")
  }
}
