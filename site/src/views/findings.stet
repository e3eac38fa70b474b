// Everything in the plan that needs a second look. Each finding leads to its junction and street.
import icons { Icon }
import ../rules/plan { Id }
import ../rules/protection { Standing }
import ../rules/street { Course, Street }
import ../rules/survey { Survey, Wave }
import ../state
import ../words
import ./protected_runs

type Kind = phases | missed | drift | red_light

data Finding {
  kind: Kind,
  title: Text,
  detail: Text,
  junction: Id,
  street: Size? = none,
  course: Course? = none,
}

pub view Findings() {
  live found = all_findings()

  <section class="findings">
    <h2>
      "Needs attention "
      <span class="badge" class.danger={not @found.is_empty()}>"{@found.size}"</span>
    </h2>
    <ul class="notes">
      for at, finding in @found key at {
        <li>
          <button class="plain note {finding.kind.name}" on.click={go_to(finding)}>
            match finding.kind {
              :phases => <Icon name={icons.footprints}/>
              :missed => <Icon name={icons.shield_alert}/>
              :drift => <Icon name={icons.unlink}/>
              :red_light => <Icon name={icons.octagon_x}/>
            }
            <b>"{finding.title} "</b>
            <small>{finding.detail}</small>
          </button>
        </li>
      }
    </ul>
    if @found.is_empty() {
      <p class="hint">"No run is broken, and every junction's phases fit."</p>
    }
  </section>
}

fn go_to(finding: Finding) {
  if finding.street is some(index) and finding.course is some(course) {
    return protected_runs.show_on_chart(index, course)
  }

  if finding.street is some(index) { state.show_street(index) }
  state.select(finding.junction)
  Window.scroll_into_view("inspector")
}

fn all_findings() -> List<Finding> {
  var found = List<Finding>()
  for junction, problem in state.shortfalls {
    about = words.about_shortfall(problem, state.timing.cycle_of(junction))
    detail = "{words.shortfall_title(problem)}. {about}"
    found.push(Finding { kind: :phases, title: state.name_of(junction), detail, junction })
  }

  found.append(state.standings.filter(it => not it.is_met()).map(it => missed(it)))
  for index, surveyed in state.surveys {
    found.append(drifts(surveyed, index) + stops(surveyed, index))
  }

  found.sorted_by(it => Int(it.kind))
}

fn missed(it: Standing) -> Finding {
  ends = words.ends(state.town, it.course)
  Finding {
    kind: :missed,
    title: words.route(state.town.streets[it.street], it.course.direction),
    detail: "The protected run from {ends} is missed. {words.against_need(it)}",
    junction: it.course.first,
    street: it.street,
    course: it.course,
  }
}

fn drifts(surveyed: Survey, street: Size) -> List<Finding> {
  surveyed.boundaries.filter(it => it.1.drifts()).map(((position, it)) => {
    junction = surveyed.street.stops[position].junction
    title =
      "{state.name_of(surveyed.street.stops[position - 1].junction)} to {state.name_of(junction)}"
    Finding { kind: :drift, title, detail: "{words.about_boundary(it)}.", junction, street }
  })
}

// Lists each break that `drifts` hasn't. With cycles of 60, 30 and 90, no two neighbors drift, but
// the ends do.
fn stops(surveyed: Survey, street: Size) -> List<Finding> {
  road = surveyed.street
  var found = List<Finding>()
  for wave in surveyed.waves {
    for broken in wave.breaks() {
      junction = road.junction_after(broken.at, wave.direction)
      name = state.name_of(junction)
      (kind, detail) = match broken.cause {
        :no_green => (Kind.red_light, "{name} never turns green.")
        :drift(_) if wave.drifts_after(broken.at - 1) => continue
        :drift(from) => (Kind.drift, "{run_from(road, wave, from)} falls out of step at {name}.")
        :red_light(from) => (Kind.red_light, "{run_from(road, wave, from)} is stopped at {name}.")
      }

      found.push(Finding {
        kind,
        title: words.route(road, wave.direction),
        detail,
        junction,
        street,
      })
    }
  }

  found
}

fn run_from(road: Street, wave: Wave, first: Size) -> Text {
  "The run from {words.gate_name(state.town, road, wave, first)}"
}
