// The plan's protected runs, and the form that adds one.
import icons { Icon }
import widgets/dialog
import ../rules/plan { Id }
import ../rules/protection { Standing }
import ../rules/street { Course, Direction, Protected, Street }
import ../selection
import ../state
import ../words
import ./number_field { Measure, NumberField }

var is_asking = false

pub fn ask_for_run() { @is_asking = true }

pub view ProtectedRuns() {
  <section class="protected-runs" aria-label="Protected runs">
    <h2>"Protected runs"</h2>
    <ul class="notes">
      for it in state.standings key (it.street, it.course) { <Row it={it}/> }
    </ul>
    if state.standings.is_empty() {
      <p class="hint">
        "This plan has none. Press Protect a run above the chart, or a shield below it, and lining "
        "up will keep that run."
      </p>
    }
  </section>
}

view Row(it: Standing) {
  road = state.town.streets.get(it.street) else return

  if not road.carries(it.course) { return }

  name = words.protected_run(state.town, road, it.course)

  <li class.missed={not it.is_met()}>
    <button class="plain note" aria-pressed={selection.marked == it} on.click={toggle_mark(it)}>
      <Icon name={if it.is_met() { icons.shield_check } else { icons.shield_alert }}/>
      <b>"{words.route(road, it.course.direction)} "</b>
      <small>{words.ends(state.town, it.course)}</small>
    </button>
    <button
      class="ghost icon small"
      aria-label="Stop protecting {name}"
      data-tip="Stop protecting"
      on.click={state.change(town => town.unprotect(it.street, it.course))}
    >
      <Icon name={icons.x}/>
    </button>
    <div class="standing">
      <strong>{words.width(it)}</strong>
      if it.is_met() {
        <span class="badge success">"Met"</span>
      } else {
        <span class="badge danger">"Missed"</span>
      }
      <NumberField
        label="Need of {name}"
        caption="Needs"
        measure={:need}
        number={it.need}
        on.set={state.protect(it.street, Protected { course: it.course, need: value })}
      />
    </div>
  </li>
}

fn toggle_mark(it: Standing) {
  if selection.marked == it {
    selection.mark(it.street, none)
  } else {
    show_on_chart(it.street, it.course)
  }
}

pub fn show_on_chart(index: Size, course: Course) {
  selection.mark(index, course)
  Window.scroll_into_view("timings")
}

// This is drawn apart from the columns, which start afresh when the window's width changes.
pub view ProtectForm() {
  if @is_asking { <NewRun on.close={@is_asking = false}/> }
}

view NewRun(on.close) {
  var picked_street: Size = selection.street_index
  var direction = Direction.forward
  var picked_first: Id? = none
  var picked_last: Id? = none
  var typed = ""

  // A pick that another choice rules out gives way to the street's own end.
  live indexes = List
    .filled_by(state.town.streets.size, at => Size(at))
    .filter(at => state.town.streets[at].stops.size > 1)
  live index = @indexes.first_where(it => it == @picked_street) else @indexes.first() else 0
  live in_order: List<Id> = match state.town.streets.get(@index) {
    some(road) => road.junctions_along(@direction, 0, road.stops.size)
    none => []
  }

  live firsts: List<Id> = @in_order[..max(@in_order.size - 1, 0)]
  live first_at = @firsts.find_where(id => id == @picked_first) else 0
  live lasts: List<Id> = @in_order[min(@first_at + 1, @in_order.size)..]
  live last = if @lasts.any(id => id == @picked_last) { @picked_last } else { @lasts.last() }
  live course = @last.map(id => {
    Course { peak: selection.peak, direction: @direction, first: @in_order[@first_at], last: id }
  })

  fn add() {
    chosen = @course else return
    need = Measure.need.read("The need", @typed) else return
    state.protect(@index, Protected { course: chosen, need })
    on.close()
  }

  <dialog.Dialog aria-label="Protect a run" on.close={on.close()}>
    <form on.submit={add()}>
      <h2>"Protect a run in the {selection.peak.name} plan"</h2>
      if @course is some(chosen) and state.town.streets.get(@index) is some(road) {
        <div class="fields">
          <label>
            "Street"
            <select aria-label="Street" value={@index} on.change={@picked_street = value}>
              for at in @indexes {
                <option value={at}>{state.town.streets[at].name}</option>
              }
            </select>
          </label>
          <label>
            "Direction"
            <select aria-label="Direction" value={edit @direction}>
              for choice in Direction.all {
                <option value={choice.name}>{street.heading(road.axis, choice)}</option>
              }
            </select>
          </label>
        </div>
        <div class="fields">
          <End
            label="First junction"
            ids={@firsts}
            id={chosen.first}
            on.pick={@picked_first = value}
          />
          <End label="Last junction" ids={@lasts} id={chosen.last} on.pick={@picked_last = value}/>
        </div>
        now = protection.measure(state.town, @index, Protected { course: chosen, need: 1 })
        <label>
          "Need, in seconds"
          <input aria-label="Need" inputmode="numeric" autocomplete="off" value={edit @typed}/>
          <small>"Its width now: {words.width(now)}"</small>
        </label>
      } else {
        <p>"No street has two junctions."</p>
      }
      <footer>
        <button type="button" on.click={on.close()}>"Cancel"</button>
        <button class="primary" disabled={@course is none}>"Protect"</button>
      </footer>
    </form>
  </dialog.Dialog>
}

view End(label: Str, ids: List<Id>, id: Id, on.pick: Id) {
  <label>
    {label}
    <select aria-label={label} value={id} on.change={on.pick(value)}>
      for choice in ids {
        <option value={choice}>{state.town.junctions.get(choice)?.name else "…"}</option>
      }
    </select>
  </label>
}
