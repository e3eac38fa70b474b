// One street at a time: its windows in figures, and its chart.
import icons { Icon }
import widgets/tabs
import ../rules/runs { Run }
import ../rules/street { Course, Direction, Protected, Street }
import ../rules/survey { Survey, Wave }
import ../selection
import ../state
import ../words
import ./chart { Chart }
import ./line_up_buttons { LineUpButtons }
import ./protected_runs
import ./street_editor { StreetEditor }
import ./test_drive { DriveControls }

const minute_choices: List<Size> = [3, 6, 12]

var minutes: Size = 6
var directions: List<Direction> = [:forward, :backward]

pub view StreetPanel() {
  live indexes = List.filled_by(state.town.streets.size, index => Size(index))

  <div class="street-tabs">
    <tabs.Tabs
      id="streets"
      aria-label="Streets"
      items={@indexes}
      selected={selection.street_index}
      on.select={selection.show_street(value)}
    >
      view label(index) { {state.town.streets.get(index)?.name else "…"} }
    </tabs.Tabs>
    <button class="small ghost" aria-label="Add street" on.click={street_editor.ask_for_street()}>
      <Icon name={icons.plus}/>"Street"
    </button>
  </div>
  <tabs.Panel id="streets" class="sheet">
    if state.surveys.get(selection.street_index) is some(surveyed) {
      if surveyed.signals.size > 1 {
        <Timings surveyed={surveyed}/>
      } else {
        <div class="empty">
          <h2>
            "{surveyed.street.name} has {surveyed.signals.size.with_noun("junction", "junctions")}"
          </h2>
          <p>"Its chart appears once it has two."</p>
        </div>
      }
      <StreetEditor
        index={selection.street_index}
        road={surveyed.street}
        key={selection.street_index}
      />
    } else {
      <div class="empty">
        <h2>"There are no streets yet"</h2>
        <p>"Add a street and its junctions, and then group them."</p>
        <button class="primary" on.click={street_editor.ask_for_street()}>
          "Add the first street"
        </button>
      </div>
    }
  </tabs.Panel>
}

view Timings(surveyed: Survey) {
  <section class="panel" id="timings">
    <div class="heading">
      <h2>"Time and distance"</h2>
      <button class="small ghost" on.click={protected_runs.ask_for_run()}>
        <Icon name={icons.shield_plus}/>"Protect a run"
      </button>
      <div class="segmented" role="group" aria-label="Time shown">
        for choice in minute_choices {
          <button class="small" aria-pressed={@minutes == choice} on.click={@minutes = choice}>
            "{choice} min"
          </button>
        }
      </div>
    </div>
    <p class="hint">
      "Cars in a green or blue band never stop. Slide a row of lights to retime it."
    </p>
    <Chart surveyed={surveyed} horizon={@minutes * 60} directions={@directions}/>
    if selection.marked is some(it) {
      <p class="hint marked-note" role="status">
        <b>"{words.protected_run(state.town, surveyed.street, it.course)}. "</b>
        {words.about_window(it)}
      </p>
    }
    <div class="waves">
      for wave in surveyed.waves key wave.direction {
        <WaveCard road={surveyed.street} wave={wave}/>
      }
    </div>
    <LineUpButtons surveyed={surveyed}/>
    <DriveControls road={surveyed.street}/>
  </section>
}

view WaveCard(road: Street, wave: Wave) {
  live heading: Text = street.heading(road.axis, wave.direction)
  live pieces = wave.runs.map(((run, _)) => run).filter(run => run.gates.size > 1)

  <section class="wave-card {wave.direction.name}">
    <label data-tip="Show on the chart">
      <input
        type="checkbox"
        aria-label="Show {@heading}"
        checked={@directions.has(wave.direction)}
        on.change={show_direction(wave.direction, checked)}
      />
      <h3>"{@heading} window"</h3>
    </label>
    if wave.unbroken_run() is some(run) {
      <p class="verdict">
        <strong>"{run.window.width} s"</strong>
        " of every {run.period} s, through {run.gates.size} junctions"
      </p>
    } else {
      <p class="verdict broken">
        <strong>"Broken"</strong>" at {words.breaks(state.town, road, wave)}"
      </p>
    }
    <ul class="pieces">
      // The key has both ends. If a number that's being typed changes either, the shield goes, and
      // a click on it can't protect another run (typing.stet).
      for run in @pieces key (run.first, run.last()) { <Piece road={road} wave={wave} run={run}/> }
      if @pieces.is_empty() { <li>"No steady window joins two junctions"</li> }
    </ul>
  </section>
}

view Piece(road: Street, wave: Wave, run: Run) {
  course = Course {
    peak: selection.peak,
    direction: wave.direction,
    first: road.junction_after(run.first, wave.direction),
    last: road.junction_after(run.last(), wave.direction),
  }

  <li>
    "{words.extent(state.town, road, wave, run)}: {run.window.width} s"
    <button
      class="ghost icon small"
      aria-label="Protect {words.protected_run(state.town, road, course)}"
      data-tip="Protect at {run.window.width} s"
      on.click={state.protect(selection.street_index, Protected { course, need: run.window.width })}
    >
      <Icon
        name={if road.need_of(course) is none { icons.shield_plus } else { icons.shield_check }}
      />
    </button>
  </li>
}

fn show_direction(direction: Direction, is_shown: Bool) {
  @directions.retain(other => other != direction)
  if is_shown { @directions.push(direction) }
}
