// The time and distance chart. Time runs to the right, and the street runs down the page.
import icons { Icon }
import ../drive
import ../rules/boundary { Boundary }
import ../rules/plan { Id }
import ../rules/protection { Standing }
import ../rules/street { Direction }
import ../rules/survey { Survey, Wave }
import ../selection
import ../state
import ../words
import ./light_bar { LightBar }
import ./shapes { percent }
import ./test_drive { ChartCars }

const tick_count = 6

pub view Chart(surveyed: Survey, horizon: Size, directions: List<Direction>) {
  live ys = shapes.levels(surveyed.street)
  live height = shapes.height(@ys)
  live names =
    surveyed.street.stops.filter_map(stop => state.town.junctions.get(stop.junction)?.name)

  <div class="chart" data-names={@names.join("\n")}>
    <div class="plot" style.height="{@height}px">
      for tick in 0..=tick_count {
        second = tick * horizon / tick_count
        <div class="tick" style.left="{percent(second, horizon)}%"><span>"{second}"</span></div>
      }
      <svg
        viewBox="0 0 {horizon} {@height}"
        preserveAspectRatio="none"
        role="img"
        aria-label="Green windows on {surveyed.street.name}"
      >
        for wave in surveyed.waves key wave.direction {
          if directions.has(wave.direction) { <Bands wave={wave} ys={@ys} horizon={horizon}/> }
        }
        if selection.marked is some(it) { <Marked it={it} ys={@ys} horizon={horizon}/> }
      </svg>
      for (position, it) in surveyed.boundaries key position {
        <BoundaryMark it={it} top={@ys[position - 1]} bottom={@ys[position]}/>
      }
      for position, stop in surveyed.street.stops key position {
        <div
          class="stop"
          class.selected={selection.covers(stop.junction)}
          style.top="{@ys[position]}px"
        >
          <StopLabel
            id={stop.junction}
            meters={surveyed.street.meters_to(position)}
            cycle={surveyed.signals[position].cycle}
          />
          <LightBar id={stop.junction} light={surveyed.signals[position]} horizon={horizon}/>
        </div>
      }
      if drive.is_on {
        <ChartCars road={surveyed.street} ys={@ys} horizon={horizon}/>
      }
      <span class="axis-name">"Seconds"</span>
    </div>
  </div>
}

view Bands(wave: Wave, ys: List<Int>, horizon: Size) {
  live ys_in_order = if wave.direction == :forward { ys } else { ys.reversed() }

  <g class="wave {wave.direction.name}">
    for (run, ending) in wave.runs key run.first {
      if run.gates.size > 1 {
        for turn, shown in run.windows(horizon) key turn {
          <polygon class="band" points={shapes.band(run.gates, @ys_in_order[run.first..], shown)}/>
        }
      }
      if ending == :red_light and run.window.width > 0 {
        last = run.last()
        road = wave.gates[last..last + 2]
        for turn, shown in run.windows(horizon, onward: road[1].reach - road[0].reach) key turn {
          <polygon class="stopped" points={shapes.band(road, @ys_in_order[last..], shown)}/>
        }
      }
    }
  </g>
}

// A protected run's window is drawn even if its direction is hidden.
view Marked(it: Standing, ys: List<Int>, horizon: Size) {
  live ys_in_order = if it.course.direction == :forward { ys } else { ys.reversed() }

  <g class="chosen">
    if it.through is some(run) and run.window.width > 0 {
      for turn, shown in run.windows(horizon) key turn {
        <polygon class="marked" points={shapes.band(run.gates, @ys_in_order[run.first..], shown)}/>
      }
    }
  </g>
}

view BoundaryMark(it: Boundary, top: Int, bottom: Int) {
  <div
    class="boundary"
    class.drifts={it.drifts()}
    style.top="{top}px"
    style.height="{bottom - top}px"
  >
    <span>{words.about_boundary(it)}</span>
  </div>
}

view StopLabel(id: Id, meters: Int, cycle: Int) {
  junction = state.town.junctions.get(id) else return

  <button class="plain stop-label" data-tip={junction.name} on.click={selection.select(id)}>
    <b>{junction.name}</b>
    if state.flagged.has(id) {
      <small class="flagged"><Icon name={icons.footprints}/>"{meters} m · {cycle} s"</small>
    } else {
      <small>"{meters} m · {cycle} s"</small>
    }
  </button>
}
