// All the streets at a glance. Each lane's color says whether a run of greens carries along it.
// A click on the map is only a shortcut, since the tabs and the outline do the same by keyboard.
import extra/zoomable { Zoomable }
import ../drive
import ../rules/phases { Axis }
import ../rules/plan { Id }
import ../rules/survey { Survey, Wave }
import ../selection
import ../state
import ./map_layout { Layout, Point }
import ./test_drive { MapCars }

const label_room = 85.0

type Flow = flows | stopped | drifts

pub view TownMap() {
  live layout = map_layout.arrange(state.town.streets)

  if @layout.points.is_empty() { return }

  <figure class="map dark">
    if @layout.is_large() {
      <Zoomable label="Map"><Drawing layout={@layout}/></Zoomable>
    } else {
      <Drawing layout={@layout}/>
    }
    <figcaption>
      <span class="flows">"Green run"</span>
      <span class="stopped">"Stopped"</span>
      <span class="drifts">"Drifting"</span>
      <span class="short">"Flagged"</span>
    </figcaption>
  </figure>
}

view Drawing(layout: Layout) {
  <svg viewBox="0 0 {layout.width} {layout.height}" role="img" aria-label="Map of the streets">
    for index, surveyed in state.surveys key index {
      <Road index={index} surveyed={surveyed} layout={layout}/>
    }
    for id, point in layout.points key id { <Lamp id={id} point={point}/> }
    if state.town.streets.get(selection.street_index) is some(road) {
      <MapCars road={road} points={layout.points}/>
    }
  </svg>
}

view Road(index: Size, surveyed: Survey, layout: Layout) {
  points = layout.points
  road = surveyed.street
  first = points[(road.stops.first() else return).junction]

  <g
    role="presentation"
    class="road {road.axis.name}"
    class.shown={index == selection.street_index}
    on.click={selection.show_street(index)}
  >
    <polyline
      points={road.stops.map(it => "{points[it.junction].x},{points[it.junction].y}").join(" ")}
    />
    for wave in surveyed.waves key wave.direction {
      for passed in 1..wave.gates.size {
        from = points[road.junction_after(passed - 1, wave.direction)]
        to = points[road.junction_after(passed, wave.direction)]
        <line
          class="{wave.direction.name} {flow_after(wave, passed - 1).name}"
          x1={from.x}
          y1={from.y}
          x2={to.x}
          y2={to.y}
        />
      }
    }
    <text
      x={first.x}
      y={first.y}
      class.room-west={first.x > label_room}
      class.room-east={first.x < layout.width - label_room}
    >
      {road.name}
    </text>
  </g>
}

view Lamp(id: Id, point: Point) {
  junction = state.town.junctions.get(id) else return

  <g
    role="presentation"
    class="lamp"
    class.selected={selection.covers(id)}
    class.short={state.flagged.has(id)}
    transform="translate({point.x} {point.y})"
    data-tip={junction.name}
    on.click={selection.select(id)}
  >
    <circle class="halo" r="11"/>
    <circle class="housing" r="7"/>
    if drive.is_on {
      for axis in Axis.all {
        light = survey.signal_at(state.town, selection.peak, id, axis).light_at(drive.second)
        <rect
          class="aspect {axis.name} {light.name}"
          x="-5.5"
          y="-1.75"
          width="11"
          height="3.5"
          rx="1"
        />
      }
    }
  </g>
}

fn flow_after(wave: Wave, passed: Size) -> Flow {
  (_, ending) = wave.runs.first_where(((run, _)) => run.last() == passed) else return :flows
  if ending == :drift { :drifts } else { :stopped }
}
