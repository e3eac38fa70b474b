// The test drive's controls, and its cars as the chart and the map draw them.
import icons { Icon }
import ../drive { Car }
import ../rules/plan { Id }
import ../rules/street { Street }
import ../rules/trip
import ../state
import ./map_layout { Point }
import ./shapes { percent }

const latest_departure = 239

pub view DriveControls(road: Street) {
  <div class="heading">
    <h3><Icon name={icons.car_front}/>" Test drive"</h3>
    if drive.is_on {
      <label class="departure">
        "Set off at {drive.departure} s"
        <input
          type="range"
          aria-label="Departure"
          min="0"
          max={latest_departure}
          value={drive.departure}
          on.input={drive.depart_at(value)}
        />
      </label>
      <button class="small ghost" on.click={drive.end()}>"End"</button>
    }
    <button
      class="small primary play"
      on.click={if drive.is_playing { drive.pause() } else { drive.play() }}
    >
      <Icon name={if drive.is_playing { icons.pause } else { icons.play }}/>
      if drive.is_playing { "Pause" } else { "Drive" }
    </button>
  </div>
  if drive.is_on {
    <div class="trips">
      for car in drive.cars { <p class="hint">{report(road, car)}</p> }
      if drive.cars.is_empty() {
        <p class="hint">"No car gets through, since one light never turns green."</p>
      }
    </div>
  }
}

fn report(road: Street, car: Car) -> Text {
  var waits = List<Text>()
  for passed, pass in car.passes {
    if pass.leaves == pass.arrives { continue }
    name = state.name_of(road.junction_after(passed, car.direction))
    waits.push("{pass.leaves - pass.arrives} s at {name}")
  }

  seconds = car.passes[car.passes.size - 1].leaves - car.passes[0].arrives
  ending: Text = if waits.is_empty() { "never stops" } else { "waits {waits.join(", ")}" }
  "{street.heading(road.axis, car.direction)} takes {seconds} s, and {ending}."
}

pub view ChartCars(road: Street, ys: List<Int>, horizon: Size) {
  <div class="overlay">
    <svg viewBox="0 0 {horizon} {shapes.height(ys)}" preserveAspectRatio="none" aria-hidden="true">
      for car in drive.cars {
        <polyline class="trail {car.direction.name}" points={trail(road, car, ys)}/>
      }
    </svg>
    <div class="playhead" style.left="{drive.clock * percent(1, horizon)}%">
      for car in drive.cars {
        (from, to, share) = whereabouts(road, car) else continue
        <i
          class="car {car.direction.name}"
          style.top="{F64(ys[from]) + F64(ys[to] - ys[from]) * share}px"
        ></i>
      }
    </div>
  </div>
}

pub view MapCars(road: Street, points: Map<Id, Point>) {
  for car in drive.cars {
    (from, to, share) = whereabouts(road, car) else continue
    spot = points[road.stops[from].junction].toward(points[road.stops[to].junction], share)
    <circle class="car {car.direction.name} {road.axis.name}" cx={spot.x} cy={spot.y} r="4"/>
  }
}

fn trail(road: Street, car: Car, ys: [Int]) -> Text {
  List
    .filled_by(car.passes.size, passed => {
      y = ys[road.position_after(passed, car.direction)]
      "{car.passes[passed].arrives},{y} {car.passes[passed].leaves},{y}"
    })
    .join(" ")
}

// Returns the positions of the two stops that a car is between now, and its share of the way.
fn whereabouts(road: Street, car: Car) -> (Size, Size, F64)? {
  (passed, share) = try trip.progress(car.passes, drive.clock)
  next = min(passed + 1, car.passes.size - 1)
  (road.position_after(passed, car.direction), road.position_after(next, car.direction), share)
}
