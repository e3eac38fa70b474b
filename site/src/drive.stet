// The test drive, in which a car sets off from each end of the street that's in view.
import ./rules/street { Direction }
import ./rules/trip { Pass }
import ./selection
import ./state

// This many seconds of the plan pass in each real second.
const speed_up = 20.0

pub data Car { key direction: Direction, passes: List<Pass> }

pub var is_on = false
pub var is_playing = false
pub var departure = 25
pub var clock = 0.0

pub live cars: List<Car> = if @is_on { cars_leaving_at(@departure) } else { [] }
pub live second = @clock.floor().to_int() else 0
live finish = F64(@cars.filter_map(car => car.passes.last()?.leaves).max() else @departure)

fn cars_leaving_at(enters: Int) -> List<Car> {
  surveyed = state.surveys.get(selection.street_index) else return []
  surveyed.waves.filter_map(wave => trip.drive(wave.gates, enters)
    .map(passes => Car { direction: wave.direction, passes }))
}

pub fn play() {
  if not @is_on or @clock >= @finish { @clock = F64(@departure) }
  (@is_on, @is_playing) = (true, true)
}

pub fn pause() { @is_playing = false }

pub fn end() { (@is_on, @is_playing) = (false, false) }

pub fn depart_at(chosen: Int) { (@departure, @clock) = (chosen, F64(chosen)) }

task run_clock {
  run while @is_playing

  var last_frame = await Window.next_frame()
  while @clock < @finish {
    now = await Window.next_frame()

    // A hidden tab gets no frames, so a long gap counts as a short one.
    @clock = min(@clock + min(now - last_frame, 100.0) / 1000.0 * speed_up, @finish)
    last_frame = now
  }

  @is_playing = false
}
