// Puts a plan and the streets together, to find what drivers and pedestrians would meet.
import ./boundary { Boundary }
import ./city { City, Peak }
import ./entered
import ./phases { Axis, Shortfall }
import ./plan { Id }
import ./runs { Ending, Run }
import ./signal { Signal, shows }
import ./street { Direction, Street }
import ./window { Gate }

part proofs/survey

// A wave is one direction of one street. Its gates are in the order in which a car meets them.
pub data Wave { direction: Direction, gates: List<Gate>, runs: List<(Run, Ending)> }

// `signals` has one for each stop. A boundary comes with the position of the stop after it.
pub data Survey {
  street: Street,
  signals: List<Signal>,
  waves: List<Wave>,
  boundaries: List<(Size, Boundary)>,
}

pub fn of_street(town: City, peak: Peak, road: Street) -> Survey {
  signals = road.stops.map(stop => signal_at(town, peak, stop.junction, road.axis))
  waves = Direction.all.map(direction => wave_along(road, signals, direction))
  Survey { street: road, boundaries: boundaries_among(signals), signals, waves }
}

// The signal shows what the entered numbers say that it should, at every second.
pub spec fn is_signal_of(light: Signal, town: City, peak: Peak, junction: Id, axis: Axis) -> Bool {
  light.cycle == plan.inherited_cycle(town.plan(peak), junction) and every second: Int {
    shows(light, second) == entered.light(town, peak, junction, axis, second)
  }
}

pub fn signal_at(town: City, peak: Peak, junction: Id, axis: Axis) -> Signal {
  require town.junctions.has(junction)

  spec green = entered.green_phase(town, peak, junction, axis)
  claim never panics except ["deep recursion"]
  claim result.cycle == town.plan(peak).cycle_of(junction)
  claim result.start == town.plan(peak).start_of(junction) + green.0
  claim if axis == :east_west { result.start == town.plan(peak).start_of(junction) }
  claim result.green == green.1 - green.0
  claim result.amber == town.junctions[junction].minimums.amber
  claim is_signal_of(result, town, peak, junction, axis) by {
    follows_its_phase(result, town, peak, junction, axis)
  }

  timing = town.plan(peak)
  amber = town.junctions[junction].minimums.amber
  signal.facing(
    axis,
    timing.cycle_of(junction),
    timing.start_of(junction),
    timing.greens_of(junction),
    amber,
  )
}

fn wave_along(road: Street, signals: [Signal], direction: Direction) -> Wave {
  gates = List.filled_by(signals.size, passed => {
    position = road.position_after(passed, direction)
    Gate { signal: signals[position], reach: road.reach(position, direction) }
  })

  Wave { direction, runs: runs.divide(gates), gates }
}

fn boundaries_among(signals: [Signal]) -> List<(Size, Boundary)> {
  claim every at in 1..signals.size {
    result.any(found => found.0 == at) == (signals[at - 1].cycle != signals[at].cycle)
  }

  var found = List<(Size, Boundary)>()
  for at in 1..signals.size {
    if boundary.between(signals[at - 1].cycle, signals[at].cycle) is some(it) {
      found.push((at, it))
    }
  }

  found
}

// Returns the run that covers the whole street, if one does.
pub fn Wave.unbroken_run(self) -> Run? {
  [(run, _)] = @runs else return none
  run
}

pub fn Wave.drifts_after(self, passed: Size) -> Bool {
  boundary.drifts_between(@gates[passed].signal.cycle, @gates[passed + 1].signal.cycle)
}

// Returns every junction whose phases don't fit, whether or not it's on a street.
pub fn shortfalls(town: City, peak: Peak) -> Map<Id, Shortfall> {
  claim every id, junction in town.junctions {
    (result.get(id) is some(:cycle_too_short(_)))
      == (town.plan(peak).cycle_of(id) < junction.minimums.shortest_cycle())
  }

  claim every id, junction in town.junctions {
    timing = town.plan(peak)
    result.get(id) == phases.shortfall(timing.cycle_of(id), timing.greens_of(id), junction.minimums)
  }

  claim every id, _ in result { town.junctions.has(id) }

  timing = town.plan(peak)
  var found = Map<Id, Shortfall>()
  for id, junction in town.junctions {
    problem = phases.shortfall(timing.cycle_of(id), timing.greens_of(id), junction.minimums)
    if problem is some(it) { found[id] = it }
  }

  found
}

// Whatever was entered, cars from two streets are never let into a junction at once.
pub proof fn streets_take_turns(town: City, peak: Peak, junction: Id, second: Int) {
  require town.junctions.has(junction)
  claim shows(signal_at(town, peak, junction, :east_west), second) == :red
    or shows(signal_at(town, peak, junction, :north_south), second) == :red
}

// At a junction with no flag, every cycle ends with both streets held at red for the minimum walk.
pub proof fn no_flag_means_time_to_walk(town: City, peak: Peak, junction: Id, second: Int) {
  require town.junctions.has(junction) and not shortfalls(town, peak).has(junction)

  spec cycle = plan.inherited_cycle(town.plan(peak), junction)
  spec elapsed = (second - plan.inherited_offsets(town.plan(peak), junction)).floor_mod(cycle)

  require elapsed >= cycle - town.junctions[junction].minimums.walk

  claim every axis: Axis { shows(signal_at(town, peak, junction, axis), second) == :red }

  prove every axis: Axis { entered.light(town, peak, junction, axis, second) == :red }
}

// At a junction with no flag, each street gets at least its minimum green.
pub proof fn no_flag_means_enough_green(town: City, peak: Peak, junction: Id) {
  require town.junctions.has(junction) and not shortfalls(town, peak).has(junction)

  spec least = town.junctions[junction].minimums
  claim signal_at(town, peak, junction, :east_west).green >= least.east_west
  claim signal_at(town, peak, junction, :north_south).green >= least.north_south
}
