// Puts a plan and the streets together, to find what drivers and pedestrians would meet.
import ./boundary { Boundary }
import ./city { City, Peak }
import ./entered
import ./phases { Axis, Fault }
import ./plan { Id }
import ./runs { Ending, Run }
import ./signal { Signal, shows }
import ./street { Direction, Street }
import ./window { Gate, GreenWindow }

part proofs/survey

// A wave is one direction of one street. Its gates are in the order in which a car meets them.
pub data Wave { direction: Direction, gates: List<Gate>, runs: List<(Run, Ending)> }

// `at` is a gate of a wave, and `from` is the first gate of the run that ends just before it.
pub data Break { at: Size, cause: Cause }
pub type Cause = no_green | drift(from: Size) | red_light(from: Size)

// `signals` has one for each stop. A boundary comes with the position of the stop after it.
pub data Survey {
  street: Street,
  signals: List<Signal>,
  waves: List<Wave>,
  boundaries: List<(Size, Boundary)>,
}

pub fn of_street(town: City, peak: Peak, road: Street) -> Survey {
  require road.stops.all(stop => town.junctions.has(stop.junction))
  claim result.street == road and result.signals.size == road.stops.size
  claim every at, stop in road.stops {
    is_signal_of(result.signals[at], town, peak, stop.junction, road.axis)
  }

  claim result.waves.size == 2
  claim result.waves[0].direction == :forward and result.waves[1].direction == :backward
  claim every wave in result.waves { is_wave_of(wave, town, peak, road) }
  claim marks_each_change(result.boundaries, result.signals)

  signals = road.stops.map(stop => signal_at(town, peak, stop.junction, road.axis))
  waves = Direction.all.map(direction => wave_along(road, signals, direction))
  Survey { street: road, boundaries: boundaries_among(signals), signals, waves }
}

// The signal has the junction's cycle and amber, and one street's green, counted from its start.
pub spec fn is_signal_of(light: Signal, town: City, peak: Peak, junction: Id, axis: Axis) -> Bool {
  timing = town.plan(peak)
  if not timing.has_junction(junction) or not town.junctions.has(junction) { return false }
  (begins, ends) = entered.green_phase(town, peak, junction, axis)
  light.cycle == plan.inherited_cycle(timing, junction)
    and light.start == plan.inherited_offsets(timing, junction).floor_mod(light.cycle) + begins
    and light.green == ends - begins
    and light.amber == town.junctions[junction].minimums.amber
}

// The gates are the street's own lights, in the order and at the times that a car meets them, once
// it has passed `first` others.
pub spec fn are_gates_along(
  gates: [Gate],
  town: City,
  peak: Peak,
  road: Street,
  direction: Direction,
  first: Int,
) -> Bool {
  0 <= first and first + gates.size <= road.stops.size and every at, gate in gates {
    junction = entered.junction_reached(road, direction, first + at)
    is_signal_of(gate.signal, town, peak, junction, road.axis)
      and gate.reach == entered.travel(road, direction, first + at)
  }
}

pub spec fn is_wave_of(wave: Wave, town: City, peak: Peak, road: Street) -> Bool {
  wave.gates.size == road.stops.size
    and are_gates_along(wave.gates, town, peak, road, wave.direction, 0)
    and runs.is_divided_into(wave.gates, wave.runs)
}

// Neighbors have a boundary exactly when their cycles differ, and it's between those two cycles.
pub spec fn marks_each_change(boundaries: [(Size, Boundary)], signals: [Signal]) -> Bool {
  (every at in 1..signals.size {
    boundaries.any(it => it.0 == at) == (signals[at - 1].cycle != signals[at].cycle)
  })
    and every (at, it) in boundaries {
      0 < at < signals.size and it.before == signals[at - 1].cycle and it.after == signals[at].cycle
    }
}

pub fn signal_at(town: City, peak: Peak, junction: Id, axis: Axis) -> Signal {
  require town.junctions.has(junction)
  claim never panics except ["deep recursion"]
  claim is_signal_of(result, town, peak, junction, axis)
  claim every second: Int {
    shows(result, second) == entered.light(town, peak, junction, axis, second)
  } by {
    shows_what_was_entered(result, town, peak, junction, axis, second)
  }

  timing = town.plan(peak)
  amber = town.junctions[junction].minimums.amber
  signal.facing(
    axis,
    timing.cycle_of(junction),
    timing.start_of(junction),
    timing.greens_of(junction),
    amber,
  )
}

// Returns the gates that a car comes to from its `first` up to its `next`. `signal_of` is given a
// stop's position, so a caller that has the signals already needn't work them out again.
pub fn gates_along(
  road: Street,
  direction: Direction,
  first: Size,
  next: Size,
  signal_of: fn(Size) -> Signal,
) -> List<Gate> {
  require first <= next <= road.stops.size

  List.filled_by(next - first, at => {
    position = road.position_after(first + at, direction)
    Gate { signal: signal_of(position), reach: road.reach(position, direction) }
  })
}

fn wave_along(road: Street, signals: [Signal], direction: Direction) -> Wave {
  require signals.size == road.stops.size
  claim result.direction == direction and result.gates.size == signals.size
  claim every passed, gate in result.gates {
    gate.signal == signals[if direction == :forward { passed } else { signals.size - 1 - passed }]
      and gate.reach == entered.travel(road, direction, passed)
  }

  claim runs.is_divided_into(result.gates, result.runs)

  gates = gates_along(road, direction, 0, signals.size, position => signals[position])
  Wave { direction, runs: runs.divide(gates), gates }
}

fn boundaries_among(signals: [Signal]) -> List<(Size, Boundary)> {
  claim marks_each_change(result, signals)

  var boundaries = List<(Size, Boundary)>()
  for at in 1..signals.size {
    if boundary.between(signals[at - 1].cycle, signals[at].cycle) is some(it) {
      boundaries.push((at, it))
    }
  }

  boundaries
}

// Returns the run that covers the whole street, if one does.
pub fn Wave.unbroken_run(self) -> Run? {
  claim (result is not none) == (@runs.size == 1)
  claim if result is some(run) and runs.is_divided_into(@gates, @runs) {
    run == @runs[0].0 and run.gates == @gates
  }

  [(run, _)] = @runs else return none
  run
}

// Returns the junctions at which the street is broken, in the order that a car meets them.
pub fn Wave.breaks(self) -> List<Break> {
  spec is_divided = runs.is_divided_into(@gates, @runs)
  claim if is_divided {
    every it in result { is_to_blame(@gates, it) }
  }

  // No break is left out, and none is given twice.
  claim if is_divided and @gates.size > 1 { result.is_empty() == (@runs.size == 1) }
  claim every index, (run, _) in @runs {
    if is_broken_before(@runs, index) {
      any it in result { it.at == run.first }
    }
  }

  claim if is_divided {
    every i in 1..result.size { result[i - 1].at < result[i].at }
  }

  var breaks = List<Break>()
  for index in 0..@runs.size {
    invariant every done in 0..index {
      if is_broken_before(@runs, done) {
        any it in breaks { it.at == @runs[done].0.first }
      }
    }

    invariant if is_divided {
      every it in breaks { index > 0 and it.at <= @runs[index - 1].0.first }
    }

    if @break_before(index) is some(it) { breaks.push(it) }
  }

  breaks
}

// Returns the break at a run's first gate, if there's one.
fn Wave.break_before(self, index: Size) -> Break? {
  require index < @runs.size
  claim (result is not none) == is_broken_before(@runs, index)
  claim if result is some(broken) { broken.at == @runs[index].0.first }
  claim if runs.is_divided_into(@gates, @runs) and result is some(broken) {
    is_to_blame(@gates, broken)
  }

  run = @runs[index].0
  if run.window.width == 0 {
    proof if run.gates.size == 1 { has_no_green(run) }
    return Break { at: run.first, cause: :no_green }
  }

  if index == 0 { return none }
  (before, ending) = @runs[index - 1]
  if ending == :drift { return Break { at: run.first, cause: :drift(before.first) } }
  if before.window.width == 0 { return none }
  prove window.passes(before.gates, before.window.from)
  Break { at: run.first, cause: :red_light(before.first) }
}

// Either the run has no cars, or the one before it was cut short, by drift or with cars in it.
spec fn is_broken_before(divided: [(Run, Ending)], index: Int) -> Bool {
  divided[index].0.window.width == 0
    or (index > 0 and (divided[index - 1].1 == :drift or divided[index - 1].0.window.width > 0))
}

// A junction is only said to stop a run if some of the run's cars do get that far.
spec fn is_to_blame(gates: [Gate], broken: Break) -> Bool {
  broken.at < gates.size and match broken.cause {
    :no_green => gates[broken.at].signal.green == 0
    :drift(from) => from < broken.at and not runs.is_steady(gates[from..broken.at + 1])
    :red_light(from) => from < broken.at
      and (any second: Int { window.passes(gates[from..broken.at], second) })
      and every second: Int { not window.passes(gates[from..broken.at + 1], second) }
  }
}

pub fn Wave.drifts_after(self, passed: Size) -> Bool {
  require passed + 1 < @gates.size
  claim result
    == not boundary.keep_in_step(@gates[passed].signal.cycle, @gates[passed + 1].signal.cycle)

  boundary.drifts_between(@gates[passed].signal.cycle, @gates[passed + 1].signal.cycle)
}

// Returns the faults of every junction whose phases don't fit, whether or not it's on a street.
pub fn faults_by_junction(town: City, peak: Peak) -> Map<Id, List<Fault>> {
  claim every id, junction in town.junctions {
    (result.get(id) is some([:cycle_too_short(_)]))
      == (town.plan(peak).cycle_of(id) < junction.minimums.shortest_cycle())
  }

  claim every id, junction in town.junctions {
    timing = town.plan(peak)
    faults = phases.faults_of(timing.cycle_of(id), timing.greens_of(id), junction.minimums)
    if faults.is_empty() { not result.has(id) } else { result.get(id) == faults }
  }

  claim every id: Id {
    every fault: Fault {
      (result.get(id) is some(faults) and faults.has(fault))
        == entered.has_fault(town, peak, id, fault)
    }
  } by {
    // Taking one junction at a time keeps this proof quick.
    if town.junctions.has(id) { finds_the_entered_faults(town, peak, id, fault) }
  }

  claim every id, faults in result { town.junctions.has(id) and not faults.is_empty() }

  timing = town.plan(peak)
  var faulty = Map<Id, List<Fault>>()
  for id, junction in town.junctions {
    faults = phases.faults_of(timing.cycle_of(id), timing.greens_of(id), junction.minimums)
    if not faults.is_empty() { faulty[id] = faults }
  }

  faulty
}

// A car that sets off in any window that the chart is given meets only green along that run, by the
// offsets, greens and travel times that were entered.
pub proof fn windows_never_cross_red(
  town: City,
  peak: Peak,
  road: Street,
  wave: Wave,
  run: Run,
  until: Size,
  shown: GreenWindow,
) {
  require is_wave_of(wave, town, peak, road)
  require any (it, _) in wave.runs { it == run }
  require run.windows(until) returns _ and run.windows(until).has(shown)

  spec next = run.first + run.gates.size
  claim every enters in shown.from..shown.from + shown.width {
    entered.gets_through(town, peak, road, wave.direction, enters, run.first, next)
  } by {
    gates_stand_for_junctions(run.gates, town, peak, road, wave.direction, run.first, enters)
  }
}

// Where a run is said to be stopped, no car gets through both it and the next light, whenever it
// sets off.
pub proof fn no_car_gets_past_a_stop(town: City, peak: Peak, road: Street, wave: Wave, run: Run) {
  require is_wave_of(wave, town, peak, road) and wave.runs.has((run, :red_light))

  spec next = run.first + run.gates.size
  claim next < road.stops.size
  claim every enters: Int {
    not entered.gets_through(town, peak, road, wave.direction, enters, run.first, next + 1)
  } by {
    spec gates = wave.gates[run.first..next + 1]
    gates_stand_for_junctions(gates, town, peak, road, wave.direction, run.first, enters)
  }
}

// A direction is never said to be broken if its cycles keep in step and some car gets through all
// of its lights.
pub proof fn a_working_direction_is_unbroken(
  town: City,
  peak: Peak,
  road: Street,
  wave: Wave,
  enters: Int,
) {
  require entered.is_in(town, road) and is_wave_of(wave, town, peak, road)
  require entered.keeps_in_step(town, peak, road, wave.direction, 0, road.stops.size)
  require entered.gets_through(town, peak, road, wave.direction, enters, 0, road.stops.size)
  claim wave.unbroken_run() is not none

  gates_stand_for_junctions(wave.gates, town, peak, road, wave.direction, 0, enters)
  gates_keep_step_as_junctions_do(wave.gates, town, peak, road, wave.direction, 0)
  prove runs.could_be_a_run(wave.gates[0..road.stops.size])

  // The first run could cover the street, so it does, and that leaves no room for a second.
  if wave.runs.size > 1 { prove wave.runs[1].0.first == wave.gates.size }
}

// Whatever was entered, cars from two streets are never let into a junction at once.
pub proof fn streets_take_turns(town: City, peak: Peak, junction: Id, second: Int) {
  require town.junctions.has(junction)
  claim shows(signal_at(town, peak, junction, :east_west), second) == :red
    or shows(signal_at(town, peak, junction, :north_south), second) == :red

  shows_both_as_entered(town, peak, junction, second)
}

// At a junction with no fault, every cycle ends with both streets held at red for the minimum walk.
pub proof fn no_fault_means_time_to_walk(town: City, peak: Peak, junction: Id, second: Int) {
  require town.junctions.has(junction) and not faults_by_junction(town, peak).has(junction)

  spec cycle = plan.inherited_cycle(town.plan(peak), junction)
  spec elapsed = (second - plan.inherited_offsets(town.plan(peak), junction)).floor_mod(cycle)

  require elapsed >= cycle - town.junctions[junction].minimums.walk

  claim every axis: Axis { shows(signal_at(town, peak, junction, axis), second) == :red }

  shows_both_as_entered(town, peak, junction, second)
}

// At a junction with no fault, each street gets at least its minimum green.
pub proof fn no_fault_means_enough_green(town: City, peak: Peak, junction: Id) {
  require town.junctions.has(junction) and not faults_by_junction(town, peak).has(junction)

  spec least = town.junctions[junction].minimums
  claim signal_at(town, peak, junction, :east_west).green >= least.east_west
  claim signal_at(town, peak, junction, :north_south).green >= least.north_south
}
