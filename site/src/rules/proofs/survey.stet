part of survey

// The code wraps a junction's start and then adds the phase, which comes to the same lights.
pub proof fn shows_what_was_entered(
  light: Signal,
  town: City,
  peak: Peak,
  junction: Id,
  axis: Axis,
  second: Int,
) {
  require is_signal_of(light, town, peak, junction, axis)
  claim shows(light, second) == entered.light(town, peak, junction, axis, second)

  spec (begins, ends) = entered.green_phase(town, peak, junction, axis)

  // A green and its amber lie within one cycle, so neither wraps round.
  prove 0 <= begins and ends + light.amber <= light.cycle
  elapsed_since_green(
    second,
    plan.inherited_offsets(town.plan(peak), junction),
    begins,
    light.cycle,
  )
}

proof fn elapsed_since_green(second: Int, offsets: Int, begins: Int, cycle: Int) {
  require 0 <= begins <= cycle and cycle > 0

  spec elapsed = (second - offsets).floor_mod(cycle)
  claim (second - (offsets.floor_mod(cycle) + begins)).floor_mod(cycle)
    == if elapsed >= begins { elapsed - begins } else { elapsed - begins + cycle }
}

// Passing the gates is the same as getting through their junctions.
pub proof fn gates_stand_for_junctions(
  gates: [Gate],
  town: City,
  peak: Peak,
  road: Street,
  direction: Direction,
  first: Int,
  enters: Int,
) {
  require are_gates_along(gates, town, peak, road, direction, first)
  claim window.passes(gates, enters)
    == entered.gets_through(town, peak, road, direction, enters, first, first + gates.size)

  prove every at, gate in gates {
    signal.is_green(gate.signal, enters + gate.reach)
      == (entered.light_reached(town, peak, road, direction, enters, first + at) == :green)
  } by {
    spec junction = entered.junction_reached(road, direction, first + at)
    shows_what_was_entered(gate.signal, town, peak, junction, road.axis, enters + gate.reach)
  }
}

pub proof fn gates_keep_step_as_junctions_do(
  gates: [Gate],
  town: City,
  peak: Peak,
  road: Street,
  direction: Direction,
  first: Int,
) {
  require entered.is_in(town, road) and are_gates_along(gates, town, peak, road, direction, first)

  spec next = first + gates.size
  claim runs.is_steady(gates) == entered.keeps_in_step(town, peak, road, direction, first, next)

  prove every passed in first..next {
    gates[passed - first].signal.cycle == entered.cycle_reached(town, peak, road, direction, passed)
  }
}

proof fn shows_both_as_entered(town: City, peak: Peak, junction: Id, second: Int) {
  require town.junctions.has(junction)
  claim every axis: Axis {
    shows(signal_at(town, peak, junction, axis), second)
      == entered.light(town, peak, junction, axis, second)
  } by {
    shows_what_was_entered(
      signal_at(town, peak, junction, axis),
      town,
      peak,
      junction,
      axis,
      second,
    )
  }
}

proof fn finds_the_entered_faults(town: City, peak: Peak, junction: Id, fault: Fault) {
  require town.junctions.has(junction)

  spec (cycle, greens) = (town.plan(peak).cycle_of(junction), town.plan(peak).greens_of(junction))
  claim phases.faults_of(cycle, greens, town.junctions[junction].minimums).has(fault)
    == entered.has_fault(town, peak, junction, fault)
}

// Any green at all would let through the car that gets there as it begins.
proof fn has_no_green(run: Run) {
  require run.gates.size == 1 and run.window.width == 0
  claim run.gates[0].signal.green == 0

  spec gate = run.gates[0]
  spec enters = (gate.signal.start - gate.reach).floor_mod(gate.signal.cycle)
  prove (enters + gate.reach - gate.signal.start).floor_mod(gate.signal.cycle) == 0
  prove not window.meets_only_green(run.gates, enters, 1)
}
