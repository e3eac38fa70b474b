part of survey

// The code wraps a junction's start and then adds the phase, which comes to the same lights.
pub proof fn shows_what_was_entered(
  light: Signal,
  town: City,
  peak: Peak,
  junction: Id,
  axis: Axis,
  second: Int,
) {
  require is_signal_of(light, town, peak, junction, axis)
  claim shows(light, second) == entered.light(town, peak, junction, axis, second)

  spec (begins, ends) = entered.green_phase(town, peak, junction, axis)

  // A green and its amber lie within one cycle, so neither wraps round.
  prove 0 <= begins and ends + light.amber <= light.cycle
  elapsed_since_green(
    second,
    plan.inherited_offsets(town.plan(peak), junction),
    begins,
    light.cycle,
  )
}

proof fn elapsed_since_green(second: Int, offsets: Int, begins: Int, cycle: Int) {
  require 0 <= begins <= cycle and cycle > 0

  spec elapsed = (second - offsets).floor_mod(cycle)
  claim (second - (offsets.floor_mod(cycle) + begins)).floor_mod(cycle)
    == if elapsed >= begins { elapsed - begins } else { elapsed - begins + cycle }
}

// Passing some of a wave's gates is the same as getting through those junctions.
proof fn gates_stand_for_junctions(
  wave: Wave,
  town: City,
  peak: Peak,
  road: Street,
  enters: Int,
  first: Int,
  next: Int,
) {
  require is_wave_of(wave, town, peak, road) and 0 <= first <= next <= wave.gates.size
  claim window.passes(wave.gates[first..next], enters)
    == entered.gets_through(town, peak, road, wave.direction, enters, first, next)

  spec row = wave.gates[first..next]
  prove every at, gate in row {
    signal.is_green(gate.signal, enters + gate.reach)
      == (entered.light_reached(town, peak, road, wave.direction, enters, first + at) == :green)
  } by {
    spec junction = entered.junction_reached(road, wave.direction, first + at)
    shows_what_was_entered(gate.signal, town, peak, junction, road.axis, enters + gate.reach)
  }
}

proof fn shows_both_as_entered(town: City, peak: Peak, junction: Id, second: Int) {
  require town.junctions.has(junction)
  claim every axis: Axis {
    shows(signal_at(town, peak, junction, axis), second)
      == entered.light(town, peak, junction, axis, second)
  } by {
    shows_what_was_entered(
      signal_at(town, peak, junction, axis),
      town,
      peak,
      junction,
      axis,
      second,
    )
  }
}

proof fn finds_the_entered_faults(town: City, peak: Peak, junction: Id, fault: Fault) {
  require town.junctions.has(junction)

  spec (cycle, greens) = (town.plan(peak).cycle_of(junction), town.plan(peak).greens_of(junction))
  claim phases.faults_of(cycle, greens, town.junctions[junction].minimums).has(fault)
    == entered.has_fault(town, peak, junction, fault)
}

// Any green at all would let through the car that gets there as it begins.
proof fn has_no_green(run: Run) {
  require run.gates.size == 1 and run.window.width == 0
  claim run.gates[0].signal.green == 0

  spec gate = run.gates[0]
  spec enters = (gate.signal.start - gate.reach).floor_mod(gate.signal.cycle)
  prove (enters + gate.reach - gate.signal.start).floor_mod(gate.signal.cycle) == 0
  prove not window.meets_only_green(run.gates, enters, 1)
}
