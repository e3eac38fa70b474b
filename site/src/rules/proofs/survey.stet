part of survey

// The code wraps a junction's start and then adds the phase, which comes to the same lights.
proof fn follows_its_phase(light: Signal, town: City, peak: Peak, junction: Id, axis: Axis) {
  require town.plan(peak).has_junction(junction) and town.junctions.has(junction)

  spec green = entered.green_phase(town, peak, junction, axis)
  spec (begins, ends) = (green.0, green.1)
  spec offsets = plan.inherited_offsets(town.plan(peak), junction)

  require light.cycle == plan.inherited_cycle(town.plan(peak), junction)
  require light.start == offsets.floor_mod(light.cycle) + begins and light.green == ends - begins
  require light.amber == town.junctions[junction].minimums.amber

  claim is_signal_of(light, town, peak, junction, axis)

  prove 0 <= begins and ends + light.amber <= light.cycle
  prove every second: Int {
    shows(light, second) == entered.light(town, peak, junction, axis, second)
  } by {
    elapsed_since_green(second, offsets, begins, light.cycle)
  }
}

proof fn elapsed_since_green(second: Int, offsets: Int, begins: Int, cycle: Int) {
  require 0 <= begins <= cycle and cycle > 0

  spec elapsed = (second - offsets).floor_mod(cycle)
  claim (second - (offsets.floor_mod(cycle) + begins)).floor_mod(cycle)
    == if elapsed >= begins { elapsed - begins } else { elapsed - begins + cycle }
}
