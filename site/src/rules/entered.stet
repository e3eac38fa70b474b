// What the numbers that the engineer entered mean for a driver. The claims in survey.stet hold the
// page's arithmetic to these definitions, so they call none of it.
import ./city { City, Peak }
import ./phases { Axis }
import ./plan { Id, inherited_cycle, inherited_offsets }
import ./signal { Light }

// Returns the seconds of a cycle at which one street's green begins and ends. A green is cut where
// it would leave no room for the ambers.
pub spec fn green_phase(town: City, peak: Peak, junction: Id, axis: Axis) -> (Int, Int) {
  :junction(greens) = town.plan(peak).nodes[junction].role else return (0, 0)
  cycle = inherited_cycle(town.plan(peak), junction)
  amber = town.junctions[junction].minimums.amber
  first_ends = min(greens.east_west, cycle - 2 * amber)
  match axis {
    :east_west => (0, first_ends)
    :north_south => (first_ends + amber, min(first_ends + amber + greens.north_south, cycle - amber))
  }
}

// Returns what one street is shown at a junction, in a second of the plan's clock.
pub spec fn light(town: City, peak: Peak, junction: Id, axis: Axis, second: Int) -> Light {
  timing = town.plan(peak)
  elapsed =
    (second - inherited_offsets(timing, junction)).floor_mod(inherited_cycle(timing, junction))
  (begins, ends) = green_phase(town, peak, junction, axis)
  if begins <= elapsed < ends { return :green }
  if ends <= elapsed < ends + town.junctions[junction].minimums.amber { :amber } else { :red }
}
