// What the numbers that the engineer entered mean for a driver. Claims hold the page's arithmetic
// to these definitions, so they call none of it.
import ./city { City, Peak }
import ./phases { Axis, Fault }
import ./plan { Id, inherited_cycle, inherited_offsets }
import ./signal { Light }
import ./street { Direction, Street }

// Returns the seconds of a cycle at which one street's green begins and ends. A green is cut where
// it would leave no room for the ambers.
pub spec fn green_phase(town: City, peak: Peak, junction: Id, axis: Axis) -> (Int, Int) {
  :junction(greens) = town.plan(peak).nodes[junction].role else return (0, 0)
  cycle = inherited_cycle(town.plan(peak), junction)
  amber = town.junctions[junction].minimums.amber
  first_ends = min(greens.east_west, cycle - 2 * amber)
  match axis {
    :east_west => (0, first_ends)
    :north_south =>
      (first_ends + amber, min(first_ends + amber + greens.north_south, cycle - amber))
  }
}

// Says that a junction's phases have this fault, with these seconds. A cycle that's too short is
// its junction's only fault.
pub spec fn has_fault(town: City, peak: Peak, junction: Id, fault: Fault) -> Bool {
  if not town.junctions.has(junction) { return false }
  :junction(greens) = town.plan(peak).nodes[junction].role else return false
  least = town.junctions[junction].minimums
  room = inherited_cycle(town.plan(peak), junction) - 2 * least.amber
  wanted = least.east_west + least.north_south + least.walk
  left = room - greens.east_west - greens.north_south
  match fault {
    :cycle_too_short(needed) => room < wanted and needed == wanted + 2 * least.amber
    _ if room < wanted => false
    :greens_overrun(excess) => left < 0 and excess == -left
    :walk_too_short(given, needed) => 0 <= given < needed and given == left and needed == least.walk
    :green_too_short(axis, given, needed) => {
      (begins, ends) = green_phase(town, peak, junction, axis)
      minimum = if axis == :east_west { least.east_west } else { least.north_south }
      given < needed and given == ends - begins and needed == minimum
    }
  }
}

// Returns what one street is shown at a junction, in a second of the plan's clock.
pub spec fn light(town: City, peak: Peak, junction: Id, axis: Axis, second: Int) -> Light {
  timing = town.plan(peak)
  elapsed =
    (second - inherited_offsets(timing, junction)).floor_mod(inherited_cycle(timing, junction))
  (begins, ends) = green_phase(town, peak, junction, axis)
  if begins <= elapsed < ends { return :green }
  if ends <= elapsed < ends + town.junctions[junction].minimums.amber { :amber } else { :red }
}

// Returns the junction that a car comes to after it has passed `passed` others.
pub spec fn junction_reached(road: Street, direction: Direction, passed: Int) -> Id {
  require 0 <= passed < road.stops.size

  road.stops[if direction == :forward { passed } else { road.stops.size - 1 - passed }].junction
}

// Returns the seconds that the car takes to get there, one road at a time. Going backward, the road
// that it has just driven belongs to the stop that it has left.
pub spec fn travel(road: Street, direction: Direction, passed: Int) -> Int {
  require 0 <= passed < road.stops.size
  decreases passed

  if passed == 0 { return 0 }
  travel(road, direction, passed - 1) + match direction {
    :forward => road.stops[passed].link.forward
    :backward => road.stops[road.stops.size - passed].link.backward
  }
}

// Returns the light that a car finds there, if it enters the street at `enters` and isn't held up.
pub spec fn light_reached(
  town: City,
  peak: Peak,
  road: Street,
  direction: Direction,
  enters: Int,
  passed: Int,
) -> Light {
  require 0 <= passed < road.stops.size

  arrives = enters + travel(road, direction, passed)
  light(town, peak, junction_reached(road, direction, passed), road.axis, arrives)
}

// Says that such a car finds green at each junction from the `first` that it meets, up to `next`.
pub spec fn gets_through(
  town: City,
  peak: Peak,
  road: Street,
  direction: Direction,
  enters: Int,
  first: Int,
  next: Int,
) -> Bool {
  require 0 <= first and next <= road.stops.size

  every passed in first..next {
    light_reached(town, peak, road, direction, enters, passed) == :green
  }
}

pub spec fn is_in(town: City, road: Street) -> Bool {
  every stop in road.stops { town.junctions.has(stop.junction) }
}

pub spec fn cycle_reached(
  town: City,
  peak: Peak,
  road: Street,
  direction: Direction,
  passed: Int,
) -> Int {
  require is_in(town, road) and 0 <= passed < road.stops.size
  claim result > 0

  inherited_cycle(town.plan(peak), junction_reached(road, direction, passed))
}

// Says that from the `first` junction that a car meets, up to `next`, no neighbors drift, and all
// the cycles go into one of them.
pub spec fn keeps_in_step(
  town: City,
  peak: Peak,
  road: Street,
  direction: Direction,
  first: Int,
  next: Int,
) -> Bool {
  require is_in(town, road) and 0 <= first and next <= road.stops.size

  (every passed in first + 1..next {
    before = cycle_reached(town, peak, road, direction, passed - 1)
    after = cycle_reached(town, peak, road, direction, passed)
    before % after == 0 or after % before == 0
  })
    and any longest in first..next {
      every passed in first..next {
        cycle_reached(town, peak, road, direction, longest)
            % cycle_reached(town, peak, road, direction, passed)
          == 0
      }
    }
}
