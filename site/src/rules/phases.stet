// How one junction spends its cycle. The order never changes: green for east–west traffic, amber,
// green for north–south traffic, amber, and then red all round while people walk.
import json { Json }

pub const min_cycle = 20
pub const max_cycle = 240
pub const max_amber = 9  // Two of these still fit in the shortest cycle.

pub type Cycle = Int where min_cycle <= it <= max_cycle
pub type Green = Int where 1 <= it <= max_cycle
pub type Walk = Int where 0 <= it <= max_cycle
pub type Amber = Int where 0 <= it <= max_amber

pub table Axis | label: Str {
  east_west    | "east–west"
  north_south  | "north–south"
}

pub Axis is Json

// These are the green times that the engineer enters for one junction in one plan.
pub data Greens is Json { east_west: Green, north_south: Green }

// These are the shortest phases that a junction may run, in any plan.
pub data Minimums is Json { east_west: Green, north_south: Green, walk: Walk, amber: Amber }

// These are the seconds that each phase really gets.
pub data Split { east_west: Size, north_south: Size, walk: Size, amber: Amber }

// A fault is one way in which a junction's phases don't fit. Dismissing its finding takes away the
// junction's red flag, and leaves the fault. So a junction with no flag may still have one.
pub type Fault =
  | cycle_too_short(needed: Int)
  | greens_overrun(excess: Int)
  | walk_too_short(given: Int, needed: Int)
  | green_too_short(axis: Axis, given: Int, needed: Int)

pub Fault is Json

pub fn Minimums.shortest_cycle(self) -> Int { @east_west + @north_south + @walk + 2 * @amber }

// Pedestrians get what the greens leave. Greens that overrun the cycle are cut, the later one
// first.
pub fn split(cycle: Cycle, greens: Greens, amber: Amber) -> Split {
  claim result.amber == amber
  claim result.east_west + amber + result.north_south + amber + result.walk == cycle
  claim result.east_west <= greens.east_west and result.north_south <= greens.north_south
  claim if greens.east_west + greens.north_south + 2 * amber <= cycle {
    result.east_west == greens.east_west and result.north_south == greens.north_south
  }

  room = cycle - 2 * amber
  east_west = min(greens.east_west, room)
  north_south = min(greens.north_south, room - east_west)
  Split { east_west, north_south, walk: room - east_west - north_south, amber }
}

// Returns all that's wrong with a junction's phases. Nothing else is said of a cycle that's too
// short.
pub fn faults_of(cycle: Cycle, greens: Greens, least: Minimums) -> List<Fault> {
  spec needed = least.east_west + least.amber + least.north_south + least.amber + least.walk
  claim result.any(it => it is :cycle_too_short(_)) == (cycle < needed)
  claim if cycle < needed {
    result is [:cycle_too_short(reported)] and reported == needed
  }

  // Nobody is left in the road, or short of green, at a junction that has no fault.
  claim result.is_empty()
    == (cycle - greens.east_west - greens.north_south - 2 * least.amber >= least.walk
      and greens.east_west >= least.east_west
      and greens.north_south >= least.north_south)

  if cycle < least.shortest_cycle() { return [:cycle_too_short(least.shortest_cycle())] }

  var faults = List<Fault>()
  walk = cycle - greens.east_west - greens.north_south - 2 * least.amber
  if walk < 0 {
    faults.push(:greens_overrun(-walk))
  } else if walk < least.walk {
    faults.push(:walk_too_short(walk, least.walk))
  }

  given = split(cycle, greens, least.amber)
  if given.east_west < least.east_west {
    faults.push(:green_too_short(:east_west, given.east_west, least.east_west))
  }

  if given.north_south < least.north_south {
    faults.push(:green_too_short(:north_south, given.north_south, least.north_south))
  }

  faults
}

// Gives every phase its minimum, and shares the spare seconds in the ratio of the present greens.
pub fn fit_greens(cycle: Cycle, greens: Greens, least: Minimums) -> Greens? {
  claim (result is none) == (cycle < least.shortest_cycle())
  claim if result is some(fitted) { faults_of(cycle, fitted, least).is_empty() }

  spare = cycle - least.shortest_cycle()
  if spare < 0 { return none }

  share = spare * greens.east_west / (greens.east_west + greens.north_south)
  Greens { east_west: least.east_west + share, north_south: least.north_south + spare - share }
}
