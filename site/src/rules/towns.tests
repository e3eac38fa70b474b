// Cities for tests to start from.
import ./city { City, Junction, Peak, usual_minimums }
import ./phases { Axis, Cycle, Greens, Minimums }
import ./plan { Offset }
import ./sample
import ./street { Course, Direction, Link, Need, Protected }

// This is one junction, and the road that leads to it. With no cycle or greens, it has the usual.
pub data Pier {
  cycle: Cycle? = none,
  offset: Offset = 0,
  greens: Greens? = none,
  minimums: Minimums = usual_minimums,
  link: Link = Link {},
}

// Lays out a city of one street, whose junctions are named "Pier 0", "Pier 1" and so on. The other
// plan keeps its defaults, so code that reads the wrong one is noticed.
pub fn quay(piers: [Pier], peak: Peak = :morning, axis: Axis = :east_west) -> City {
  var town = City()
  index = town.add_street("Quay", axis)
  for at, pier in piers {
    id = town.add_junction(Junction { name: "Pier {at}", minimums: pier.minimums })
    town.join(index, at, id)
    town.set_link(index, at, pier.link)
    town.change_plan(peak, it => {
      it.set_cycle(id, pier.cycle)
      it.set_offset(id, pier.offset)
      if pier.greens is some(greens) { it.set_greens(id, greens) }
    })
  }

  town
}

// Protects the run between two of the sample's junctions, on whichever street joins them.
pub fn protect(edit town: City, peak: Peak, from: Str, to: Str, need: Need) {
  (first, last) = (sample.id_of(town, from), sample.id_of(town, to))
  index = town.streets.find_where(it => it.has(first) and it.has(last)) else panic("no street")
  expect Direction.all.any(direction => {
    town.protect(index, Protected { course: Course { peak, direction, first, last }, need })
  })
}
