// A city is the whole document: the junctions and streets on the ground, and a plan for each peak.
import json { Json }
import ./findings { Finding }
import ./phases { Axis, Greens, Minimums }
import ./plan { Id, Name, Node, Plan }
import ./street { Course, Link, Protected, Street }

pub table Peak | label: Str {
  morning      | "Morning"
  evening      | "Evening"
}

pub Peak is Json

pub data Junction is Json { name: Name, minimums: Minimums }

pub const usual_minimums = Minimums { east_west: 15, north_south: 10, walk: 14, amber: 3 }

pub type City {
  pub readonly junctions: Map<Id, Junction>,
  pub readonly streets: List<Street>,
  morning: Plan,
  evening: Plan,
  // These are kept apart from the plans, so that copying a plan doesn't copy them.
  dismissed: Set<(Peak, Finding)> = Set(),
}
  // However they're regrouped, both plans time every junction, and no street leads to a lost one.
  claim times_exactly(@morning, @junctions) and times_exactly(@evening, @junctions)
  claim every road in @streets {
    every stop in road.stops { @junctions.has(stop.junction) }
  }
  // A junction has one green for each axis, so it's on at most one street of each, and only once.
  claim every road in @streets { road.has_no_repeats() }
  // allow(slow-guard): this is a small part of reading even a grid of 900 junctions.
  claim every later in 0..@streets.size {
    every earlier in 0..later { can_coexist(@streets[earlier], @streets[later]) }
  }
  // Every protected run has two or more junctions, in order on its street, and is there only once.
  claim every road in @streets { road.has_sound_runs() }
  claim every (_, finding) in @dismissed { finding.can_be_dismissed() }

pub City is Json

fn times_exactly(timing: Plan, junctions: Map<Id, Junction>) -> Bool {
  junctions.all((id, _) => timing.has_junction(id))
    and timing.nodes.all((id, _) => not timing.has_junction(id) or junctions.has(id))
}

fn can_coexist(one: Street, other: Street) -> Bool {
  one.axis != other.axis
    or one.stops.all(stop => other.stops.all(it => it.junction != stop.junction))
}

pub fn Peak.other(self) -> Peak {
  claim result != self

  if self == :morning { :evening } else { :morning }
}

pub fn City.new() -> City {
  City { junctions: Map(), streets: [], morning: Plan(80), evening: Plan(80) }
}

pub fn City.plan(self, peak: Peak) -> read Plan {
  claim identical(result, match peak {
    :morning => @morning
    :evening => @evening
  })

  if peak == :morning { @morning } else { @evening }
}

pub fn City.change_plan(edit self, peak: Peak, change: fn(edit Plan)) {
  claim identical(@plan(peak.other()), (old self).plan(peak.other()))
  claim identical(@junctions, old @junctions) and identical(@streets, old @streets)

  var timing: Plan = copy @plan(peak)
  change(edit timing)
  if not times_exactly(timing, @junctions) { panic("only the city adds or removes a junction") }
  if peak == :morning { @morning = timing } else { @evening = timing }
}

pub fn City.name_of(self, peak: Peak, id: Id) -> Text {
  match @plan(peak).nodes[id].role {
    :district(name) | :corridor(name) => name
    :junction(_) => @junctions[id].name
  }
}

pub fn City.unused_id(self) -> Id {
  claim not @morning.nodes.has(result) and not @evening.nodes.has(result)

  highest = max(@morning.nodes.keys().max() else 0, @evening.nodes.keys().max() else 0)

  // A file can hold any id, even the largest, and then the first gap has to do.
  var id = highest.checked_add(1) else 1
  while @morning.nodes.has(id) or @evening.nodes.has(id) { id += 1 }
  id
}

// Adds a junction to both plans, in whichever group `neighbor` is in there.
pub fn City.add_junction(edit self, take junction: Junction, neighbor: Id? = none) -> Id {
  claim @junctions.has(result)

  id = @unused_id()
  add_beside(edit @morning, id, neighbor, junction.minimums)
  add_beside(edit @evening, id, neighbor, junction.minimums)
  @junctions[id] = junction
  id
}

fn add_beside(edit timing: Plan, id: Id, neighbor: Id?, minimums: Minimums) {
  require not timing.nodes.has(id)
  claim timing.has_junction(id)
  claim every other: Id {
    other == id or timing.nodes.get(other) == (old timing).nodes.get(other)
  }

  parent = if neighbor is some(other) { timing.nodes.get(other)?.parent } else { none }
  least = Greens { east_west: minimums.east_west, north_south: minimums.north_south }
  greens = phases.fit_greens(timing.cycle_within(parent), least, minimums) else least
  timing.add(id, Node { role: :junction(greens), parent })
}

pub fn City.set_junction(edit self, id: Id, take junction: Junction) {
  if @junctions.has(id) { @junctions[id] = junction }
}

pub fn City.remove_junction(edit self, id: Id) {
  claim not @junctions.has(id)
  claim every other: Id {
    other == id or @junctions.get(other) == (old @junctions).get(other)
  }

  // No other junction is taken off a street, and a street that it wasn't on is left alone.
  claim @streets.size == old @streets.size
  claim every index, was in old @streets {
    (every stop in was.stops { stop.junction == id or @streets[index].has(stop.junction) })
      and (was.has(id) or @streets[index] == was)
  }

  if not @junctions.has(id) { return }
  for edit road in @streets { road.remove(id) }
  @morning.remove(id)
  @evening.remove(id)
  @junctions.retain((other, _) => other != id)
}

// Returns the new street's index.
pub fn City.add_street(edit self, name: Name, axis: Axis) -> Size {
  @streets.push(Street { name, axis })
  @streets.size - 1
}

pub fn City.rename_street(edit self, index: Size, name: Name) { @streets[index].name = name }

// The junctions that are on no other street go too.
pub fn City.remove_street(edit self, index: Size) {
  // The other streets are left as they were, and so keep the junctions where they crossed it.
  claim @streets.size == old @streets.size - 1
  claim every at, road in @streets {
    road == (old @streets)[if at < index { at } else { at + 1 }]
  }

  removed = @streets.remove(index)
  for stop in removed.stops {
    if not @streets.any(road => road.has(stop.junction)) { @remove_junction(stop.junction) }
  }
}

// A junction has one green for each axis, so it can be on one street of each.
pub fn City.can_join(self, axis: Axis, junction: Id) -> Bool {
  @junctions.has(junction) and not @streets.any(road => road.axis == axis and road.has(junction))
}

pub fn City.join(edit self, index: Size, position: Size, junction: Id) {
  // It's only refused if it would break the rule.
  spec was = (old @streets)[index]
  spec is_free = (old @junctions).has(junction) and every road in old @streets {
    road.axis != was.axis or every stop in road.stops { stop.junction != junction }
  }

  claim if is_free { @streets[index].stops[position].junction == junction }
  claim if not is_free { identical(self, old self) }

  if @can_join(@streets[index].axis, junction) { @streets[index].insert(position, junction) }
}

pub fn City.leave(edit self, index: Size, junction: Id) { @streets[index].remove(junction) }

// Sets the road that leads to the stop at `position` from the one before it.
pub fn City.set_link(edit self, index: Size, position: Size, link: Link) {
  @streets[index].stops[position].link = link
}

// Returns false if the run's ends aren't in order on that street.
pub fn City.protect(edit self, index: Size, run: Protected) -> ignorable Bool {
  claim result == (old @streets)[index].carries(run.course)
  claim if result { @streets[index].protected.has(run) } else { identical(self, old self) }
  claim every other in (old @streets)[index].protected {
    other.course == run.course or @streets[index].protected.has(other)
  }

  if not @streets[index].carries(run.course) { return false }
  @streets[index].protect(run)
  true
}

pub fn City.unprotect(edit self, index: Size, course: Course) {
  @streets[index].protected.retain(run => run.course != course)
}

pub fn City.is_dismissed(self, peak: Peak, finding: Finding) -> Bool {
  @dismissed.has((peak, finding))
}

pub fn City.has_dismissals(self, peak: Peak) -> Bool { @dismissed.any(it => it.0 == peak) }

pub spec fn differs_only_in_dismissals(after: City, before: City) -> Bool {
  identical(after.junctions, before.junctions)
    and identical(after.streets, before.streets)
    and every peak: Peak { identical(after.plan(peak), before.plan(peak)) }
}

// Passes over any finding that can't be dismissed.
pub fn City.dismiss(edit self, peak: Peak, chosen: [Finding]) {
  claim differs_only_in_dismissals(self, old self)
  claim every whose: Peak {
    every it: Finding {
      @is_dismissed(whose, it)
        == ((old self).is_dismissed(whose, it)
          or (whose == peak and chosen.has(it) and it.can_be_dismissed()))
    }
  }

  for it in chosen {
    if it.can_be_dismissed() { @dismissed.add((peak, it)) }
  }
}

// Brings back all of a plan's findings but these.
pub fn City.bring_back(edit self, peak: Peak, except: [Finding] = []) {
  claim differs_only_in_dismissals(self, old self)
  claim every whose: Peak {
    every it: Finding {
      @is_dismissed(whose, it)
        == ((old self).is_dismissed(whose, it) and (whose != peak or except.has(it)))
    }
  }

  kept = Set.of(except)
  @dismissed.retain(((whose, it)) => whose != peak or kept.has(it))
}
