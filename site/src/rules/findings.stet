// Everything in a plan that needs a second look, and which of that she has dismissed.
import json { Json }
import ./city { City, Peak }
import ./entered
import ./phases { Axis, Cycle, Fault }
import ./plan { Id }
import ./protection { Standing }
import ./street { Course, Direction, Need }
import ./survey { Survey }

// A finding holds just what it says, without the names, so two are equal if they say the same thing
// about the same junctions. Its street is the one of that axis which its junction is on.
pub type Finding =
  | phases(junction: Id, fault: Fault, quoted_cycle: Cycle?)
  | missed(axis: Axis, course: Course, width: Size, need: Need)
  | drift(axis: Axis, from: Id, junction: Id, before: Cycle, after: Cycle)
  | out_of_step(axis: Axis, direction: Direction, from: Id, junction: Id)
  | stopped(axis: Axis, direction: Direction, from: Id, junction: Id)
  | no_green(axis: Axis, direction: Direction, junction: Id)

pub Finding is Json

// Findings are listed in this order.
pub type Kind = phases | missed | drift | red_light

pub fn Finding.kind(self) -> Kind {
  match self {
    :phases(_, _, _) => :phases
    :missed(_, _, _, _) => :missed
    :drift(_, _, _, _, _) | :out_of_step(_, _, _, _) => :drift
    :stopped(_, _, _, _) | :no_green(_, _, _) => :red_light
  }
}

// The brief has a cycle that's too short always flagged.
pub fn Finding.can_be_dismissed(self) -> Bool { self is not :phases(_, :cycle_too_short(_), _) }

pub fn Finding.junction(self) -> Id {
  match self {
    :phases(id, _, _) | :drift(_, _, id, _, _) | :no_green(_, _, id) => id
    :out_of_step(_, _, _, id) | :stopped(_, _, _, id) => id
    :missed(_, course, _, _) => course.first
  }
}

// Returns the index of its street, or none if it's about a junction alone.
pub fn Finding.street_in(self, town: City) -> Size? {
  axis = match self {
    :phases(_, _, _) => return none
    :missed(it, _, _, _) | :drift(it, _, _, _, _) | :no_green(it, _, _) => it
    :out_of_step(it, _, _, _) | :stopped(it, _, _, _) => it
  }

  town.streets.find_where(road => road.axis == axis and road.has(@junction()))
}

pub fn of_plan(town: City, peak: Peak) -> List<Finding> {
  surveys = town.streets.map(road => survey.of_street(town, peak, road))
  gather(town, peak, protection.standings(town, peak), surveys)
}

// This is `of_plan` for a caller that has measured the plan already.
pub fn gather(town: City, peak: Peak, standings: [Standing], surveys: [Survey]) -> List<Finding> {
  // Every fault in a junction's phases has a finding of its own.
  claim every id: Id {
    every fault: Fault {
      if entered.has_fault(town, peak, id, fault) { result.has(on_phases(town, peak, id, fault)) }
    }
  }

  claim every it in standings { it.is_met() or result.has(on_miss(town, it)) }

  var all = List<Finding>()
  for junction, faults in survey.faults_by_junction(town, peak) {
    for fault in faults { all.push(on_phases(town, peak, junction, fault)) }
  }

  for at, it in standings {
    invariant every done in standings[..at] { done.is_met() or all.has(on_miss(town, done)) }

    if not it.is_met() { all.push(on_miss(town, it)) }
  }

  for surveyed in surveys { all.append(drifts(surveyed) + stops(surveyed)) }

  all.sorted_by(it => Int(it.kind()))
}

// Returns the findings that "Needs attention" lists.
pub fn listed(town: City, peak: Peak, all: [Finding]) -> List<Finding> {
  claim every it in result { all.has(it) and not town.is_dismissed(peak, it) }

  // Nothing is hidden unless she dismissed it, and a cycle that's too short never is.
  claim every it in all { result.has(it) or town.is_dismissed(peak, it) }
  claim every it in all {
    result.has(it) or it is not :phases(_, :cycle_too_short(_), _)
  }

  all.filter(it => not town.is_dismissed(peak, it))
}

// Returns the junctions that get a red mark for their phases.
pub fn flagged(town: City, peak: Peak) -> Set<Id> {
  claim every id: Id {
    result.has(id) == any fault: Fault {
      entered.has_fault(town, peak, id, fault)
        and not town.is_dismissed(peak, on_phases(town, peak, id, fault))
    }
  }

  // Whatever has been dismissed, a cycle too short for the minimum phases is flagged.
  claim every id, junction in town.junctions {
    result.has(id) or town.plan(peak).cycle_of(id) >= junction.minimums.shortest_cycle()
  }

  var marked = Set<Id>()
  for id, faults in survey.faults_by_junction(town, peak) {
    if faults.any(it => not town.is_dismissed(peak, on_phases(town, peak, id, it))) {
      marked.add(id)
    }
  }

  marked
}

// Says whether a plan's tab gets the red mark for a missed run.
pub fn flags_a_miss(town: City, peak: Peak) -> Bool {
  protection.standings(town, peak)
    .any(it => not it.is_met() and not town.is_dismissed(peak, on_miss(town, it)))
}

// Every edit ends with this. Streets and minimums are shared, so it covers both plans.
pub fn forget_changed(edit town: City) {
  claim city.differs_only_in_dismissals(town, old town)
  claim every peak: Peak {
    every it: Finding {
      (old town).is_dismissed(peak, it) or not town.is_dismissed(peak, it)
    }
  }

  for peak in Peak.all {
    if town.has_dismissals(peak) { town.bring_back(peak, except: of_plan(town, peak)) }
  }
}

fn on_phases(town: City, peak: Peak, junction: Id, fault: Fault) -> Finding {
  quotes_cycle = fault is :cycle_too_short(_) | :greens_overrun(_)
  :phases(junction, fault, if quotes_cycle { town.plan(peak).cycle_of(junction) } else { none })
}

fn on_miss(town: City, it: Standing) -> Finding {
  :missed(town.streets[it.street].axis, it.course, it.width(), it.need)
}

fn drifts(surveyed: Survey) -> List<Finding> {
  road = surveyed.street
  surveyed.boundaries.filter(it => it.1.drifts()).map(((position, it)) => {
    (from, to) = (road.stops[position - 1].junction, road.stops[position].junction)
    Finding.drift(road.axis, from, to, it.before, it.after)
  })
}

// Lists each break that `drifts` hasn't. With cycles of 60, 30 and 90, no two neighbors drift, but
// the ends do.
fn stops(surveyed: Survey) -> List<Finding> {
  road = surveyed.street
  var stopping = List<Finding>()
  for wave in surveyed.waves {
    (axis, way) = (road.axis, wave.direction)
    for broken in wave.breaks() {
      junction = road.junction_after(broken.at, way)
      stopping.push(match broken.cause {
        :no_green => :no_green(axis, way, junction)
        :drift(_) if wave.drifts_after(broken.at - 1) => continue
        :drift(from) => :out_of_step(axis, way, road.junction_after(from, way), junction)
        :red_light(from) => :stopped(axis, way, road.junction_after(from, way), junction)
      })
    }
  }

  stopping
}

// Dismissing findings, or bringing them back, changes no light at any second, and so no window.
pub proof fn dismissals_change_no_light(after: City, before: City, peak: Peak, junction: Id) {
  require city.differs_only_in_dismissals(after, before) and before.junctions.has(junction)
  claim every axis: Axis {
    every second: Int {
      entered.light(after, peak, junction, axis, second)
        == entered.light(before, peak, junction, axis, second)
    }
  }
}
