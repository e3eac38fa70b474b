// The sentences in which the page reports what the rules have found.
import ./rules/boundary { Boundary }
import ./rules/city { City, Peak }
import ./rules/findings { Finding }
import ./rules/phases { Fault }
import ./rules/protection { Standing }
import ./rules/runs { Run }
import ./rules/street { Course, Direction, Street }
import ./rules/survey { Wave }

pub fn route(road: Street, direction: Direction) -> Text {
  "{road.name} {street.heading(road.axis, direction).lower_ascii()}"
}

pub fn gate_name(town: City, road: Street, wave: Wave, passed: Size) -> Text {
  town.junctions[road.junction_after(passed, wave.direction)].name
}

pub fn extent(town: City, road: Street, wave: Wave, run: Run) -> Text {
  "{gate_name(town, road, wave, run.first)} to {gate_name(town, road, wave, run.last())}"
}

pub fn ends(town: City, course: Course) -> Text {
  "{town.junctions[course.first].name} to {town.junctions[course.last].name}"
}

pub fn protected_run(town: City, road: Street, course: Course) -> Text {
  "{route(road, course.direction)} from {ends(town, course)}"
}

pub fn width(it: Standing) -> Text {
  if it.is_always_green() { "Always green" } else { "{it.width()} s" }
}

pub fn against_need(it: Standing) -> Text {
  if it.is_always_green() { return "It's always green." }
  has_and_needs(it.width(), it.need)
}

fn has_and_needs(seconds: Int, need: Int) -> Text { "It has {seconds} s, and needs {need} s." }

pub fn about_window(it: Standing) -> Str {
  if it.through is none {
    return "It has no window, since its cycles don't keep in step."
  }

  if it.width() == 0 {
    return "It has no window, since no car meets green at all of its junctions."
  }

  "Its window is marked in purple."
}

pub fn breaks(town: City, road: Street, wave: Wave) -> Text {
  listed(wave.breaks().map(it => gate_name(town, road, wave, it.at)))
}

pub fn about_boundary(it: Boundary) -> Text {
  if it.drifts() {
    "{it.before} s and {it.after} s cycles drift, and realign every {it.realigns_every} s"
  } else {
    "{it.before} s and {it.after} s cycles differ, but keep in step"
  }
}

pub table fault_title(fault: Fault) -> Str {
  :cycle_too_short(_)       => "Cycle too short for pedestrians"
  :greens_overrun(_)        => "Greens overrun the cycle"
  :walk_too_short(_, _)     => "Too little time to walk"
  :green_too_short(_, _, _) => "Green under its minimum"
}

pub fn about_fault(fault: Fault, cycle: Int) -> Text {
  match fault {
    :cycle_too_short(needed) => "The minimum phases need {needed} s, and the cycle is {cycle} s."
    :greens_overrun(excess) => "They're cut by {excess} s to fit {cycle} s, with no time to walk."
    :walk_too_short(given, needed) => "The greens leave {given} s, and pedestrians need {needed} s."
    :green_too_short(axis, given, needed) =>
      "The {axis.label} green is {given} s, and needs {needed} s."
  }
}

pub fn finding_title(town: City, it: Finding) -> Text {
  name = town.junctions[it.junction()].name
  direction = match it {
    :phases(_, _, _) => return name
    :drift(_, from, _, _, _) => return "{town.junctions[from].name} to {name}"
    :missed(_, course, _, _) => course.direction
    :out_of_step(_, way, _, _) | :stopped(_, way, _, _) | :no_green(_, way, _) => way
  }

  route(town.streets[it.street_in(town) else panic("it's on a street")], direction)
}

pub fn about_finding(town: City, peak: Peak, it: Finding) -> Text {
  name = town.junctions[it.junction()].name
  match it {
    :phases(junction, fault, _) =>
      "{fault_title(fault)}. {about_fault(fault, town.plan(peak).cycle_of(junction))}"
    :missed(_, course, seconds, need) =>
      "The protected run from {ends(town, course)} is missed. {has_and_needs(seconds, need)}"
    :drift(_, _, _, before, after) =>
      "{about_boundary(boundary.between(before, after) else panic("cycles that drift differ"))}."
    :out_of_step(_, _, from, _) =>
      "The run from {town.junctions[from].name} falls out of step at {name}."
    :stopped(_, _, from, _) => "The run from {town.junctions[from].name} is stopped at {name}."
    :no_green(_, _, _) => "{name} never turns green."
  }
}

fn listed(names: [Text]) -> Text {
  if names.size < 2 { return names.join("") }
  "{names[..names.size - 1].join(", ")} and {names[names.size - 1]}"
}

expect listed(["A"]) == "A" and listed(["A", "B", "C"]) == "A, B and C"
