// Compares a city before and after a change, to say what it broke and what it mended.
import ./rules/city { City, Peak }
import ./rules/phases { Fault }
import ./rules/plan { Id }
import ./rules/protection
import ./rules/runs { Run }
import ./rules/street { Course, Protected, Street }
import ./rules/survey { Wave }
import ./words

pub type Tone = worse | changed | better

pub data Effect { tone: Tone, subject: Text, outcome: Text }

// A route is one direction of a street, either before the change or after it.
type Route { town: read City, road: read Street, wave: read Wave }

// The bad news comes first, except that any news of a protected run comes ahead of other runs.
pub fn between(before: City, after: City, peak: Peak) -> List<Effect> {
  phases = on_phases(before, after, peak)
  lines = (phases + on_waves(before, after, peak)).sorted_by(it => Int(it.tone))
  faults = phases.count(it => it.tone == :worse)
  lines[..faults]
    + on_protected(before, after, peak).sorted_by(it => Int(it.tone))
    + lines[faults..]
}

// Streets are shared, so this covers both plans, and names the one that isn't `shown`.
fn on_protected(before: City, after: City, shown: Peak) -> List<Effect> {
  var lines = List<Effect>()
  for index, was in before.streets {
    if was.protected.is_empty() { continue }
    now = counterpart(after, before, was)
    var listed = List<Course>()
    for run in was.protected {
      road = now else {
        lines.push(gone(before, was, run.course, shown, "Its street has gone."))
        continue
      }

      [first, .., last] = was.junctions_of(run.course).filter(id => road.has(id)) else {
        lines.push(gone(before, was, run.course, shown, "It's left without two junctions."))
        continue
      }

      course = Course { ..run.course, first, last }
      heir = Protected { course, need: road.need_of(course) else continue }
      standing = protection.measure(after, after.streets.find(road) else panic("it's there"), heir)
      if standing.is_met() == protection.measure(before, index, run).is_met() { continue }

      // Two runs may have become one.
      if listed.has(course) { continue }
      listed.push(course)
      (tone, verdict) = if standing.is_met() {
        (Tone.better, "met")
      } else {
        (Tone.worse, "missed")
      }

      lines.push(Effect {
        tone,
        subject: words.route(road, course.direction),
        outcome: "{run_named(after, course, shown)} is now {verdict}. {words.against_need(standing)}",
      })
    }
  }

  lines
}

fn gone(before: City, road: Street, course: Course, shown: Peak, why: Str) -> Effect {
  Effect {
    tone: :worse,
    subject: words.route(road, course.direction),
    outcome: "{run_named(before, course, shown)} is gone. {why}",
  }
}

fn run_named(town: City, course: Course, shown: Peak) -> Text {
  whose = if course.peak == shown { "The" } else { "The {course.peak.name}'s" }
  "{whose} protected run from {words.ends(town, course)}"
}

fn on_phases(before: City, after: City, peak: Peak) -> List<Effect> {
  (earlier, later) =
    (survey.faults_by_junction(before, peak), survey.faults_by_junction(after, peak))
  var lines = List<Effect>()
  for id, junction in after.junctions {
    if earlier.get(id) == later.get(id) { continue }

    // Another city's file uses the same ids for other junctions.
    is_known = before.junctions.get(id)?.name == junction.name
    was: List<Fault> = if is_known { earlier.get(id) else [] } else { [] }
    now = later.get(id) else []
    for fault in now {
      if was.any(it => is_same_fault(it, fault)) { continue }
      lines.push(Effect { tone: :worse, subject: junction.name, outcome: words.fault_title(fault) })
    }

    if now.is_empty() and not was.is_empty() {
      lines.push(Effect { tone: :better, subject: junction.name, outcome: "Its phases fit now" })
    }
  }

  lines
}

// A fault that has only grown or shrunk is the same fault.
fn is_same_fault(was: Fault, now: Fault) -> Bool {
  match (was, now) {
    (:green_too_short(one, _, _), :green_too_short(other, _, _)) => one == other
    else => words.fault_title(was) == words.fault_title(now)
  }
}

fn on_waves(before: City, after: City, peak: Peak) -> List<Effect> {
  var lines = List<Effect>()
  for road in after.streets {
    earlier = survey.of_street(before, peak, counterpart(before, after, road) else continue)
    if min(earlier.signals.size, road.stops.size) < 2 { continue }
    for at, wave in survey.of_street(after, peak, road).waves {
      was = Route { town: before, road: earlier.street, wave: earlier.waves[at] }
      now = Route { town: after, road, wave }
      if on_whole_route(was, now) is some(it) { lines.push(it) }
      lines.append(on_runs(was, now))
    }
  }

  lines
}

// Finds a street of `town` in the `other` city. A street has no id, and an opened file may have it
// at another position. So it's known by its junctions, or failing that by its name.
fn counterpart(other: City, town: City, road: Street) -> Street? {
  for it in other.streets {
    if it.axis == road.axis and it.stops == road.stops { return it }
  }

  // Another city's file uses the same ids for other junctions.
  kept = road.stops
    .map(stop => stop.junction)
    .filter(id => other.junctions.get(id)?.name == town.junctions[id].name)
  other.streets
    .filter(it => it.axis == road.axis and (it.name == road.name or kept.any(id => it.has(id))))
    .max_by(it => kept.count(id => it.has(id)))
}

fn on_whole_route(was: Route, now: Route) -> Effect? {
  if was.breaks() == now.breaks() and score(was.wave) == score(now.wave) { return none }
  Effect {
    tone: compare(was.wave, now.wave),
    subject: now.title(),
    outcome: "{was.verdict()} → {now.verdict()}",
  }
}

// Lists the runs that have kept their ends, but not their width. A junction that has just come to
// the street, or left it, doesn't count as an end.
fn on_runs(was: Route, now: Route) -> List<Effect> {
  // The line for the whole route gives these widths.
  if was.wave.runs.size == 1 and now.wave.runs.size == 1 { return [] }

  widths = Map.of(
    was.wave.runs.filter(((run, _)) => run.gates.size > 1),
    ((run, _)) => (was.ends_shared_with(now, run), run.window.width),
  )

  var lines = List<Effect>()
  for (run, _) in now.wave.runs {
    if run.gates.size < 2 { continue }
    ends = now.ends_shared_with(was, run) else continue
    (from, to) = (widths.get(ends) else continue, run.window.width)
    if from == to { continue }
    lines.push(Effect {
      tone: if to < from { :worse } else { :better },
      subject: now.title(),
      outcome: "{words.extent(now.town, now.road, now.wave, run)}: {from} s → {to} s",
    })
  }

  lines
}

fn Route.junction_after(self, passed: Size) -> Id { @road.junction_after(passed, @wave.direction) }

fn Route.ends_shared_with(self, other: Route, run: Run) -> (Id, Id)? {
  held = @road.junctions_along(@wave.direction, run.first, run.last() + 1)
  (try held.first_where(id => other.road.has(id)), try held.last_where(id => other.road.has(id)))
}

fn Route.breaks(self) -> List<Id> { @wave.breaks().map(it => @junction_after(it.at)) }

fn Route.title(self) -> Text { words.route(@road, @wave.direction) }

fn Route.verdict(self) -> Text {
  run = @wave.unbroken_run() else return "broken at {words.breaks(@town, @road, @wave)}"
  "{run.window.width} s"
}

fn compare(was: Wave, now: Wave) -> Tone {
  if score(now) < score(was) {
    :worse
  } else if score(now) > score(was) {
    :better
  } else {
    :changed
  }
}

// Fewer breaks are better, and then a wider window.
fn score(wave: Wave) -> (Int, Int) {
  (-wave.breaks().size, wave.unbroken_run()?.window.width else 0)
}
