// Compares a city before and after a change, to say what it broke and what it mended.
import ./rules/city { City, Peak }
import ./rules/phases { Fault }
import ./rules/plan { Id }
import ./rules/protection { Standing }
import ./rules/runs { Run }
import ./rules/street { Course, Protected, Street }
import ./rules/survey { Wave }
import ./words

pub type Tone = worse | changed | better

pub data Effect { tone: Tone, subject: Text, outcome: Text }

// A route is one direction of a street, either before the change or after it.
type Route { town: read City, road: read Street, wave: read Wave }

// This is what became of a protected run. One that's kept has a street's index in the new city, and
// may have shrunk.
type Fate = street_gone | too_few_junctions | removed_by_hand | kept(street: Size, heir: Protected)

// A protected run has gone, or has turned from met to missed or back.
type News = gone(course: Course, why: Text) | turned(Standing)

// New faults come first. Any news of a protected run is next, even if it's good, and then the rest.
pub fn between(before: City, after: City, peak: Peak) -> List<Effect> {
  phases = on_phases(before, after, peak)
  new_faults = phases.filter(it => it.tone == :worse)
  mended = phases.filter(it => it.tone == :better)
  new_faults
    + worst_first(on_protected(before, after, peak))
    + worst_first(mended + on_waves(before, after, peak))
}

fn worst_first(lines: [Effect]) -> List<Effect> { lines.sorted_by(it => Int(it.tone)) }

// Another city's file uses the same ids for other junctions, so the name has to match too.
fn has_same_junction(other: City, town: City, id: Id) -> Bool {
  other.junctions.get(id)?.name == town.junctions[id].name
}

// Finds a street of `town` in the `other` city, and returns its index there. A street has no id,
// and an opened file may have it at another position. So it's known by its junctions, or else its
// name.
fn counterpart(other: City, town: City, road: Street) -> Size? {
  for index, it in other.streets {
    if it.axis == road.axis and it.stops == road.stops { return index }
  }

  kept = road.stops.map(stop => stop.junction).filter(id => has_same_junction(other, town, id))
  var candidates = List<Size>()
  for index, it in other.streets {
    if it.axis == road.axis and (it.name == road.name or kept.any(id => it.has(id))) {
      candidates.push(index)
    }
  }

  candidates.max_by(index => kept.count(id => other.streets[index].has(id)))
}

// Streets are shared, so this covers both plans, and names the one that isn't `shown`.
fn on_protected(before: City, after: City, shown: Peak) -> List<Effect> {
  var lines = List<Effect>()
  for index, was in before.streets {
    if was.protected.is_empty() { continue }
    now = counterpart(after, before, was)
    news = was.protected.filter_map(
      run => news_of(run, before, index, after, fate_of(run.course, was, after, now))
    )
    for it in without_repeats(news) { lines.push(line_for(it, before, was, after, shown)) }
  }

  lines
}

// Follows a run of the street `was` into the new city, where that street's index is `now`.
fn fate_of(course: Course, was: Street, after: City, now: Size?) -> Fate {
  index = now else return :street_gone
  road = after.streets[index]
  left = was.junctions_of(course).filter(id => road.has(id))
  [first, .., last] = left else return :too_few_junctions
  shrunk = Course { ..course, first, last }
  need = road.need_of(shrunk) else return :removed_by_hand
  :kept(index, Protected { course: shrunk, need })
}

fn news_of(run: Protected, before: City, index: Size, after: City, fate: Fate) -> News? {
  match fate {
    :street_gone => :gone(run.course, "Its street has gone.")
    :too_few_junctions => :gone(run.course, "It's left without two junctions.")
    :removed_by_hand => none
    :kept(street, heir) => {
      (was, now) = (protection.measure(before, index, run), protection.measure(after, street, heir))
      if was.is_met() == now.is_met() { none } else { :turned(now) }
    }
  }
}

// Two runs may have become one.
fn without_repeats(news: [News]) -> List<News> {
  var seen = Set<Course>()
  news.filter(it => it is not :turned(standing) or seen.add(standing.course))
}

fn line_for(news: News, before: City, was: Street, after: City, shown: Peak) -> Effect {
  match news {
    :gone(course, why) => Effect {
      tone: :worse,
      subject: words.route(was, course.direction),
      outcome: "{run_named(before, course, shown)} is gone. {why}",
    }
    :turned(now) => {
      (tone, verdict) = if now.is_met() { (Tone.better, "met") } else { (Tone.worse, "missed") }
      name = run_named(after, now.course, shown)
      Effect {
        tone,
        subject: words.route(after.streets[now.street], now.course.direction),
        outcome: "{name} is now {verdict}. {words.against_need(now)}",
      }
    }
  }
}

fn run_named(town: City, course: Course, shown: Peak) -> Text {
  whose = if course.peak == shown { "The" } else { "The {course.peak.name}'s" }
  "{whose} protected run from {words.ends(town, course)}"
}

fn on_phases(before: City, after: City, peak: Peak) -> List<Effect> {
  (earlier, later) =
    (survey.faults_by_junction(before, peak), survey.faults_by_junction(after, peak))
  var lines = List<Effect>()
  for id, junction in after.junctions {
    // Asking this first keeps a junction that's only renamed from being taken for a new one.
    if earlier.get(id) == later.get(id) { continue }
    was: List<Fault> = if has_same_junction(before, after, id) {
      earlier.get(id) else []
    } else {
      []
    }

    now = later.get(id) else []
    for fault in now {
      if was.any(it => is_same_fault(it, fault)) { continue }
      lines.push(Effect { tone: :worse, subject: junction.name, outcome: words.fault_title(fault) })
    }

    if now.is_empty() and not was.is_empty() {
      lines.push(Effect { tone: :better, subject: junction.name, outcome: "Its phases fit now" })
    }
  }

  lines
}

// A fault that has only grown or shrunk is the same fault.
fn is_same_fault(was: Fault, now: Fault) -> Bool {
  match was {
    :cycle_too_short(_) => now is :cycle_too_short(_)
    :greens_overrun(_) => now is :greens_overrun(_)
    :walk_too_short(_, _) => now is :walk_too_short(_, _)
    :green_too_short(axis, _, _) => now is :green_too_short(other, _, _) and other == axis
  }
}

fn on_waves(before: City, after: City, peak: Peak) -> List<Effect> {
  var lines = List<Effect>()
  for road in after.streets {
    index = counterpart(before, after, road) else continue
    earlier = survey.of_street(before, peak, before.streets[index])
    if min(earlier.signals.size, road.stops.size) < 2 { continue }
    for at, wave in survey.of_street(after, peak, road).waves {
      was = Route { town: before, road: earlier.street, wave: earlier.waves[at] }
      now = Route { town: after, road, wave }
      if on_whole_route(was, now) is some(it) { lines.push(it) }
      lines.append(on_runs(was, now))
    }
  }

  lines
}

fn on_whole_route(was: Route, now: Route) -> Effect? {
  if was.breaks() == now.breaks() and score(was.wave) == score(now.wave) { return none }
  Effect {
    tone: compare(was.wave, now.wave),
    subject: now.title(),
    outcome: "{was.verdict()} → {now.verdict()}",
  }
}

// Lists the runs that have kept their ends, but not their width. A junction that has just come to
// the street, or left it, doesn't count as an end.
fn on_runs(was: Route, now: Route) -> List<Effect> {
  // The line for the whole route gives these widths.
  if was.wave.runs.size == 1 and now.wave.runs.size == 1 { return [] }

  widths = Map.of(
    was.wave.runs.filter(((run, _)) => run.gates.size > 1),
    ((run, _)) => (was.ends_shared_with(now, run), run.window.width),
  )

  var lines = List<Effect>()
  for (run, _) in now.wave.runs {
    if run.gates.size < 2 { continue }
    ends = now.ends_shared_with(was, run) else continue
    (from, to) = (widths.get(ends) else continue, run.window.width)
    if from == to { continue }
    lines.push(Effect {
      tone: if to < from { :worse } else { :better },
      subject: now.title(),
      outcome: "{words.extent(now.town, now.road, now.wave, run)}: {from} s → {to} s",
    })
  }

  lines
}

fn Route.junction_after(self, passed: Size) -> Id { @road.junction_after(passed, @wave.direction) }

fn Route.ends_shared_with(self, other: Route, run: Run) -> (Id, Id)? {
  held = @road.junctions_along(@wave.direction, run.first, run.last() + 1)
  (try held.first_where(id => other.road.has(id)), try held.last_where(id => other.road.has(id)))
}

fn Route.breaks(self) -> List<Id> { @wave.breaks().map(it => @junction_after(it.at)) }

fn Route.title(self) -> Text { words.route(@road, @wave.direction) }

fn Route.verdict(self) -> Text {
  run = @wave.unbroken_run() else return "broken at {words.breaks(@town, @road, @wave)}"
  "{run.window.width} s"
}

fn compare(was: Wave, now: Wave) -> Tone {
  if score(now) < score(was) {
    :worse
  } else if score(now) > score(was) {
    :better
  } else {
    :changed
  }
}

// Fewer breaks are better, and then a wider window.
fn score(wave: Wave) -> (Int, Int) {
  (-wave.breaks().size, wave.unbroken_run()?.window.width else 0)
}
