import ./rules/city { Junction }
import ./rules/edits { Edit }
import ./rules/phases { Axis, Greens }
import ./rules/plan { Name }
import ./rules/runs { Ending }
import ./rules/sample
import ./rules/towns { Pier, protect, quay }

const sample_town = sample.town()

// Its junctions have the same ids as the sample's, and none of their names.
fn other_city(size: Size = 12) -> City { quay(List.filled(size, Pier {})) }

type TimingOrStreetEdit = Edit
  where it.kind is :regroup | :set_offset | :set_cycle | :set_greens | :set_amber | :set_travel
    | :add_junction | :cross | :leave | :delete_junction | :add_street | :delete_street

type Edits = List<TimingOrStreetEdit> where it.size <= 12

// The model knows streets and junctions by their names, which the edits above keep unique.
data ModelRun { from: Text, to: Text, names: List<Text>, seconds: Int, ending: Ending }

fn model_runs(town: City, peak: Peak) -> Map<Text, List<ModelRun>> {
  var by_route = Map<Text, List<ModelRun>>()
  for road in town.streets.filter(it => it.stops.size >= 2) {
    names = road.stops.map(stop => town.name_of(peak, stop.junction))
    for wave in survey.of_street(town, peak, road).waves {
      in_order = if wave.direction == :forward { names } else { names.reversed() }
      by_route[words.route(road, wave.direction)] = wave.runs.map(((run, ending)) => {
        ModelRun {
          from: in_order[run.first],
          to: in_order[run.last()],
          names: in_order[run.first..run.last() + 1],
          seconds: run.window.width,
          ending,
        }
      })
    }
  }

  by_route
}

// A run with no cars is a break itself, and nothing of it is stopped at the next light.
fn model_breaks(runs: [ModelRun]) -> List<Text> {
  var names = List<Text>(), was_cut_short = false
  for run in runs {
    if was_cut_short or run.seconds == 0 { names.push(run.from) }
    was_cut_short = run.seconds > 0 or run.ending == :drift
  }

  names
}

fn model_verdict(runs: [ModelRun]) -> Text {
  names = model_breaks(runs)
  match names.size {
    0 => "{runs[0].seconds} s"
    1 => "broken at {names[0]}"
    else => "broken at {names[..names.size - 1].join(", ")} and {names[names.size - 1]}"
  }
}

fn model_lines(before: City, after: City, peak: Peak) -> List<Effect> {
  earlier = model_runs(before, peak)
  var lines = List<Effect>()
  for subject, now in model_runs(after, peak) {
    was = earlier.get(subject) else continue
    whole = "{model_verdict(was)} → {model_verdict(now)}"
    if was.size == 1 and now.size == 1 {
      gain = now[0].seconds - was[0].seconds
      if gain != 0 { lines.push(model_line(gain, subject, whole)) }
      continue
    }

    if model_breaks(was) != model_breaks(now) {
      lines.push(model_line(model_breaks(was).size - model_breaks(now).size, subject, whole))
    }

    for run in now.filter(it => it.from != it.to) {
      for same in was.filter(it => it.from != it.to) {
        // It's the same run if it differs only by junctions that came to the street or left it.
        kept = run.names.filter(name => was.any(it => it.names.has(name)))
        left = same.names.filter(name => now.any(it => it.names.has(name)))
        if kept.is_empty() or (kept.first(), kept.last()) != (left.first(), left.last()) {
          continue
        }

        if same.seconds == run.seconds { continue }
        outcome = "{run.from} to {run.to}: {same.seconds} s → {run.seconds} s"
        lines.push(model_line(run.seconds - same.seconds, subject, outcome))
      }
    }
  }

  [Tone.worse, :changed, :better].flat_map(tone => lines.filter(it => it.tone == tone))
}

fn model_line(gain: Int, subject: Str, outcome: Str) -> Effect {
  Effect { tone: [Tone.worse, :changed, :better][gain.clamp(-1, 1) + 1], subject, outcome }
}

fn lines_on_runs(before: City, after: City, peak: Peak) -> List<Effect> {
  between(before, after, peak).filter(it => it.subject.ends_with("bound"))
}

test "whatever the edit, the list has each run that it changed" (peak: Peak, changes: Edits) {
  var town = copy sample_town
  for change in changes {
    before = copy town
    change.make(edit town, peak)
    expect lines_on_runs(before, town, peak) == model_lines(before, town, peak)
  }
}

test "each of the 96 moves of a sample junction lists the runs that it changed" {
  var moves = 0
  for peak in Peak.all {
    nodes = sample_town.plan(peak).nodes
    for junction, _ in sample_town.junctions {
      for group, _ in nodes {
        if sample_town.junctions.has(group) or nodes[junction].parent == group { continue }
        var town = copy sample_town
        town.change_plan(peak, it => { it.move(junction, group) })
        expect lines_on_runs(sample_town, town, peak) == model_lines(sample_town, town, peak)
        moves += 1
      }
    }
  }

  expect moves == 96
}

test "opening another save of a city lists each run that differs" (peak: Peak, changes: Edits) {
  var town = copy sample_town

  // A new street through a deleted one's junctions can't be told from that street renamed.
  for change in changes.filter(it => it.kind != :cross) { change.make(edit town, peak) }
  expect lines_on_runs(sample_town, town, peak) == model_lines(sample_town, town, peak)
  expect lines_on_runs(town, sample_town, peak) == model_lines(town, sample_town, peak)
}

test "a street isn't taken for another of the same name, or for one in another city" {
  var twins = copy sample_town
  twins.rename_street(1, "Harbor Avenue")
  var fewer = copy twins
  fewer.remove_street(0)
  expect between(twins, fewer, :evening).is_empty()
  expect between(sample_town, fewer, :evening).is_empty()
  expect between(sample_town, other_city(size: 6), :evening).is_empty()
}

const few_names: List<Name> = ["Harbor Avenue", "Station Street", "Mill Gate"]

// Hands out the names in turn, so that some are shared and some are swapped. None keeps a name.
fn renamed(town: City, picks: [u8?]) -> City {
  var named = copy town
  for id, junction in town.junctions {
    named.set_junction(id, Junction { ..junction, name: name_at(picks, id) else continue })
  }

  for index in 0..town.streets.size {
    named.rename_street(index, name_at(picks, index) else continue)
  }

  for peak in Peak.all {
    for id, _ in town.plan(peak).nodes {
      name = name_at(picks, id) else continue
      named.change_plan(peak, it => it.rename_group(id, name))
    }
  }

  named
}

fn name_at(picks: [u8?], turn: Int) -> Name? {
  if picks.is_empty() { return none }
  few_names[Int(try picks[turn % picks.size]) % few_names.size]
}

test "a change to names alone lists nothing" (peak: Peak, changes: Edits, picks: List<u8?>) {
  var town = copy sample_town
  for change in changes { change.make(edit town, peak) }
  expect between(town, renamed(town, picks), peak).is_empty()
}

test "names make no difference to what an edit lists" (
  peak: Peak,
  changes: Edits,
  picks: List<u8?>,
) {
  var town = copy sample_town
  for change in changes {
    before = copy town
    change.make(edit town, peak)
    expect between(renamed(before, picks), renamed(town, picks), peak).map(it => it.tone)
      == between(before, town, peak).map(it => it.tone)
  }
}

test "more time to walk isn't listed as worse, though it's still too little" {
  mill = sample.id_of(sample_town, "Mill Gate")
  [before, after] = [28, 21].map(north_south => {
    var town = copy sample_town
    greens = Greens { east_west: 40, north_south }
    town.change_plan(:evening, it => it.set_greens(mill, greens))
    town
  }) else panic("there are two")

  expect between(before, after, :evening).is_empty()
}

test "mending one of two short greens doesn't list the other as new" {
  mill = sample.id_of(sample_town, "Mill Gate")
  var before = copy sample_town, after = copy sample_town
  before.change_plan(:evening, it => it.set_greens(mill, Greens { east_west: 14, north_south: 2 }))
  after.change_plan(:evening, it => it.set_greens(mill, Greens { east_west: 15, north_south: 2 }))
  expect on_phases(before, after, :evening).is_empty()
  expect on_phases(after, before, :evening).map(it => it.outcome) == ["Green under its minimum"]
}

test "opening another city doesn't mend Elm School under another name" {
  expect between(sample_town, other_city(), :morning).is_empty()
}

// Returns each fault by its junction's name and its title, with the street if it's about one.
fn model_faults(town: City, peak: Peak) -> List<(Text, Text, Axis?)> {
  var faults = List<(Text, Text, Axis?)>()
  for id, its_faults in survey.faults_by_junction(town, peak) {
    for fault in its_faults {
      street: Axis? = if fault is :green_too_short(axis, _, _) { axis } else { none }
      faults.push((town.name_of(peak, id), words.fault_title(fault), street))
    }
  }

  faults
}

fn expect_lines_on_phases(before: City, after: City, peak: Peak) {
  (was, now) = (model_faults(before, peak), model_faults(after, peak))
  worse = now.filter(it => not was.has(it)).map(it => model_line(-1, it.0, it.1))
  better = after.junctions.values()
    .map(it => it.name)
    .filter(name => was.any(it => it.0 == name) and not now.any(it => it.0 == name))
    .map(name => model_line(1, name, "Its phases fit now"))

  expect between(before, after, peak).filter(it => not it.subject.ends_with("bound"))
    == worse + better
}

test "whatever the edit or the file, a junction is listed for each new fault, or when its last one goes" (
  peak: Peak,
  changes: Edits,
) {
  var town = copy sample_town
  for change in changes {
    before = copy town
    change.make(edit town, peak)
    expect_lines_on_phases(before, town, peak)
  }

  expect_lines_on_phases(town, other_city(), peak)
  expect_lines_on_phases(other_city(), town, peak)
}

// Each run is just met or just missed, so that many edits change that. No two can become one.
fn protected_town() -> City {
  var town = copy sample_town
  protect(edit town, :morning, "Mill Gate", "Union Square", 35)
  protect(edit town, :morning, "Ferry Landing", "Union Square", 38)
  protect(edit town, :morning, "North Station", "Orchard Cross", 14)
  protect(edit town, :morning, "Elm School", "Infirmary", 26)
  protect(edit town, :evening, "Union Square", "Mill Gate", 32)
  protect(edit town, :evening, "Orchard Cross", "Infirmary", 17)
  protect(edit town, :evening, "North Station", "South Quay", 26)
  protect(edit town, :evening, "Infirmary", "Chapel Corner", 1)
  town
}

// The model knows a protected run by its plan and its route, and gives its ends and its standing.
fn model_protected(town: City) -> Map<(Peak, Text), (Text, protection.Standing)> {
  Map.of(Peak.all.flat_map(peak => protection.standings(town, peak)), it => {
    route = words.route(town.streets[it.street], it.course.direction)
    ends = "{town.junctions[it.course.first].name} to {town.junctions[it.course.last].name}"
    ((it.course.peak, route), (ends, it))
  })
}

test "whatever the edit, each protected run that's missed, met or gone is listed ahead of other runs" (
  peak: Peak,
  changes: Edits,
) {
  var town = protected_town()
  for change in changes {
    before = copy town
    change.make(edit town, peak)
    later = model_protected(town)
    var lines = List<Effect>()
    for (plan, subject), (ends, was) in model_protected(before) {
      whose = if plan == peak { "The" } else { "The {plan.name}'s" }
      (now_ends, now) = later.get((plan, subject)) else {
        why = if change.kind == :delete_street {
          "Its street has gone."
        } else {
          "It's left without two junctions."
        }

        lines.push(model_line(-1, subject, "{whose} protected run from {ends} is gone. {why}"))
        continue
      }

      if now.is_met() == was.is_met() { continue }
      (gain, verdict) = if now.is_met() { (1, "met") } else { (-1, "missed") }
      figures = "It has {now.width()} s, and needs {now.need} s."
      lines.push(
        model_line(
          gain,
          subject,
          "{whose} protected run from {now_ends} is now {verdict}. {figures}",
        )
      )
    }

    listed = lines_on_runs(before, town, peak)
    expect listed[lines.size..] == model_lines(before, town, peak)
    expect lines.all(it => listed[..lines.size].has(it))
    expect listed[..lines.size].map(it => Int(it.tone)) == lines.map(it => Int(it.tone)).sorted()
  }
}

fn outcomes(before: City, after: City) -> List<Text> {
  between(before, after, :morning).map(it => it.outcome).filter(it => it.contains("protected"))
}

test "a change of need is listed if it makes a run missed, but a removal by hand isn't" {
  before = protected_town()
  var town = copy before
  protect(edit town, :morning, "Elm School", "Infirmary", 27)
  town.unprotect(0, town.streets[0].protected[0].course)
  expect outcomes(before, town) == [
    "The protected run from Elm School to Infirmary is now missed. It has 26 s, and needs 27 s.",
  ]
}

test "two missed runs that become one met run get one line" {
  var before = copy sample_town
  protect(edit before, :evening, "Elm School", "Infirmary", 9)
  protect(edit before, :evening, "Orchard Cross", "Infirmary", 17)
  var town = copy before
  for name in ["Elm School", "Orchard Cross"] { town.remove_junction(sample.id_of(before, name)) }
  expect outcomes(before, town) == [
    "The evening's protected run from Library to Infirmary is now met. It has 33 s, and needs 17 s.",
  ]
}
