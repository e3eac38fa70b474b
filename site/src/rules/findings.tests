import ../words
import ./city { Junction }
import ./edits { Edit }
import ./phases { Greens, Minimums }
import ./sample { id_of }
import ./towns { protect }

fn said(town: City, peak: Peak, all: [Finding]) -> List<Text> {
  all.map(it => "{words.finding_title(town, it)}: {words.about_finding(town, peak, it)}")
}

test "the sample's evening has two drifts and two stops" {
  town = sample.town()
  expect said(town, :evening, of_plan(town, :evening)) == [
    "Union Square to Chapel Corner: 80 s and 100 s cycles drift, and realign every 400 s.",
    "Infirmary to Chapel Corner: 80 s and 100 s cycles drift, and realign every 400 s.",
    "Orchard Road eastbound: The run from Elm School is stopped at Library.",
    "Station Street northbound: The run from South Quay is stopped at North Station.",
  ]
}

test "findings are the same after renaming, and after an earlier street is deleted" {
  var town = sample.town()
  before = of_plan(town, :evening)
  id = id_of(town, "Library")
  town.set_junction(id, Junction { ..town.junctions[id], name: "Old Library" })
  town.rename_street(1, "Orchard Way")
  expect of_plan(town, :evening) == before
  town.remove_street(0)
  expect of_plan(town, :evening) == before[1..]
  expect before[1..].map(it => it.street_in(town)) == [2, 0, 1]
}

// Chapel Corner and Union Square are then neighbors on two streets.
fn crossing_twice() -> City {
  var town = sample.town()
  town.leave(3, id_of(town, "Infirmary"))
  town.join(3, 0, id_of(town, "Union Square"))
  town
}

test "two streets that drift between the same junctions have a finding each" {
  town = crossing_twice()
  [one, other, ..] = of_plan(town, :evening) else panic("there are four")
  expect said(town, :evening, [one]) == said(town, :evening, [other]) and one != other
  expect one.street_in(town) == 0 and other.street_in(town) == 3
}

fn dismissed(town: City, peak: Peak) -> List<Finding> {
  of_plan(town, peak).filter(it => town.is_dismissed(peak, it))
}

test "a cycle that's too short isn't dismissed, and a file that dismisses one doesn't read" {
  var town = sample.town()
  all = of_plan(town, :morning)
  town.dismiss(:morning, all)
  expect all[0] == :phases(id_of(town, "Elm School"), :cycle_too_short(64), 60)
  expect dismissed(town, :morning) == all[1..]

  text = json.encode(town)
  expect json.try_decode<City>(text) == town
  expect json.try_decode<City>(text.replace(json.encode(all[1]), json.encode(all[0]))) is none
}

test "a city from before dismissals opens with none" {
  older = json.encode(sample.town()).replace(`,"dismissed":[]`, "")
  expect not older.contains("dismissed") and json.try_decode<City>(older) == sample.town()
}

test "a saved dismissal holds, and the fault that it used to hide is listed" {
  var town = sample.town()
  id = id_of(town, "Mill Gate")
  town.change_plan(:evening, it => it.set_greens(id, Greens { east_west: 14, north_south: 2 }))
  saved = `"dismissed":[["evening",{"phases":[1,{"green_too_short":["east_west",14,15]},null]}]]`
  opened = json.decode<City>(json.encode(town).replace(`"dismissed":[]`, saved))
  expect dismissed(opened, :evening) == [:phases(id, :green_too_short(:east_west, 14, 15), none)]
  expect listed(opened, :evening, of_plan(opened, :evening))[0]
    == :phases(id, :green_too_short(:north_south, 2, 10), none)
}

test "a longer cycle only changes a finding on phases if that quotes the cycle" {
  (green, is_kept) = each((21, true), (41, false))
  var town = sample.town()
  id = id_of(town, "Mill Gate")
  town.change_plan(:evening, it => it.set_greens(id, Greens { east_west: 40, north_south: green }))
  finding = of_plan(town, :evening)[0]
  town.dismiss(:evening, [finding])

  // The time to walk, or the overrun, is as it was.
  town.change_plan(:evening, it => {
    it.set_cycle(id, 81)
    it.set_greens(id, Greens { east_west: 41, north_south: green })
  })

  forget_changed(edit town)
  expect town.is_dismissed(:evening, finding) == is_kept
}

test "a junction that's added in the middle of a run doesn't end its dismissal" {
  var town = troubled()
  miss = of_plan(town, :evening)[0]
  expect miss is :missed(_, _, 16, 17)
  town.dismiss(:evening, [miss])

  // It's green all the time, so the run keeps its width.
  minimums = Minimums { east_west: 80, north_south: 1, walk: 0, amber: 0 }
  town.join(1, 2, town.add_junction(Junction { name: "Pier", minimums }))
  forget_changed(edit town)
  expect dismissed(town, :evening) == [miss]
}

// The model knows a finding by its words, with ids in place of the names.
fn wording(town: City, peak: Peak) -> List<(Finding, Text)> {
  var unnamed = copy town
  for id, junction in town.junctions {
    unnamed.set_junction(id, Junction { ..junction, name: "#{id}" })
  }

  for index in 0..town.streets.size { unnamed.rename_street(index, "A street") }

  of_plan(town, peak).map(it => {
    axis = it.street_in(town).map(index => town.streets[index].axis.name) else ""
    (it, "{peak.name} {axis} {said(unnamed, peak, [it])[0]}")
  })
}

// These may change a finding, or what's dismissed.
type FindingEdit = Edit
  where it.kind is not :regroup | :set_amber | :cross | :add_street | :protect | :unprotect

fn take_step(edit town: City, edit model: Set<Text>, peak: Peak, step: Edit) {
  match step.make(edit town, peak) {
    :dismissed(chosen) => for (it, text) in wording(town, peak) {
      if chosen.has(it) and not text.contains("Cycle too short") { model.add(text) }
    }
    :brought_back => model.retain(it => not it.starts_with(peak.name))
    else => {}
  }
}

// This has every kind of finding.
fn troubled() -> City {
  var town = sample.town()
  protect(edit town, :evening, "Orchard Cross", "Infirmary", 17)
  protect(edit town, :morning, "Ferry Landing", "Union Square", 38)
  (canal, mill) = (id_of(town, "Canal Bridge"), id_of(town, "Mill Gate"))
  quay = id_of(town, "South Quay")
  town.change_plan(:morning, it => {
    it.set_cycle(canal, 40)
    it.set_cycle(mill, 120)
    it.set_greens(quay, Greens { east_west: 80, north_south: 10 })
  })

  town
}

test "whatever the edits, a finding is dismissed for as long as its words stay the same" (
  steps: List<(Peak, FindingEdit)>,
) {
  var town = troubled(), model = Set<Text>()
  for peak in Peak.all {
    take_step(edit town, edit model, peak, Edit { kind: :dismiss_all })
  }

  for (peak, step) in steps {
    take_step(edit town, edit model, peak, step)
    forget_changed(edit town)
    now = Peak.all.flat_map(it => wording(town, it).map(worded => worded.1))
    expect Set.of(now).size == now.size
    model.retain(it => now.has(it))
    for whose in Peak.all {
      expect wording(town, whose)
        .all(((it, text)) => town.is_dismissed(whose, it) == model.has(text))

      // The red marks are those of the findings that are left.
      left = listed(town, whose, of_plan(town, whose))
      expect flagged(town, whose).keys()
        == Set.of(left.filter(it => it.kind() == :phases).map(it => it.junction())).keys()
      expect flags_a_miss(town, whose) == left.any(it => it.kind() == :missed)
    }
  }

  expect json.try_decode<City>(json.encode(town)) == town
}

test "every kind of finding is saved, and read back" {
  var town = troubled()
  for peak in Peak.all { town.dismiss(peak, of_plan(town, peak)) }
  text = json.encode(town)
  for kind in ["phases", "missed", "drift", "out_of_step", "stopped", "no_green"] {
    expect text.contains("\{\"{kind}\":")
  }

  expect json.try_decode<City>(text) == town
}
