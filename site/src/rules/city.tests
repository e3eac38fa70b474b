import ./edits { Edit, Made }
import ./line_up
import ./retiming
import ./sample { id_of }
import ./street { Direction }
import ./survey
import ./towns { protect }

test "a new junction joins its neighbor's group in each plan, with greens that fit" {
  var town = sample.town()
  id = town.add_junction(
    Junction { name: "Pier", minimums: usual_minimums },
    id_of(town, "Ferry Landing"),
  )
  expect town.plan(:morning).nodes[id].parent == id_of(town, "Harbor East")
  expect town.plan(:evening).nodes[id].parent == id_of(town, "Ferry Port", :evening)
  expect town.plan(:evening).greens_of(id) == Greens { east_west: 48, north_south: 32 }
}

test "removing a junction takes it off both of its streets" {
  var town = sample.town()
  town.remove_junction(id_of(town, "Market Cross"))
  expect town.streets.map(road => road.stops.size) == [5, 4, 3, 2]
}

test "removing a street keeps the junctions that other streets cross" {
  var town = sample.town()
  town.remove_street(0)
  expect town.junctions.size == 8 and town.streets.map(road => road.stops.size) == [4, 4, 2]
}

test "a junction can't be on two streets that run the same way" {
  var town = sample.town()
  town.join(1, 0, id_of(town, "Mill Gate"))
  expect town == sample.town()
}

test "a city reads back from JSON, unless it has been made to break a rule" {
  text = json.encode(sample.town())
  expect json.try_decode<City>(text) == sample.town()
  for (good, bad) in [
    (`"junction":2,`, `"junction":99,`),
    (`"parent":13`, `"parent":14`),
    (`"cycle":60`, `"cycle":0`),
    (`"junctions":[[1,`, `"junctions":[[77,`),
  ] {
    expect text.contains(good) and json.try_decode<City>(text.replace(good, bad)) is none
  }
}

test "a city doesn't read with a junction twice on a street, or on two streets of one axis" {
  town = sample.town()
  text = json.encode(town)
  var accepted = 0
  for road in town.streets {
    for stop in road.stops {
      for other, junction in town.junctions {
        if other == stop.junction { continue }
        var changed = copy road
        changed.stops[road.position_of(stop.junction) else panic("it's there")].junction = other
        read = json.try_decode<City>(text.replace(json.encode(road), json.encode(changed)))

        // These are the only junctions with an axis to spare.
        is_free = if road.axis == :east_west {
          junction.name is "North Station" | "South Quay"
        } else {
          junction.name is "Mill Gate" | "Canal Bridge" | "Union Square" | "Ferry Landing"
            | "Elm School" | "Library"
        }

        expect (read is not none) == is_free
        if is_free { accepted += 1 }
      }
    }
  }

  expect accepted == 10 * 2 + 6 * 6
}

test "a junction can be added to a file that holds the largest id" {
  // The morning's Orchard corridor gives up id 17 for it.
  text = json.encode(sample.town())
    .replace("[17,", "[{Int.max_value()},")
    .replace(`"parent":17`, "\"parent\":{Int.max_value()}")
  var town = json.try_decode<City>(text) else panic("it's a city")
  expect town.add_junction(Junction { name: "Pier", minimums: usual_minimums }) == 17
}

fn protected_sample() -> City {
  var town = sample.town()
  protect(edit town, :morning, "Canal Bridge", "Union Square", 17)
  protect(edit town, :evening, "Infirmary", "Orchard Cross", 20)
  protect(edit town, :evening, "North Station", "Market Cross", 9)
  town
}

// These are the limits on the file's numbers, and some that are past them.
const odd_numbers: List<Int> = [
  -1, 0, 1, 2, 9, 13, 17, 19, 20, 240, 241, 999, 9999, Int.max_value(), Int.min_value(),
]

// Replaces the first number that begins after `from`, if there's one.
fn with_number(text: Str, from: Int, number: Int) -> Text {
  digits = ascii_set("0123456789")
  skipped = text.bytes.skip(from, digits)
  begins = skipped + (text.bytes[skipped..].find_in(digits) else return text)
  "{text[..begins]}{number}{text[text.bytes.skip(begins, digits)..]}"
}

type Damage = List<(u16, u8)> where it.size <= 3

test "a file with any numbers changed is refused, or else can be used and saved" (damage: Damage) {
  var whole = protected_sample()
  for peak in Peak.all { whole.dismiss(peak, findings.of_plan(whole, peak)) }
  var text = json.encode(whole)
  for (at, pick) in damage {
    text = with_number(text, Int(at) % text.size, odd_numbers[Int(pick) % odd_numbers.size])
  }

  var town = json.try_decode<City>(text) else return
  findings.forget_changed(edit town)
  for peak in Peak.all {
    expect survey.faults_by_junction(town, peak).size <= town.junctions.size
    for index, road in town.streets {
      var lined_up = copy town
      _ = retiming.line_up_street(edit lined_up, peak, index, :one_way(:forward))
      surveyed = survey.of_street(town, peak, road)
      expect surveyed.waves.all(
        wave => wave.breaks().is_empty() == (wave.unbroken_run() is not none)
      )
      _ = line_up.shifts(surveyed, :both_ways)
    }
  }

  town.join(0, 1, town.add_junction(Junction { name: "Pier", minimums: usual_minimums }))
  town.remove_street(1)
  expect json.try_decode<City>(json.encode(town)) == town
}

// The model keeps a run as all of its junctions, in the order that a car meets them.
data ModelRun { street: Text, peak: Peak, junctions: List<Id>, need: Int }

fn in_order(road: Street, direction: Direction) -> List<Id> {
  ids = road.stops.map(it => it.junction)
  if direction == :forward { ids } else { ids.reversed() }
}

fn as_model(town: City) -> List<ModelRun> {
  town.streets.flat_map(road => road.protected.map(run => {
    ids = in_order(road, run.course.direction)
    first = ids.find(run.course.first) else panic("its first junction is off the street")
    last = ids.find(run.course.last) else panic("its last junction is off the street")
    ModelRun {
      street: road.name,
      peak: run.course.peak,
      junctions: ids[first..last + 1],
      need: run.need,
    }
  }))
}

fn is_same_run(one: ModelRun, other: ModelRun) -> Bool {
  ModelRun { ..one, need: other.need } == other
}

// These may change a protected run, or could be thought to.
type RunEdit = Edit
  where it.kind is :protect | :unprotect | :add_junction | :leave | :delete_junction
    | :delete_street | :copy_plan

// `before` is the city that the edit was made to.
fn follow(edit model: List<ModelRun>, before: City, made: Made) {
  match made {
    :asked_to_protect(index, Protected { course, need }, was_accepted) => {
      road = before.streets[index]
      ids = in_order(road, course.direction)
      first = ids.find(course.first) else panic("it was picked from the street")
      last = ids.find(course.last) else panic("it was picked from the street")
      expect was_accepted == (first < last)
      if first >= last { return }
      run = ModelRun { street: road.name, peak: course.peak, junctions: ids[first..last + 1], need }
      model.retain(it => not is_same_run(it, run))
      model.push(run)
    }
    :unprotected(index, at) => {
      run = as_model(before).filter(it => it.street == before.streets[index].name)[at]
      model.retain(it => it != run)
    }
    :added_junction(index, at, id) => {
      ids = in_order(before.streets[index], :forward)
      if at == 0 or at == ids.size { return }
      for edit run in model {
        if run.street != before.streets[index].name { continue }
        one = run.junctions.find(ids[at - 1]) else continue
        other = run.junctions.find(ids[at]) else continue
        run.junctions.insert(max(one, other), id)
      }
    }
    :left(index, id) => for edit run in model {
      if run.street == before.streets[index].name { run.junctions.retain(it => it != id) }
    }
    :deleted_junction(id) => for edit run in model { run.junctions.retain(it => it != id) }
    :deleted_street(index) => model.retain(it => it.street != before.streets[index].name)
    else => {}
  }
}

fn tidied(model: [ModelRun]) -> List<ModelRun> {
  var kept = List<ModelRun>()
  for run in model.sorted_by(it => -it.need) {
    if run.junctions.size > 1 and not kept.any(it => is_same_run(it, run)) { kept.push(run) }
  }

  kept
}

test "whatever the edits, protected runs hold the junctions that a plain model says" (
  steps: List<(Peak, RunEdit)>,
) {
  var town = sample.town()
  protect(edit town, :morning, "Mill Gate", "Union Square", 30)
  protect(edit town, :morning, "Canal Bridge", "Union Square", 20)
  protect(edit town, :morning, "Mill Gate", "Market Cross", 40)
  protect(edit town, :evening, "Ferry Landing", "Union Square", 10)
  protect(edit town, :evening, "South Quay", "Orchard Cross", 5)
  var model = as_model(town)
  for (peak, step) in steps {
    before = copy town
    follow(edit model, before, step.make(edit town, peak))
    model = tidied(model)
    actual = as_model(town)
    expect actual.size == model.size and model.all(it => actual.has(it))
  }

  expect json.try_decode<City>(json.encode(town)) == town
}

test "two runs that become one keep the greater need, whichever shrank" {
  (outer, inner) = each((30, 20), (20, 30))
  var town = sample.town()
  protect(edit town, :morning, "Mill Gate", "Union Square", outer)
  protect(edit town, :morning, "Canal Bridge", "Union Square", inner)
  protect(edit town, :evening, "Canal Bridge", "Union Square", 99)
  town.remove_junction(id_of(town, "Mill Gate"))
  expect as_model(town).map(it => (it.junctions.size, it.need)) == [(3, 30), (3, 99)]
}

test "a file whose protected runs break the rules doesn't read" {
  var town = sample.town()
  protect(edit town, :evening, "Canal Bridge", "Union Square", 17)
  text = json.encode(town)
  run = `{"course":{"peak":"evening","direction":"forward","first":2,"last":4},"need":17}`
  expect text.contains(run) and json.try_decode<City>(text) == town
  for (good, bad) in [
    (`"need":17`, `"need":0`),
    (`"need":17`, `"need":241`),
    (`"need":17`, `"need":1.5`),
    (`"last":4`, `"last":2`),
    (`"last":4`, `"last":1`),
    (`"last":4`, `"last":9`),
    (`"first":2`, `"first":99`),
    (`"forward"`, `"backward"`),
    (`"evening"`, `"noon"`),
  ] {
    expect json.try_decode<City>(text.replace(run, run.replace(good, bad))) is none
  }

  expect json.try_decode<City>(text.replace(run, "{run},{run.replace("17", "18")}")) is none
}

test "a city from before protected runs opens with none" {
  older = json.encode(sample.town()).replace(`,"protected":[]`, "")
  expect not older.contains("protected") and json.try_decode<City>(older) == sample.town()
}
