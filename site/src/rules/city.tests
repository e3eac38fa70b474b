import ./line_up
import ./sample { id_of }
import ./survey

test "a new junction joins its neighbor's group in each plan, with greens that fit" {
  var town = sample.town()
  id = town.add_junction(
    Junction { name: "Pier", minimums: usual_minimums },
    id_of(town, "Ferry Landing"),
  )
  expect town.plan(:morning).nodes[id].parent == id_of(town, "Harbor East")
  expect town.plan(:evening).nodes[id].parent == id_of(town, "Ferry Port", :evening)
  expect town.plan(:evening).greens_of(id) == Greens { east_west: 48, north_south: 32 }
}

test "removing a junction takes it off both of its streets" {
  var town = sample.town()
  town.remove_junction(id_of(town, "Market Cross"))
  expect town.streets.map(road => road.stops.size) == [5, 4, 3, 2]
}

test "removing a street keeps the junctions that other streets cross" {
  var town = sample.town()
  town.remove_street(0)
  expect town.junctions.size == 8 and town.streets.map(road => road.stops.size) == [4, 4, 2]
}

test "a junction can't be on two streets that run the same way" {
  var town = sample.town()
  town.join(1, 0, id_of(town, "Mill Gate"))
  expect town == sample.town()
}

test "a city reads back from JSON, unless it has been made to break a rule" {
  text = json.encode(sample.town())
  expect json.try_decode<City>(text) == sample.town()
  for (good, bad) in [
    (`"junction":2,`, `"junction":99,`),
    (`"parent":13`, `"parent":14`),
    (`"cycle":60`, `"cycle":0`),
    (`"junctions":[[1,`, `"junctions":[[77,`),
  ] {
    expect text.contains(good) and json.try_decode<City>(text.replace(good, bad)) is none
  }
}

test "a city doesn't read with a junction twice on a street, or on two streets of one axis" {
  town = sample.town()
  text = json.encode(town)
  var accepted = 0
  for road in town.streets {
    for stop in road.stops {
      for other, junction in town.junctions {
        if other == stop.junction { continue }
        var changed = copy road
        changed.stops[road.position_of(stop.junction) else panic("it's there")].junction = other
        read = json.try_decode<City>(text.replace(json.encode(road), json.encode(changed)))

        // These are the only junctions with an axis to spare.
        is_free = if road.axis == :east_west {
          junction.name is "North Station" | "South Quay"
        } else {
          junction.name is "Mill Gate" | "Canal Bridge" | "Union Square" | "Ferry Landing"
            | "Elm School" | "Library"
        }

        expect (read is not none) == is_free
        if is_free { accepted += 1 }
      }
    }
  }

  expect accepted == 10 * 2 + 6 * 6
}

test "a junction can be added to a file that holds the largest id" {
  // The morning's Orchard corridor gives up id 17 for it.
  text = json.encode(sample.town())
    .replace("[17,", "[{Int.max_value()},")
    .replace(`"parent":17`, "\"parent\":{Int.max_value()}")
  var town = json.try_decode<City>(text) else panic("it's a city")
  expect town.add_junction(Junction { name: "Pier", minimums: usual_minimums }) == 17
}

const sample_text = json.encode(sample.town())

// These are the limits on the file's numbers, and some that are past them.
const odd_numbers: List<Int> = [
  -1, 0, 1, 2, 9, 13, 17, 19, 20, 240, 241, 999, 9999, Int.max_value(), Int.min_value(),
]

// Replaces the first number that begins after `from`, if there's one.
fn with_number(text: Str, from: Int, number: Int) -> Text {
  digits = ascii_set("0123456789")
  skipped = text.bytes.skip(from, digits)
  begins = skipped + (text.bytes[skipped..].find_in(digits) else return text)
  "{text[..begins]}{number}{text[text.bytes.skip(begins, digits)..]}"
}

type Damage = List<(u16, u8)> where it.size <= 3

test "a file with any numbers changed is refused, or else can be used and saved" (damage: Damage) {
  var text: Text = sample_text
  for (at, pick) in damage {
    text = with_number(text, Int(at) % text.size, odd_numbers[Int(pick) % odd_numbers.size])
  }

  var town = json.try_decode<City>(text) else return
  for peak in Peak.all {
    expect survey.shortfalls(town, peak).size <= town.junctions.size
    for road in town.streets {
      found = survey.of_street(town, peak, road)
      expect found.waves.all(wave => wave.breaks().is_empty() == (wave.unbroken_run() is not none))
      _ = line_up.shifts(found, :both_ways)
    }
  }

  town.join(0, 1, town.add_junction(Junction { name: "Pier", minimums: usual_minimums }))
  town.remove_street(1)
  expect json.try_decode<City>(json.encode(town)) == town
}
