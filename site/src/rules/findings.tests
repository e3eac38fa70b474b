import ../words
import ./city { Junction }
import ./sample { id_of }

fn said(town: City, peak: Peak, found: [Finding]) -> List<Text> {
  found.map(it => "{words.finding_title(town, it)}: {words.about_finding(town, peak, it)}")
}

test "the sample's evening has two drifts and two stops" {
  town = sample.town()
  expect said(town, :evening, of_plan(town, :evening)) == [
    "Union Square to Chapel Corner: 80 s and 100 s cycles drift, and realign every 400 s.",
    "Infirmary to Chapel Corner: 80 s and 100 s cycles drift, and realign every 400 s.",
    "Orchard Road eastbound: The run from Elm School is stopped at Library.",
    "Station Street northbound: The run from South Quay is stopped at North Station.",
  ]
}

test "findings are the same after renaming, and after an earlier street is deleted" {
  var town = sample.town()
  before = of_plan(town, :evening)
  id = id_of(town, "Library")
  town.set_junction(id, Junction { ..town.junctions[id], name: "Old Library" })
  town.rename_street(1, "Orchard Way")
  expect of_plan(town, :evening) == before
  town.remove_street(0)
  expect of_plan(town, :evening) == before[1..]
  expect before[1..].map(it => it.street_in(town)) == [2, 0, 1]
}

// Chapel Corner and Union Square are then neighbors on two streets.
fn crossing_twice() -> City {
  var town = sample.town()
  town.leave(3, id_of(town, "Infirmary"))
  town.join(3, 0, id_of(town, "Union Square"))
  town
}

test "two streets that drift between the same junctions have a finding each" {
  town = crossing_twice()
  [one, other, ..] = of_plan(town, :evening) else panic("there are four")
  expect said(town, :evening, [one]) == said(town, :evening, [other]) and one != other
  expect one.street_in(town) == 0 and other.street_in(town) == 3
}
