import ./phases { Cycle, Greens }
import ./sample { id_of }
import ./street { Course, Direction }
import ./towns { protect }

const orchard = 1

fn starts(town: City, peak: Peak, names: [Str]) -> List<Int> {
  names.map(name => town.plan(peak).start_of(id_of(town, name)))
}

fn widths(town: City, peak: Peak) -> List<Int> {
  protection.standings(town, peak).map(it => Int(it.width()))
}

fn unbroken_widths(town: City, peak: Peak, index: Size) -> List<Int> {
  survey.of_street(town, peak, town.streets[index]).waves
    .map(wave => wave.unbroken_run()?.window.width else 0)
}

fn moved(before: City, after: City, peak: Peak) -> List<Id> {
  before.junctions.keys()
    .filter(id => before.plan(peak).start_of(id) != after.plan(peak).start_of(id))
}

fn ends_named(town: City, refusal: Refusal?) -> List<Text> {
  some(:in_the_way(named)) = refusal else return []
  named.map(it => "{town.junctions[it.course.first].name} to {town.junctions[it.course.last].name}")
}

test "ties chain from one protected run to the next, and nothing else moves" {
  var town = sample.town()
  protect(edit town, :evening, "North Station", "South Quay", 26)
  protect(edit town, :evening, "Union Square", "Mill Gate", 32)
  expect line_up_street(edit town, :evening, orchard, :one_way(:forward)) is none
  expect unbroken_widths(town, :evening, orchard)[0] == 32 and widths(town, :evening) == [32, 26]
  expect starts(town, :evening, ["Orchard Cross", "North Station", "Market Cross", "South Quay"])
    == [37, 15, 75, 29]
  expect starts(town, :evening, ["Mill Gate", "Canal Bridge", "Union Square"]) == [74, 34, 34]
  expect starts(town, :evening, ["Elm School", "Chapel Corner", "Ferry Landing"]) == [8, 52, 10]
}

test "a missed run ties nothing, and nor does one in the other plan" {
  var town = sample.town()
  protect(edit town, :evening, "North Station", "South Quay", 27)
  protect(edit town, :evening, "Union Square", "Mill Gate", 32)
  protect(edit town, :morning, "North Station", "Orchard Cross", 1)
  before = copy town
  expect line_up_street(edit town, :evening, orchard, :one_way(:forward)) is none
  expect moved(before, town, :evening).all(id => town.streets[orchard].has(id))
  expect widths(town, :evening) == [32, 5]
}

test "one way leaves the other way its need, and both ways is refused if it wouldn't" {
  var town = sample.town()
  protect(edit town, :morning, "Elm School", "Infirmary", 20)
  expect unbroken_widths(town, :morning, orchard) == [26, 5]
  expect line_up_street(edit town, :morning, orchard, :one_way(:backward)) is none
  expect unbroken_widths(town, :morning, orchard) == [20, 11]

  before = copy town
  refusal = line_up_street(edit town, :morning, orchard, :both_ways)
  expect ends_named(town, refusal) == ["Elm School to Infirmary"] and town == before
}

// Three runs make a loop, which ties Infirmary to Orchard Cross.
fn looped_town() -> City {
  var town = sample.town()
  (port, chapel) = (id_of(town, "Ferry Port", :evening), id_of(town, "Chapel Corner"))
  town.change_plan(:evening, it => {
    it.set_cycle(port, 80)
    it.set_offset(chapel, 0)
  })

  protect(edit town, :evening, "Orchard Cross", "Market Cross", 26)
  protect(edit town, :evening, "Market Cross", "Chapel Corner", 26)
  protect(edit town, :evening, "Infirmary", "Chapel Corner", 16)
  town
}

test "junctions of the street that are tied to each other keep their spacing" {
  var town = looped_town()
  expect widths(town, :evening) == [26, 26, 16]
  expect line_up_street(edit town, :evening, orchard, :one_way(:forward)) is none
  [cross, infirmary] = starts(town, :evening, ["Orchard Cross", "Infirmary"]) else panic("two")
  expect (infirmary - cross).floor_mod(80) == 6
  expect unbroken_widths(town, :evening, orchard)[0] == 16
    and widths(town, :evening) == [26, 26, 16]
}

test "where ties leave no window, just the runs that make them are named" {
  var town = looped_town()
  town.set_link(orchard, 3, street.Link { forward: 15 })
  protect(edit town, :evening, "Union Square", "Mill Gate", 32)
  protect(edit town, :evening, "North Station", "Orchard Cross", 1)
  before = copy town
  refusal = line_up_street(edit town, :evening, orchard, :one_way(:forward))
  expect ends_named(town, refusal) == [
    "Market Cross to Chapel Corner",
    "Orchard Cross to Market Cross",
    "Infirmary to Chapel Corner",
  ]
  expect town == before
}

test "no run is blamed where there would be no window anyway" {
  var town = looped_town()
  library = id_of(town, "Library")
  town.change_plan(:evening, it => it.set_greens(library, Greens { east_west: 1, north_south: 9 }))
  town.change_plan(:evening, it => it.set_greens(id_of(sample.town(), "Elm School"), Greens {
    east_west: 1,
    north_south: 9,
  }))

  expect line_up_street(edit town, :evening, orchard, :both_ways) == some(:no_window)
}

type Pick = Int where 0 <= it <= 239
data Wish { street: Pick, direction: Direction, first: Pick, last: Pick, spare: Pick }

const cycles: List<Cycle> = [80, 80, 80, 80, 80, 80, 40, 160, 120]

// Most of the runs are met, since a need is at most a second more than the width.
fn drawn_town(timings: [(Pick, Pick)], wishes: [Wish]) -> City {
  var town = looped_town()
  for (pick, number) in timings {
    id = town.junctions.keys()[pick % town.junctions.size]
    town.change_plan(:evening, it => {
      it.set_cycle(id, cycles[number % cycles.size])
      it.shift_start(id, number / 20)
    })
  }

  for wish in wishes {
    index = wish.street % town.streets.size
    road = copy town.streets[index]
    first = wish.first % (road.stops.size - 1)
    last = first + 1 + wish.last % (road.stops.size - 1 - first)
    course = Course {
      peak: :evening,
      direction: wish.direction,
      first: road.junction_after(first, wish.direction),
      last: road.junction_after(last, wish.direction),
    }

    width = protection.measure(town, index, Protected { course, need: 1 }).width()
    town.protect(index, Protected { course, need: max(width + 1 - wish.spare % 12, 1) })
  }

  town
}

// Returns a junction, and all that a chain of these runs joins it to.
fn tied_to(junction: Id, runs: [List<Id>]) -> List<Id> {
  var tied: List<Id> = [junction]
  for _ in runs {
    for run in runs {
      if run.any(id => tied.has(id)) { tied.append(run.filter(id => not tied.has(id))) }
    }
  }

  tied
}

fn is_wider(town: City, than: City, index: Size, direction: Direction) -> Bool {
  [now, was] = [town, than].map(it => {
    survey.of_street(it, :evening, it.streets[index]).waves[Int(direction)].runs
      .map(run => run.0.window.width)
  }) else panic("there are two")

  now.size < was.size or List.filled_by(min(now.size, was.size), at => now[at] > was[at]).has(true)
}

type Timings = List<(Pick, Pick)> where it.size <= 4

test "lining up moves ties as one, moves nothing else off the street, and misses no met run" (
  timings: Timings,
  wishes: List<Wish>,
  pick: Pick,
  goal: Goal,
) {
  before = drawn_town(timings, wishes)
  index = pick % before.streets.size
  met = protection.standings(before, :evening).filter(it => it.is_met())
  var town = copy before
  if line_up_street(edit town, :evening, index, goal) is some(refusal) {
    expect town == before
    if refusal is :in_the_way(named) {
      expect not named.is_empty() and named.all(it => met.has(it))
    }

    return
  }

  for it in protection.standings(town, :evening) {
    expect it.is_met() or not met.any(was => was.street == it.street and was.course == it.course)
  }

  (was, now) = (before.plan(:evening), town.plan(:evening))
  crossing = met
    .filter(it => it.street != index)
    .map(it => before.streets[it.street].junctions_of(it.course))
  for junction, _ in town.junctions {
    tied = tied_to(junction, crossing)
    most = if tied.any(id => town.streets[index].has(id)) { 480 } else { 1 }
    expect List.filled_by(most, seconds => seconds).any(seconds => {
      tied.all(id => now.start_of(id) == (was.start_of(id) + seconds) % was.cycle_of(id))
    })
  }

  // A second press changes nothing. With several runs on the street, it may find a wider window.
  once = copy town
  if protection.standings(town, :evening).count(it => it.is_met()) == met.size {
    expect line_up_street(edit town, :evening, index, goal) is none
    expect town == once
      or (met.count(it => it.street == index) > 1
        and goal is :one_way(direction)
        and is_wider(town, once, index, direction))
  }
}
