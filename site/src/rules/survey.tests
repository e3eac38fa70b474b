import ./phases { Cycle, Greens }
import ./sample { id_of }

fn unbroken_windows(town: City, peak: Peak, index: Size) -> List<(Int, Int)?> {
  of_street(town, peak, town.streets[index]).waves.map(wave => {
    run = try wave.unbroken_run()
    some((run.window.from, Int(run.window.width)))
  })
}

test "Harbor Avenue has a window each way in the morning" {
  // Eastbound, Union Square opens last, at 19, and Market Cross closes first, at 54.
  // Westbound, Market Cross opens last, at 60, and Ferry Landing closes first, at 88.
  expect unbroken_windows(sample.town(), :morning, 0) == [some((19, 35)), some((60, 28))]
}

test "moving Market Cross to Old Town breaks that, and leaves its pedestrians short" {
  var town = sample.town()
  (market, old_town) = (id_of(town, "Market Cross"), id_of(town, "Old Town"))
  expect faults_by_junction(town, :morning).keys() == [id_of(town, "Elm School")]

  town.change_plan(:morning, timing => { timing.move(market, old_town) })
  expect unbroken_windows(town, :morning, 0) == [none, none]
  expect of_street(town, :morning, town.streets[0]).boundaries.map(it => it.0) == [2, 3]
  expect faults_by_junction(town, :morning).get(market) is some([:cycle_too_short(62)])
  expect faults_by_junction(town, :evening).is_empty()
}

test "the cross street's green starts after the first amber, and is cut to leave room for its own" {
  var town = sample.town()
  mill = id_of(town, "Mill Gate")
  expect signal_at(town, :morning, mill, :north_south)
    == Signal { cycle: 80, start: 58, green: 18, amber: 3 }

  // Its greens are 40 s and 18 s, and it starts at second 15.
  for (cycle, east_west, north_south) in [(60, 40, 14), (40, 34, 0)] {
    town.change_plan(:morning, timing => timing.set_cycle(mill, Cycle.of(cycle)))
    expect Axis.all
        .map(axis => signal_at(town, :morning, mill, axis))
        .map(it => (it.start, Int(it.green)))
      == [(15, east_west), (18 + east_west, north_south)]
  }
}

test "a light with no green in the middle of a street is one break" {
  var town = sample.town()
  market = id_of(town, "Market Cross")
  town.change_plan(:evening, it => it.set_greens(market, Greens { east_west: 80, north_south: 26 }))
  expect of_street(town, :evening, town.streets[2]).waves.map(it => it.breaks())
    == [[Break { at: 2, cause: :no_green }], [Break { at: 1, cause: :no_green }]]
}
