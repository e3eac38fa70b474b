// Enters a street, measures what the page draws, and compares that with a model of the lights.
import json
import random
import test_tabs { BrowserTab, css, open_tab }
import ../helpers { boxes, figures, lights_on_screen, polygons, second_at, whole }
import ../rules/city { City, Peak }
import ../rules/phases { Amber, Axis, Cycle, Green, Greens, Minimums }
import ../rules/plan { Node, Offset }
import ../rules/runs { Run }
import ../rules/signal { Light }
import ../rules/street { Direction, Link, Travel }
import ../rules/survey { Wave }
import ../rules/towns { Pier, quay }
import ../rules/window { Gate }

with test_tabs

// Every junction is in one corridor of one district.
const district_offset = 170
const corridor_offset = 23
const least = Minimums { east_west: 8, north_south: 6, walk: 5, amber: 3 }

// This is what's entered for one junction, and for the road that leads to it.
data Entry {
  cycle: Cycle,
  offset: Offset,
  greens: (Green, Green),
  amber: Amber = 3,
  travel: (Travel, Travel) = (25, 31),
}

fn Entry.pier(self) -> Pier {
  Pier {
    cycle: @cycle,
    offset: @offset,
    greens: Greens { east_west: @greens.0, north_south: @greens.1 },
    minimums: Minimums { ..least, amber: @amber },
    link: Link { forward: @travel.0, backward: @travel.1 },
  }
}

fn put_in_a_corridor(edit town: City, peak: Peak) {
  (district, junctions) = (town.unused_id(), town.junctions.keys())
  corridor = district + 1
  town.change_plan(peak, it => {
    it.add(district, Node { role: :district("Port"), offset: district_offset })
    it.add(corridor, Node { role: :corridor("Docks"), parent: district, offset: corridor_offset })
    for id in junctions { it.move(id, corridor) }
  })
}

fn Entry.start(self) -> Int { (district_offset + corridor_offset + @offset) % @cycle }

// Lays the phases out a second at a time. A green stops when only the ambers still fit.
fn Entry.one_cycle(self, axis: Axis) -> List<Light> {
  var seconds = List<Light>()
  for (served, green, ambers_left) in [
    (Axis.east_west, @greens.0, 2),
    (Axis.north_south, @greens.1, 1),
  ] {
    for _ in 0..green {
      if seconds.size + ambers_left * @amber < @cycle {
        seconds.push(if served == axis { :green } else { :red })
      }
    }

    for _ in 0..@amber {
      seconds.push(if served == axis { :amber } else { :red })
    }
  }

  while seconds.size < @cycle { seconds.push(:red) }
  seconds
}

fn Entry.lights(self, axis: Axis, from: Int, to: Int) -> List<Light> {
  seconds = @one_cycle(axis)
  List.filled_by(to - from, at => seconds[(from + at - @start()).floor_mod(@cycle)])
}

// No two lights of a row may cover the same second.
fn light_in_each_second(tab: BrowserTab, row: Int, horizon: Size) -> List<Light?> {
  var seconds = List<Light?>.filled(horizon, none)
  for light in Light.all {
    for lit in lights_on_screen(tab, row, light, horizon) {
      for second in lit.from..lit.to {
        expect seconds[second] is none
        seconds[second] = light
      }
    }
  }

  seconds
}

// Each number on the axis is the second that it stands under.
fn expect_time_axis(tab: BrowserTab, horizon: Size) {
  plot = tab.bounding_box(css(".plot > svg"))
  seconds = boxes(tab, ".tick").map(it => second_at(plot, it.x, horizon))
  expect seconds.last() == horizon and tab.texts(css(".tick")) == seconds.map(it => "{it}")
}

// A band is at one row of lights from second `from` until `to`.
data Crossing { row: Int, from: Int, to: Int }

// Returns each band's crossings, having checked that it's drawn to the same scale as the lights.
fn bands(tab: BrowserTab, direction: Direction, kind: Str, horizon: Size) -> List<List<Crossing>> {
  plot = tab.bounding_box(css(".plot > svg"))
  levels = tab.bounding_boxes(css(".bar")).map(it => whole(it.y + it.height / 2.0 - plot.y))
  outlines = boxes(tab, "g.{direction.name} .{kind}")
  var drawn = List<List<Crossing>>()
  for index, corners in polygons(tab, direction.name, kind) {
    (box, last) = (outlines[index], corners.size / 2 - 1)
    edges = [box.x, box.x + box.width].map(x => second_at(plot, x, horizon))
    expect edges == [corners[0].0, corners[last + 1].0]
    expect [whole(box.y - plot.y), whole(box.y + box.height - plot.y)]
      == [corners[0].1, corners[last].1].sorted()

    var crossings = List<Crossing>()
    for at in 0..=last {
      ((from, y), (to, same_y)) = (corners[at], corners[corners.size - 1 - at])
      expect y == same_y
      crossings.push(Crossing { row: levels.find(y) else panic("it isn't on a row"), from, to })
    }

    drawn.push(crossings)
  }

  drawn
}

fn expect_travel_times(band: [Crossing], direction: Direction, entries: [Entry]) {
  for at in 1..band.size {
    left = band[at - 1]
    (step, seconds) = match direction {
      :forward => (1, entries[left.row + 1].travel.0)
      :backward => (-1, entries[left.row].travel.1)
    }

    expect band[at]
      == Crossing { row: left.row + step, from: left.from + seconds, to: left.to + seconds }
  }
}

// Tries every period that could matter, and keeps those in which some car is on the chart.
fn repeats_in_view(run: Run, last: Gate, horizon: Size) -> List<(Int, Int)> {
  var repeats = List<(Int, Int)>()
  for turns in -100..100 {
    from = run.window.from + turns * run.period
    if from + run.gates[0].reach < horizon and from + run.window.width + last.reach > 0 {
      repeats.push((from + last.reach, from + run.window.width + last.reach))
    }
  }

  repeats
}

fn expect_bands(tab: BrowserTab, axis: Axis, entries: [Entry], wave: Wave, horizon: Size) {
  var arrivals = List<(Int, Int)>(), stopped_arrivals = List<(Int, Int)>()
  for band in bands(tab, wave.direction, "band", horizon) {
    expect_travel_times(band, wave.direction, entries)
    expect band.all(it => entries[it.row].lights(axis, it.from, it.to).all(lit => lit == :green))
    arrivals.push((band[band.size - 1].from, band[band.size - 1].to))
  }

  for band in bands(tab, wave.direction, "stopped", horizon) {
    expect_travel_times(band, wave.direction, entries)
    expect not entries[band[1].row].lights(axis, band[1].from, band[1].to).has(:green)
    stopped_arrivals.push((band[1].from, band[1].to))
  }

  // A chart with no bands would pass the rest, so each window that the rules found has to show.
  expect arrivals == wave.runs
    .filter(it => it.0.gates.size > 1)
    .flat_map(it => repeats_in_view(it.0, wave.gates[it.0.last()], horizon))
  expect stopped_arrivals
    == wave.runs
      .filter(it => it.1 == :red_light and it.0.window.width > 0)
      .flat_map(it => repeats_in_view(it.0, wave.gates[it.0.last() + 1], horizon))
}

fn Entry.needs(self) -> Int {
  least.east_west + least.north_south + least.walk + 2 * @amber
}

fn Entry.fault_count(self) -> Int {
  if @cycle < @needs() { return 1 }
  lights = Axis.all.map(axis => @one_cycle(axis))
  greens = lights.map(seconds => Int(seconds.count(it => it == :green)))
  walk = @cycle - lights.sum(seconds => seconds.count(it => it != :red))
  [walk < least.walk, greens[0] < least.east_west, greens[1] < least.north_south].count(it => it)
}

// A flag shows in the outline, on the chart and on the map, and each fault has a finding.
fn expect_flags(tab: BrowserTab, entries: [Entry]) {
  var flagged = List<Text>(), faults = List<Text>(), too_short = List<Text>()
  for row, entry in entries {
    is_flagged = entry.fault_count() > 0
    if is_flagged { flagged.push("Pier {row}") }
    for _ in 0..entry.fault_count() { faults.push("Pier {row}") }
    expect (tab.count(css(".lamp.short[data-tip='Pier {row}']")) == 1) == is_flagged
    if entry.cycle < entry.needs() {
      too_short.push(
        "Pier {row} Cycle too short for pedestrians. "
          + "The minimum phases need {entry.needs()} s, and the cycle is {entry.cycle} s."
      )
    }
  }

  for place in [".entry:has(.flag) .name", ".stop-label:has(.flagged) b"] {
    expect tab.texts(css(place)) == flagged
  }

  expect tab.texts(css(".note.phases b")) == faults
  expect tab.texts(css(".findings .note")).filter(it => it.contains("too short")) == too_short
}

// Hatching fills the road between two cycles that drift, and no band goes into it.
fn expect_boundaries(tab: BrowserTab, entries: [Entry]) {
  levels = tab.bounding_boxes(css(".bar")).map(it => whole(it.y + it.height / 2.0))
  var drifting = List<(Int, Int)>(), in_step = List<(Int, Int)>(), titles = List<Text>()
  for row in 1..entries.size {
    (before, after) = (entries[row - 1].cycle, entries[row].cycle)
    if max(before, after) % min(before, after) != 0 {
      drifting.push((levels[row - 1], levels[row]))
      titles.push("Pier {row - 1} to Pier {row}")
    } else if before != after {
      in_step.push((levels[row - 1], levels[row]))
    }
  }

  expect heights(tab, ".boundary.drifts") == drifting
  expect heights(tab, ".boundary:not(.drifts)") == in_step
  expect tab.texts(css(".note.drift b")).filter(it => it.starts_with("Pier")) == titles
  for (top, bottom) in heights(tab, ".chart :is(.band, .stopped)") {
    expect drifting.all(it => bottom <= it.0 or it.1 <= top)
  }
}

fn heights(tab: BrowserTab, selector: Str) -> List<(Int, Int)> {
  boxes(tab, selector).map(it => (whole(it.y), whole(it.y + it.height)))
}

// Each break that the rules found is on its direction's card and on the map, and each stop is in
// the findings.
fn expect_breaks(tab: BrowserTab, wave: Wave) {
  var names = List<Text>(), stops = List<Text>(), lanes = List<Text>()
  rows = List.filled_by(wave.gates.size, row => "Pier {row}")
  in_order = if wave.direction == :forward { rows } else { rows.reversed() }
  for (run, ending) in wave.runs {
    for _ in 1..run.gates.size { lanes.push("flows") }
    if ending == :end_of_street { continue }
    lanes.push(if ending == :drift { "drifts" } else { "stopped" })
  }

  for broken in wave.breaks() {
    names.push(in_order[broken.at])
    match broken.cause {
      :no_green => stops.push("{in_order[broken.at]} never turns green.")
      :red_light(from) =>
        stops.push("The run from {in_order[from]} is stopped at {in_order[broken.at]}.")
      :drift(_) => {}
    }
  }

  way = wave.direction.name
  verdict = tab.texts(css(".{way} .verdict"))[0].replace(" and ", ", ")
  expect verdict
    == if wave.runs is [(run, _)] {
      "{run.window.width} s of every {run.period} s, through {in_order.size} junctions"
    } else {
      "Broken at {names.join(", ")}"
    }

  expect stops.all(it => tab.texts(css(".note.red_light small")).has(it))
  expect tab.count(css(".road line.{way}")) == lanes.size
  for at, lane in lanes {
    expect tab.count(css(".road :nth-child({at + 1} of .{way}).{lane}")) == 1
  }
}

fn expect_page_as_entered(
  tab: BrowserTab,
  axis: Axis,
  entries: [Entry],
  minutes: Size,
  peak: Peak = :morning,
) {
  var town = quay(entries.map(it => it.pier()), peak: peak, axis: axis)
  put_in_a_corridor(edit town, peak)
  tab.store(:local, "city", json.encode(town))
  tab.click(css("[role=tab]", showing: peak.label))
  tab.click("{minutes} min")
  horizon = minutes * 60
  expect_time_axis(tab, horizon)
  for row, entry in entries {
    expect figures(tab, "Pier {row}") == "{entry.cycle} +{entry.offset} {entry.start()}"
    expect light_in_each_second(tab, row, horizon)
      == entry.lights(axis, 0, horizon).map(it => some(it))
  }

  expect_flags(tab, entries)
  expect_boundaries(tab, entries)
  for wave in survey.of_street(town, peak, town.streets[0]).waves {
    expect_bands(tab, axis, entries, wave, horizon)
    expect_breaks(tab, wave)
  }
}

test "a run through half and third cycles is drawn on green, at each scale" {
  set_time_limit(120s)
  tab = open_tab("/")
  entries = [
    Entry { cycle: 120, offset: 0, greens: (50, 45) },
    Entry { cycle: 60, offset: 30, greens: (25, 22), travel: (28, 41) },
    Entry { cycle: 120, offset: 75, greens: (55, 45), amber: 5, travel: (40, 19) },
    Entry { cycle: 40, offset: 999, greens: (18, 16), amber: 0, travel: (333, 64) },
  ]
  for axis in Axis.all {
    for minutes in [3, 6, 12] { expect_page_as_entered(tab, axis, entries, minutes) }
    expect tab.has_text(css(".forward .verdict"), "of every 120 s, through 4 junctions")
  }
}

test "a band keeps to a green that's cut, and none crosses one that's cut to nothing" {
  set_time_limit(120s)
  tab = open_tab("/")
  entries = [
    Entry { cycle: 60, offset: 0, greens: (20, 30) },
    Entry { cycle: 60, offset: 5, greens: (40, 40) },
    Entry { cycle: 60, offset: 40, greens: (240, 20), amber: 9 },
  ]

  // Going east, cars leave in seconds 13 to 33. The last green is cut to 53 to 95, 50 seconds on.
  expect_page_as_entered(tab, :east_west, entries, 3)
  expect tab.texts(css(".forward .pieces li")) == ["Pier 0 to Pier 2: 20 s"]

  // Going south, the second green is cut to 14 s, and the third to nothing.
  expect_page_as_entered(tab, :north_south, entries, 3)
  expect tab.texts(css(".forward .pieces li")) == ["Pier 0 to Pier 1: 14 s"]
  expect tab.texts(css(".forward .verdict")) == ["Broken at Pier 2"]
}

test "the dashed bands reach their stop, even if they set off before the chart begins" {
  tab = open_tab("/")
  entries = [
    Entry { cycle: 60, offset: 0, greens: (20, 20) },
    Entry { cycle: 60, offset: 50, greens: (20, 20), travel: (200, 10) },
  ]
  expect_page_as_entered(tab, :east_west, entries, 3)

  // Cars leave in seconds 13 to 33 of each minute, and get there 200 seconds later.
  expect bands(tab, :forward, "stopped", 180).map(it => it[1].from) == [33, 93, 153, 213, 273, 333]
}

test "in either plan, cycles that are too short or that drift are marked everywhere" {
  set_time_limit(120s)
  entries = [
    Entry { cycle: 120, offset: 0, greens: (60, 30) },
    Entry { cycle: 40, offset: 25, greens: (20, 9) },
    Entry { cycle: 60, offset: 50, greens: (30, 20) },
    Entry { cycle: 25, offset: 0, greens: (8, 6) },
    Entry { cycle: 24, offset: 0, greens: (8, 6) },
  ]
  expect_page_as_entered(
    open_tab("/"),
    :east_west,
    entries,
    3,
    peak: each(Peak.morning, Peak.evening),
  )
}

// Each street takes its cycles from one of these. Some go into others, and some drift.
const cycle_families: List<List<Cycle>> = [[60], [40, 80, 240], [20, 40, 60, 120], [20, 61]]

// The greens are near half the cycle, so that runs are long and the second green is often cut.
fn drawn_street(seed: Int) -> List<Entry> {
  var rng = random.new(u64(seed)), entries = List<Entry>()
  cycles = cycle_families[seed % cycle_families.size]
  for _ in 0..2 + rng.below(4) {
    cycle = cycles[rng.below(cycles.size)]
    entries.push(Entry {
      cycle,
      offset: rng.below(1000),
      greens: (cycle / 4 + rng.below(cycle / 2), cycle / 4 + rng.below(cycle / 2)),
      amber: rng.below(10),
      travel: (1 + rng.below(150), 1 + rng.below(150)),
    })
  }

  entries
}

// Each run takes seconds in Chromium, which is too slow for hundreds of generated streets.
test "on streets drawn at random, the page follows what was entered" {
  set_time_limit(120s)
  entries = drawn_street(each(0..12))
  tab = open_tab("/")
  expect_page_as_entered(tab, :east_west, entries, 3)
  expect_page_as_entered(tab, :north_south, entries, 3, peak: :evening)
}
