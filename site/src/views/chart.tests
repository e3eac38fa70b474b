import test_tabs { BrowserTab, css, open_tab, wait }
import ../helpers { drag_into, rename, show_street, windows }

with test_tabs

// Reads the corners of each polygon, as seconds and pixels.
fn polygons(tab: BrowserTab, wave: Str, kind: Str) -> List<List<(Int, Int)>> {
  List.filled_by(tab.count(css("g.{wave} .{kind}")), at => {
    points = tab.attribute(css("g.{wave} :nth-child({at + 1} of .{kind})"), "points")
    (points else panic("no points")).words().list().map(point => {
      [x, y] = point.split(',').list().filter_map(it => it.to_int()) else panic("not a point")
      (x, y)
    })
  })
}

// Measures each green light on the screen, as its first second, its last and its y.
fn green_lights(tab: BrowserTab, horizon: F64) -> List<(Int, Int, Int)> {
  plot = tab.bounding_box(css(".plot > svg"))
  var found = List<(Int, Int, Int)>()
  for row in 1..=tab.count(css(".bar")) {
    bar = ".plot > :nth-child({row} of .stop) .bar"
    for at in 1..=tab.count(css("{bar} .lit-green")) {
      box = tab.bounding_box(css("{bar} :nth-child({at} of .lit-green)"))
      from = (box.x - plot.x) * horizon / plot.width
      to = from + box.width * horizon / plot.width
      found.push((whole(from), whole(to), whole(box.y + box.height / 2.0 - plot.y)))
    }
  }

  found
}

fn whole(number: F64) -> Int { number.round().to_int() else panic("not a number") }

fn expect_bands_on_green(tab: BrowserTab, horizon: Int) {
  lights = green_lights(tab, F64(horizon))
  bands = polygons(tab, "forward", "band") + polygons(tab, "backward", "band")
  expect not bands.is_empty()
  for corners in bands {
    for at in 0..corners.size / 2 {
      (from, to) = (max(corners[at].0, 0), min(corners[corners.size - 1 - at].0, horizon))
      expect from >= to or lights.any(it => it.0 <= from and to <= it.1 and it.2 == corners[at].1)
    }
  }
}

test "the lights and the bands are drawn where the timings put them" {
  tab = open_tab("/")
  tab.click("3 min")
  expect tab.texts(css(".verdict"))
    == ["35 s of every 80 s, through 6 junctions", "28 s of every 80 s, through 6 junctions"]
  expect tab.texts(css(".stop-label small"))[2] == "970 m · 80 s"
  expect green_lights(tab, 180.0)[..5]
    == [(15, 55, 26), (95, 135, 26), (175, 180, 26), (0, 12, 91), (52, 92, 91)]

  eastbound = polygons(tab, "forward", "band").map(corners => corners.map(it => it.0))
  expect eastbound.has([19, 55, 97, 130, 171, 208, 243, 206, 165, 132, 90, 54])
  westbound = polygons(tab, "backward", "band").map(corners => corners.map(it => it.0))
  expect westbound.has([60, 99, 141, 176, 219, 257, 285, 247, 204, 169, 127, 88])
}

test "on the screen, no band crosses a light that isn't green" {
  set_time_limit(120s)
  tab = open_tab("/")
  tab.click("3 min")
  for peak in ["Morning", "Evening"] {
    tab.click(peak)
    for name in ["Harbor Avenue", "Orchard Road", "Station Street"] {
      show_street(tab, name)
      expect_bands_on_green(tab, 180)
    }
  }
}

test "a move between corridors on one cycle sends a run into a red light" {
  tab = open_tab("/")
  expect tab.count(css(".chart .stopped")) == 0
  drag_into(tab, "Union Square", "Harbor West")
  expect tab.texts(css(".verdict"))[1] == "Broken at Market Cross"
  expect tab.texts(css(".backward .pieces li"))
    == ["Ferry Landing to Union Square: 3 s", "Market Cross to Mill Gate: 33 s"]
  expect polygons(tab, "backward", "stopped").has([(52, 224), (87, 166), (90, 166), (55, 224)])
}

test "a move to another cycle marks the boundary on each side" {
  tab = open_tab("/")
  expect tab.count(css(".boundary")) == 0
  drag_into(tab, "Market Cross", "Old Town")
  expect windows(tab) == ["Broken", "Broken"]
  expect tab.texts(css(".boundary")) == [
    "80 s and 60 s cycles drift, and realign every 240 s",
    "60 s and 80 s cycles drift, and realign every 240 s",
  ]
  expect tab.texts(css(".stop-label .flagged")) == ["970 m · 60 s"]

  strip = tab.bounding_box(css(".boundary", showing: "80 s and 60 s"))
  top = strip.y - tab.bounding_box(css(".plot")).y
  expect (whole(top), whole(top + strip.height)) == (91, 166)
}

test "one direction can be hidden" {
  tab = open_tab("/")
  tab.click("Show Westbound")
  expect tab.count(css("g.backward .band")) == 0 and tab.count(css("g.forward .band")) > 0
}

// Every label is inside the chart, and clear of the other labels, the lights and the time axis.
fn expect_labels_clear(tab: BrowserTab) {
  chart = tab.bounding_box(css(".chart"))
  labels = tab.bounding_boxes(css(".stop-label"))
  others = tab.bounding_boxes(css(".chart :is(.plot > svg, .bar, .tick span, .axis-name)"))
  for at, label in labels {
    expect not (labels[at + 1..] + others).any(it => it.overlaps(label))
  }

  expect tab.bounding_boxes(css(".stop-label b")).all(it => it.x >= chart.x)
}

test "names made of two streets show whole" {
  tab = open_tab("/")
  tab.resize(1440, 900)
  wait(1s)
  rename(tab, "Mill Gate", "Harbor Avenue & Mill Street")
  rename(tab, "Canal Bridge", "Harbor Avenue & Canal Street")
  expect tab.count(css(".last-change li")) == 0
  expect tab.texts(css(".stop-label b"))[..2]
    == ["Harbor Avenue & Mill Street", "Harbor Avenue & Canal Street"]
  expect_labels_clear(tab)
  expect not tab.overflows_horizontally(css(".stop-label, .stop-label b"))
}
