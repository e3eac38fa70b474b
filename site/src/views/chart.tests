import json
import test_tabs { BrowserTab, css, open_tab, role, wait }
import ../helpers {
  Lit, ask_to_protect, drag_into, lights_on_screen, open_evening, polygons, rename, resize,
  show_street, whole, windows,
}
import ../rules/city { Junction, usual_minimums }
import ../rules/phases { Minimums }
import ../rules/plan { Name }
import ../rules/sample
import ../rules/street { Link }

with test_tabs

fn greens_in_every_row(tab: BrowserTab, horizon: Size) -> List<Lit> {
  rows = List.filled_by(tab.count(css(".bar")), row => row)
  rows.flat_map(row => lights_on_screen(tab, row, :green, horizon))
}

fn expect_bands_on_green(tab: BrowserTab, horizon: Size) {
  expect_on_green(
    tab,
    polygons(tab, "forward", "band") + polygons(tab, "backward", "band"),
    horizon,
  )
}

fn expect_on_green(tab: BrowserTab, bands: [List<(Int, Int)>], horizon: Size) {
  lights = greens_in_every_row(tab, horizon)
  expect not bands.is_empty()
  for corners in bands {
    for at in 0..corners.size / 2 {
      (from, to) = (max(corners[at].0, 0), min(corners[corners.size - 1 - at].0, horizon))
      expect from >= to
        or lights.any(it => it.from <= from and to <= it.to and it.y == corners[at].1)
    }
  }
}

test "the lights and the bands are drawn where the timings put them" {
  tab = open_tab("/")
  tab.click("3 min")
  expect tab.texts(css(".verdict"))
    == ["35 s of every 80 s, through 6 junctions", "28 s of every 80 s, through 6 junctions"]
  expect tab.texts(css(".stop-label small"))[2] == "970 m · 80 s"
  expect greens_in_every_row(tab, 180)[..5].map(it => (it.from, it.to, it.y))
    == [(15, 55, 26), (95, 135, 26), (175, 180, 26), (0, 12, 91), (52, 92, 91)]

  eastbound = polygons(tab, "forward", "band").map(corners => corners.map(it => it.0))
  expect eastbound.has([19, 55, 97, 130, 171, 208, 243, 206, 165, 132, 90, 54])
  westbound = polygons(tab, "backward", "band").map(corners => corners.map(it => it.0))
  expect westbound.has([60, 99, 141, 176, 219, 257, 285, 247, 204, 169, 127, 88])
}

test "on the screen, no band crosses a light that isn't green" {
  set_time_limit(120s)
  tab = open_tab("/")
  tab.click("3 min")
  for peak in ["Morning", "Evening"] {
    tab.click(peak)
    for name in ["Harbor Avenue", "Orchard Road", "Station Street"] {
      show_street(tab, name)
      expect_bands_on_green(tab, 180)
    }
  }
}

test "a move between corridors on one cycle sends a run into a red light" {
  tab = open_tab("/")
  expect tab.count(css(".chart .stopped")) == 0
  drag_into(tab, "Union Square", "Harbor West")
  expect tab.texts(css(".verdict"))[1] == "Broken at Market Cross"
  expect tab.texts(css(".backward .pieces li"))
    == ["Ferry Landing to Union Square: 3 s", "Market Cross to Mill Gate: 33 s"]
  expect polygons(tab, "backward", "stopped").has([(52, 224), (87, 166), (90, 166), (55, 224)])
}

test "a move to another cycle marks the boundary on each side" {
  tab = open_tab("/")
  expect tab.count(css(".boundary")) == 0
  drag_into(tab, "Market Cross", "Old Town")
  expect windows(tab) == ["Broken", "Broken"]
  expect tab.texts(css(".boundary")) == [
    "80 s and 60 s cycles drift, and realign every 240 s",
    "60 s and 80 s cycles drift, and realign every 240 s",
  ]
  expect tab.texts(css(".stop-label .flagged")) == ["970 m · 60 s"]

  strip = tab.bounding_box(css(".boundary", showing: "80 s and 60 s"))
  top = strip.y - tab.bounding_box(css(".plot")).y
  expect (whole(top), whole(top + strip.height)) == (91, 166)
}

test "one direction can be hidden" {
  tab = open_tab("/")
  tab.click("Show Westbound")
  expect tab.count(css("g.backward .band")) == 0 and tab.count(css("g.forward .band")) > 0
}

// Every label is inside the panel, and clear of the other labels, the lights and the time axis.
fn expect_labels_clear(tab: BrowserTab) {
  panel = tab.bounding_box(css(".panel:has(.chart)"))
  labels = tab.bounding_boxes(css(".stop-label"))
  others = tab.bounding_boxes(css(".chart :is(.plot > svg, .bar, .tick span, .axis-name)"))
  for at, label in labels {
    expect not (labels[at + 1..] + others).any(it => it.overlaps(label))
    expect label.x > panel.x
  }
}

test "names made of two streets show whole" {
  tab = open_tab("/")
  resize(tab, 1440, 900)
  rename(tab, "Mill Gate", "Harbor Avenue & Mill Street")
  rename(tab, "Canal Bridge", "Harbor Avenue & Canal Street")
  expect tab.count(css(".last-change li")) == 0
  expect tab.texts(css(".stop-label b"))[..2]
    == ["Harbor Avenue & Mill Street", "Harbor Avenue & Canal Street"]
  expect_labels_clear(tab)
  expect not tab.overflows_horizontally(css(".stop-label, .stop-label b"))
}

// Opens Harbor Avenue with these six names, and its first five rows as close as rows can be. Each
// junction is flagged, which makes its label as large as it gets.
fn open_crowded(names: [Name], width: Int) -> BrowserTab {
  var town = sample.town()
  for at, name in names {
    minimums = Minimums { ..usual_minimums, walk: 99 }
    town.set_junction(town.streets[0].stops[at].junction, Junction { name, minimums })
    town.set_link(0, at, Link { meters: if at < 5 { 1 } else { 9999 } })
  }

  tab = open_tab("/")
  tab.store(:local, "city", json.encode(town))
  resize(tab, width, 900)
  expect tab.texts(css(".stop-label b")) == names
  tab
}

test "ordinary names of up to 30 characters show whole" {
  set_time_limit(120s)
  names = [
    "Avenue 1 & 19 Street Northeast", "Commonwealth & Woodward Avenue",
    "MEADOWBROOK ROAD & MAIN STREET", "Oberwaldmannsdorferhauptstraße",
    "Champs-Élysées / Rue Montaigne", "Широкая улица и Большое шоссе.",
  ]
  length = each(6, 14, 22, 30)
  tab = open_crowded(names.map(it => Name(it.first_chars(length).trim())), 1440)
  expect_labels_clear(tab)
  expect not tab.overflows_horizontally(css(".stop-label, .stop-label b"))
}

test "at any width the longest names leave room for the lights, and show whole when pointed at" {
  set_time_limit(120s)
  names = List.filled_by(6, at => Name("W".repeat(10 + at * 10)))
  width = each(360, 760, 1120, 1440)
  tab = open_crowded(names, width)
  expect_labels_clear(tab)
  expect tab.bounding_box(css(".plot > svg")).width > tab.bounding_box(css(".chart")).width / 2.0
  for name in names {
    tab.hover(css(".stop-label b", text: name))
    wait(1s)
    expect tab.texts(role(:tooltip)) == [name]
    tip = tab.bounding_box(role(:tooltip))
    expect 0.0 <= tip.x and tip.x + tip.width <= F64(width)
    expect not tab.overflows_horizontally(css("html, [role=tooltip]"))
  }
}

test "beside long names, the lights, bands, boundaries and cars share one time axis" {
  set_time_limit(120s)
  tab = open_evening()
  tab.click("3 min")
  rename(tab, "Canal Bridge", "Harbor Avenue & Canal Street")
  expect_bands_on_green(tab, 180)
  tab.click("Drive")
  axis = tab.bounding_box(css(".plot > svg"))
  for part in [".bar", ".boundary", ".overlay"] {
    expect tab.bounding_boxes(css(part)).all(it => it.x == axis.x and it.width == axis.width)
  }

  ticks = tab.bounding_boxes(css(".tick"))
  expect ticks[0].x == axis.x and ticks[tick_count].x == axis.x + axis.width
}

fn choose_run(tab: BrowserTab, ends: Str) { tab.click(css(".protected-runs .note", showing: ends)) }

test "choosing a protected run marks its own window, on green, on its street's chart" {
  set_time_limit(120s)
  tab = open_evening()
  tab.click("3 min")
  ask_to_protect(tab, "Orchard Road", "Eastbound", "Orchard Cross", "Infirmary", "17")
  ask_to_protect(tab, "Harbor Avenue", "Westbound", "Market Cross", "Mill Gate", "5")
  show_street(tab, "Station Street")
  expect tab.count(css(".marked")) == 0

  // Orchard Cross is green from 58 to 90, and Library, 33 s on, from 102 to 140. Infirmary, 37 s
  // after that, is green from 144 to 182.
  choose_run(tab, "Orchard Cross to Infirmary")
  marked = polygons(tab, "chosen", "marked")
  expect marked.map(corners => corners.map(it => it.0)).has([74, 107, 144, 160, 123, 90])
  expect_on_green(tab, marked, 180)

  choose_run(tab, "Market Cross to Mill Gate")
  tab.click("Show Westbound")
  expect_on_green(tab, polygons(tab, "chosen", "marked"), 180)
  expect polygons(tab, "chosen", "marked")[0].map(it => it.1) == [166, 91, 26, 26, 91, 166]

  tab.click("Morning")
  expect tab.count(css(".marked")) == 0
  tab.click("Evening")
  choose_run(tab, "Market Cross to Mill Gate")
  expect tab.count(css(".marked")) == 0
}

test "a protected run with no window gets no mark, and the chart says why" {
  tab = open_evening()
  for (road, heading, from, to, why) in [
    (
      "Harbor Avenue",
      "Eastbound",
      "Union Square",
      "Chapel Corner",
      "its cycles don't keep in step",
    ),
    ("Orchard Road", "Eastbound", "Elm School", "Library", "no car meets green"),
  ] {
    ask_to_protect(tab, road, heading, from, to, "1")
    choose_run(tab, "{from} to {to}")
    expect tab.has_text(css(".marked-note"), why) and tab.count(css(".marked")) == 0
  }
}
