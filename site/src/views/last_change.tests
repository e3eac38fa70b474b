import test_tabs { BrowserTab, css, open_tab }
import ../helpers {
  ask_to_protect, choose, drag_into, enter, marked_tabs, open_evening, rename, show_street,
}

with test_tabs

// Reads the whole list, with how each line is marked.
fn listed(tab: BrowserTab) -> List<Text> {
  List.filled_by(tab.count(css(".last-change li")), at => {
    line = ".last-change li:nth-child({at + 1})"
    tone = ["worse", "changed", "better"].filter(it => tab.count(css("{line}.{it}")) == 1).join(" ")
    "{tone} | {tab.texts(css("{line} :is(b, small)")).join(" | ")}"
  })
}

test "a regrouping reports what it broke on both of the junction's streets" {
  tab = open_tab("/")
  drag_into(tab, "Market Cross", "Old Town")
  notes = tab.texts(css(".last-change li"))
  expect notes[..3] == [
    "Market Cross Cycle too short for pedestrians",
    "Harbor Avenue eastbound 35 s → broken at Market Cross and Union Square",
    "Harbor Avenue westbound 28 s → broken at Market Cross and Canal Bridge",
  ]
  expect notes.any(it => it.starts_with("Station Street southbound broken at Market Cross →"))
  tab.click("Undo")
  expect tab.count(css(".last-change li")) == 0
}

test "a change that helps is shown as a gain" {
  tab = open_tab("/")
  choose(tab, "Market Cross")
  enter(tab, "Offset", "80")
  expect tab.texts(css(".last-change .worse")) == [
    "Harbor Avenue eastbound 35 s → 34 s",
    "Station Street southbound Market Cross to South Quay: 14 s → 13 s",
  ]
  expect tab.texts(css(".last-change .better")) == ["Harbor Avenue westbound 28 s → 29 s"]
}

test "a narrowed run is listed on a broken street that isn't on the chart" {
  tab = open_tab("/")
  drag_into(tab, "North Station", "Orchard")
  expect listed(tab) == [
    "worse | Station Street southbound | North Station to Orchard Cross: 14 s → 8 s",
    "worse | Station Street northbound | Orchard Cross to North Station: 12 s → 4 s",
  ]
  tab.click("Evening")
  expect listed(tab).is_empty()
}

test "a run is narrowed by a junction in its middle" {
  tab = open_evening()
  drag_into(tab, "Canal Bridge", "Orchard")
  expect listed(tab) == [
    "worse | Harbor Avenue eastbound | Mill Gate to Union Square: 26 s → 16 s",
    "worse | Harbor Avenue westbound | Union Square to Mill Gate: 32 s → 21 s",
  ]
}

test "a narrowed run comes before a widened one" {
  tab = open_evening()
  choose(tab, "Ferry Landing")
  enter(tab, "Offset", "90")
  expect listed(tab) == [
    "worse | Harbor Avenue westbound | Ferry Landing to Chapel Corner: 53 s → 43 s",
    "better | Harbor Avenue eastbound | Chapel Corner to Ferry Landing: 35 s → 45 s",
  ]
}

test "a travel time widens a run in its own direction" {
  tab = open_evening()
  enter(tab, "Eastbound time, Chapel Corner – Ferry Landing", "47")
  expect listed(tab)
    == ["better | Harbor Avenue eastbound | Chapel Corner to Ferry Landing: 35 s → 45 s"]
}

test "a direction's new break comes before its narrowed run" {
  tab = open_evening()
  choose(tab, "Orchard")
  enter(tab, "Own cycle", "90")
  expect listed(tab) == [
    "worse | Orchard Road eastbound | broken at Library → broken at Orchard Cross and Library",
    "worse | Orchard Road eastbound | Library to Infirmary: 33 s → 23 s",
    "worse | Orchard Road westbound | 32 s → broken at Orchard Cross and Elm School",
  ]
}

test "a lone junction's green gets no line, and an unbroken direction gets just one" {
  tab = open_tab("/")
  choose(tab, "Infirmary")
  enter(tab, "North–south green", "12")
  expect listed(tab).is_empty() and tab.is_enabled("Undo")
  drag_into(tab, "Union Square", "Harbor West")
  expect listed(tab) == [
    "worse | Harbor Avenue eastbound | 35 s → 5 s",
    "worse | Harbor Avenue westbound | 28 s → broken at Market Cross",
  ]
}

test "loading a city with other streets lists the runs on those that stayed" {
  tab = open_tab("/")
  drag_into(tab, "North Station", "Orchard")
  show_street(tab, "Harbor Avenue")
  tab.click("More for this street")
  tab.click("Delete this street")
  expect listed(tab).is_empty()
  tab.click("City")
  tab.click("Load the sample town")
  tab.click("Replace")
  expect listed(tab) == [
    "better | Station Street southbound | North Station to Orchard Cross: 8 s → 14 s",
    "better | Station Street northbound | Orchard Cross to North Station: 4 s → 12 s",
  ]
}

test "renaming the junction at a break lists nothing" {
  tab = open_evening()
  rename(tab, "Chapel Corner", "Chapel Green")
  expect tab.texts(css(".verdict"))[0] == "Broken at Chapel Green"
  expect listed(tab).is_empty()
}

test "a break that moves between two junctions of one name is listed" {
  tab = open_evening()
  rename(tab, "Ferry Landing", "Twin")
  rename(tab, "Chapel Corner", "Twin")
  enter(tab, "Offset", "0")
  enter(tab, "Own cycle", "80")
  expect listed(tab).has("changed | Harbor Avenue eastbound | broken at Twin → broken at Twin")
}

test "phases are listed when they stop fitting, fall short in another way, and fit again" {
  tab = open_evening()
  choose(tab, "Mill Gate")
  for (walk, line) in [
    ("17", "worse | Mill Gate | Too little time to walk"),
    ("50", "worse | Mill Gate | Cycle too short for pedestrians"),
    ("16", "better | Mill Gate | Its phases fit now"),
  ] {
    enter(tab, "Minimum walk", walk)
    expect listed(tab) == [line]
  }
}

test "undo and redo empty the list, however far they go" {
  tab = open_tab("/")
  choose(tab, "Market Cross")
  for offset in ["80", "79"] { enter(tab, "Offset", offset) }
  expect not listed(tab).is_empty()
  for step in ["Undo", "Undo", "Redo", "Redo"] {
    tab.click(step)
    expect listed(tab).is_empty()
  }
}

test "an edit that misses the other plan's protected run says so first, and marks its tab" {
  set_time_limit(120s)
  tab = open_evening()
  ask_to_protect(tab, "Station Street", "Southbound", "North Station", "South Quay", "20")
  tab.click("Morning")
  show_street(tab, "Station Street")
  enter(tab, "Southbound time, North Station – Orchard Cross", "40")
  expect listed(tab) == [
    "worse | Station Street southbound | The evening's protected run from North Station to South Quay is now missed. It has 16 s, and needs 20 s.",
    "worse | Station Street southbound | North Station to Orchard Cross: 14 s → 4 s",
  ]
  expect marked_tabs(tab) == ["Evening"]
  tab.reload()
  expect marked_tabs(tab) == ["Evening"]
}

test "a protected run is listed when it shrinks and is met, and when it goes" {
  tab = open_tab("/")
  ask_to_protect(tab, "Harbor Avenue", "Westbound", "Ferry Landing", "Union Square", "38")
  expect listed(tab).is_empty()
  for (name, line) in [
    (
      "Ferry Landing",
      "better | Harbor Avenue westbound | The protected run from Chapel Corner to Union Square is now met. It has 38 s, and needs 38 s.",
    ),
    (
      "Chapel Corner",
      "worse | Harbor Avenue westbound | The protected run from Chapel Corner to Union Square is gone. It's left without two junctions.",
    ),
  ] {
    choose(tab, name)
    tab.click("Delete {name}")
    expect listed(tab)[0] == line
  }
}

test "on a broken street, a run that gains or loses an end junction is listed under its new ends" {
  tab = open_evening()
  tab.click("Add junction")
  tab.type("Junction name", "Pier")
  tab.type("Place", "At the west end")
  tab.click("Add")
  expect listed(tab) == [
    "worse | Harbor Avenue eastbound | Pier to Union Square: 26 s → 10 s",
    "worse | Harbor Avenue westbound | Union Square to Pier: 32 s → 9 s",
  ]

  choose(tab, "Pier")
  tab.click("Delete Pier")
  expect listed(tab) == [
    "better | Harbor Avenue eastbound | Mill Gate to Union Square: 10 s → 26 s",
    "better | Harbor Avenue westbound | Union Square to Mill Gate: 9 s → 32 s",
  ]
}
