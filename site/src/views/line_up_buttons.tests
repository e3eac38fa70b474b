import test_tabs { BrowserTab, css, open_tab }
import ../helpers {
  ask_to_protect, choose, drag_into, enter, enter_along_orchard_road, figures, open_evening,
  protected_runs, show_street, windows,
}

with test_tabs

test "lining up mends a run that a regrouping broke" {
  tab = open_tab("/")
  drag_into(tab, "Union Square", "Harbor West")
  tab.click("Westbound")
  expect windows(tab)[1] == "36 s" and figures(tab, "Mill Gate") == "80 +0 15"
  tab.click("Westbound")
  expect tab.is_visible("The greens are lined up that way already.")
}

test "a north–south street is lined up by its own greens" {
  tab = open_evening()
  show_street(tab, "Station Street")
  tab.click("Northbound")
  expect windows(tab)[1] == "26 s"
}

test "when no offsets can serve both ways, none is changed" {
  tab = open_tab("/")
  for name in ["Mill Gate", "Union Square"] {
    choose(tab, name)
    enter(tab, "East–west green", "2")
  }

  tab.click("Both ways")
  expect tab.has_text(css(".toasts"), "No offsets give that window")
  expect figures(tab, "Market Cross") == "80 +81 16"
}

test "where cycles drift, each stretch is lined up by itself, and the page says so" {
  tab = open_tab("/")
  show_street(tab, "Station Street")
  tab.click("Northbound")
  expect tab.has_text(css(".toasts"), "Only cycles that keep in step were lined up.")

  // Each window is the shorter of its two north–south greens.
  expect tab.texts(css(".backward .pieces li"))
    == ["South Quay to Market Cross: 22 s", "Orchard Cross to North Station: 14 s"]
  expect figures(tab, "North Station") == "60 +15 15"
    and figures(tab, "Market Cross") == "80 +81 16"
}

test "lining up a direction doesn't break its run through a double cycle" {
  tab = open_tab("/")
  choose(tab, "Canal Bridge")
  enter(tab, "East–west green", "10")
  choose(tab, "Ferry Landing")
  enter(tab, "Own cycle", "160")
  enter(tab, "East–west green", "5")
  expect windows(tab)[0] == "5 s"
  tab.click("Eastbound")
  expect windows(tab)[0] == "5 s" and tab.count(css(".toasts", showing: "Regroup")) == 0
}

// All four go into 180, though the first three don't go into 90.
fn open_with_mixed_cycles() -> BrowserTab {
  tab = open_tab("/")
  enter_along_orchard_road(tab, "Own cycle", [60, 30, 90, 180])
  tab
}

test "a street that keeps in step isn't broken where a part of it doesn't" {
  set_time_limit(120s)
  tab = open_with_mixed_cycles()
  expect tab.texts(css(".verdict"))
    == ["24 s of every 180 s, through 4 junctions", "Broken at Elm School"]
  expect tab.texts(css(".findings .note", showing: "Orchard Road"))
    == ["Orchard Road westbound The run from Infirmary is stopped at Elm School."]

  enter_along_orchard_road(tab, "Offset", [0, 18, 75, 37])
  expect tab.texts(css(".verdict"))
    == ["9 s of every 180 s, through 4 junctions", "8 s of every 180 s, through 4 junctions"]
}

test "such a street is lined up as a whole, and nothing says to regroup it" {
  set_time_limit(120s)
  tab = open_with_mixed_cycles()
  enter_along_orchard_road(tab, "Offset", [0, 0, 57, 19])
  expect windows(tab) == ["Broken", "24 s"]
  expect tab.has_text(css(".findings"), "The run from Elm School falls out of step at Library.")

  tab.click("Both ways")
  expect windows(tab).sorted() == ["8 s", "9 s"] and figures(tab, "Elm School") == "60 +0 8"
  expect tab.count(css(".verdict", showing: "through 4 junctions")) == 2
  tab.click("Eastbound")
  expect windows(tab)[0] == "24 s"
  tab.click("Westbound")
  expect windows(tab)[1] == "24 s" and tab.count(css(".toasts", showing: "Regroup")) == 0
}

fn starts(tab: BrowserTab) -> List<Text> { tab.texts(css(".entry .start")) }

fn standings(tab: BrowserTab) -> List<Text> { tab.texts(css(".standing :is(strong, .badge)")) }

fn open_protected() -> BrowserTab {
  tab = open_evening()
  tab.click("Protect Harbor Avenue westbound from Union Square to Mill Gate")
  show_street(tab, "Station Street")
  tab.click("Protect Station Street southbound from North Station to South Quay")
  show_street(tab, "Orchard Road")
  tab
}

test "lining up takes the protected runs that cross the street along, in one step" {
  tab = open_protected()
  before = starts(tab)
  tab.click("Eastbound")
  expect windows(tab)[0] == "32 s" and standings(tab) == ["32 s", "Met", "26 s", "Met"]
  for (name, start) in [
    ("Orchard Cross", 37), ("North Station", 15), ("Market Cross", 75), ("South Quay", 29),
    ("Mill Gate", 74), ("Canal Bridge", 34), ("Union Square", 34),
    ("Elm School", 8), ("Chapel Corner", 52), ("Ferry Landing", 10),
  ] {
    expect figures(tab, name).ends_with(" {start}")
  }

  tab.click("Undo")
  expect starts(tab) == before and protected_runs(tab).size == 2
}

test "a missed run isn't taken along" {
  tab = open_protected()
  enter(tab, "Need of Station Street southbound from North Station to South Quay", "27")
  tab.click("Eastbound")
  expect standings(tab) == ["32 s", "Met", "5 s", "Missed"]
  expect figures(tab, "Market Cross") == "80 +76 16"
}

test "one way leaves a protected run its need, and both ways names the run that it would miss" {
  tab = open_tab("/")
  ask_to_protect(tab, "Orchard Road", "Eastbound", "Elm School", "Infirmary", "20")
  show_street(tab, "Orchard Road")
  expect windows(tab) == ["26 s", "5 s"]
  tab.click("Westbound")
  expect windows(tab) == ["20 s", "11 s"] and standings(tab) == ["20 s", "Met"]

  before = starts(tab)
  tab.click("Both ways")
  expect starts(tab) == before
  expect tab.texts(css(".toasts")) == [
    "Nothing was changed. This protected run is in the way: Orchard Road eastbound from Elm School to Infirmary. ×",
  ]

  tab.click("Stop protecting Orchard Road eastbound from Elm School to Infirmary")
  tab.click("Both ways")
  expect windows(tab).sorted() == ["15 s", "16 s"]
}
