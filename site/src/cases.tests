// Whole jobs, each from the sample town to all that the page then says.
import test_tabs { BrowserTab, css }
import ./helpers {
  ask_to_protect, begin_typing, choose, dismiss, drag_into, enter, enter_along_orchard_road,
  figures, marked_tabs, open_evening, open_wide, orchard_road, protected_runs, show_street, tally,
  windows,
}

with test_tabs

fn last_change(tab: BrowserTab) -> List<Text> { tab.texts(css(".last-change li")) }

fn pieces(tab: BrowserTab, direction: Str) -> List<Text> {
  tab.texts(css(".{direction} .pieces li"))
}

test "README.md's example: a regrouping breaks Harbor Avenue, and Both ways mends it" {
  set_time_limit(120s)
  tab = open_wide()
  expect windows(tab) == ["35 s", "28 s"]
  drag_into(tab, "Union Square", "Harbor West")
  expect windows(tab)[0] == "5 s" and tab.texts(css(".verdict"))[1] == "Broken at Market Cross"
  tab.click("Both ways")
  expect windows(tab) == ["31 s", "32 s"]
  expect last_change(tab) == [
    "Station Street southbound Market Cross to South Quay: 14 s → 13 s",
    "Harbor Avenue eastbound 5 s → 31 s",
    "Harbor Avenue westbound broken at Market Cross → 32 s",
  ]
}

test "a new fault is listed ahead of a protected run, and a mended one after it" {
  set_time_limit(120s)
  subject = "Harbor Avenue eastbound The protected run from Mill Gate to Ferry Landing"
  tab = open_wide()
  tab.click("Protect Harbor Avenue eastbound from Mill Gate to Ferry Landing")
  choose(tab, "Mill Gate")
  enter(tab, "East–west green", "10")
  expect last_change(tab) == [
    "Mill Gate Green under its minimum",
    "{subject} is now missed. It has 6 s, and needs 35 s.",
    "Harbor Avenue eastbound 35 s → 6 s",
    "Harbor Avenue westbound 28 s → 8 s",
  ]

  enter(tab, "East–west green", "40")
  expect last_change(tab) == [
    "{subject} is now met. It has 35 s, and needs 35 s.",
    "Mill Gate Its phases fit now",
    "Harbor Avenue eastbound 6 s → 35 s",
    "Harbor Avenue westbound 8 s → 28 s",
  ]
}

test "a protected run meets any need once its lights are always green" {
  set_time_limit(120s)
  name = "Harbor Avenue eastbound Mill Gate to Canal Bridge"
  tab = open_wide()
  for (junction, green) in [("Mill Gate", "80"), ("Canal Bridge", "79")] {
    choose(tab, junction)
    enter(tab, "Each amber", "0")
    enter(tab, "East–west green", green)
  }

  ask_to_protect(tab, "Harbor Avenue", "Eastbound", "Mill Gate", "Canal Bridge", "240")
  expect protected_runs(tab) == ["{name} | 79 s Missed | 240"] and marked_tabs(tab) == ["Morning"]
  enter(tab, "East–west green", "80")
  expect protected_runs(tab) == ["{name} | Always green Met | 240"] and marked_tabs(tab).is_empty()
  expect tab.texts(css(".last-change small"))
    == ["The protected run from Mill Gate to Canal Bridge is now met. It's always green."]
}

test "Both ways names each of the protected runs that it would miss" {
  set_time_limit(120s)
  tab = open_wide()
  for first in ["Elm School", "Orchard Cross"] {
    ask_to_protect(tab, "Orchard Road", "Eastbound", first, "Infirmary", "26")
  }

  show_street(tab, "Orchard Road")
  expect windows(tab) == ["26 s", "5 s"]
  tab.click("Both ways")
  expect windows(tab) == ["26 s", "5 s"]
  expect tab.texts(css(".toasts")) == [
    "Nothing was changed. These protected runs are in the way: "
      + "Orchard Road eastbound from Elm School to Infirmary; "
      + "Orchard Road eastbound from Orchard Cross to Infirmary. ×",
  ]
}

test "cycles that fall out of step are lined up a stretch at a time, though no neighbors drift" {
  set_time_limit(120s)
  tab = open_wide()
  enter_along_orchard_road(tab, "Own cycle", [60, 30, 90, 90])
  expect pieces(tab, "forward")
    == ["Elm School to Orchard Cross: 24 s", "Library to Infirmary: 26 s"]
  expect pieces(tab, "backward") == ["Infirmary to Orchard Cross: 11 s"]

  tab.click("Both ways")
  expect orchard_road.map(name => figures(tab, name))
    == ["60 +0 8", "30 +0 8", "90 +62 70", "90 +17 25"]
  expect pieces(tab, "forward")
    == ["Elm School to Orchard Cross: 24 s", "Library to Infirmary: 18 s"]
  expect pieces(tab, "backward") == ["Infirmary to Orchard Cross: 19 s"]
  expect tab.is_visible(
    "Only cycles that keep in step were lined up. Regroup them to join the rest."
  )
}

test "a green that's cut to nothing lets no test car through, and has two findings" {
  set_time_limit(120s)
  tab = open_evening(is_wide: true)
  show_street(tab, "Station Street")
  choose(tab, "Market Cross")
  enter(tab, "East–west green", "80")
  tab.click("Drive")
  expect tab.count(css(".car, .trail")) == 0
  expect tab.texts(css(".trips p")) == ["No car gets through, since one light never turns green."]
  expect tab.texts(css(".findings .note"))[..2] == [
    "Market Cross Greens overrun the cycle. They're cut by 32 s to fit 80 s, with no time to walk.",
    "Market Cross Green under its minimum. The north–south green is 0 s, and needs 18 s.",
  ]
}

fn expect_only_these_on_the_map(tab: BrowserTab, names: [Text]) {
  expect tab.count(css(".lamp.selected")) == names.size
  expect names.all(name => tab.count(css(".lamp.selected[data-tip='{name}']")) == 1)
}

test "selecting a group marks its junctions, and leaves the street that's on the chart" {
  set_time_limit(120s)
  harbor_east: List<Text> = ["Union Square", "Chapel Corner", "Ferry Landing"]
  tab = open_wide()
  choose(tab, "Harbor East")
  expect tab.texts(css(".stop.selected b")) == harbor_east
  expect_only_these_on_the_map(tab, harbor_east)

  choose(tab, "Old Town")
  expect tab.texts(css(".street-tabs [aria-selected=true]")) == ["Harbor Avenue"]
  expect tab.count(css(".stop")) == 6 and tab.count(css(".stop.selected")) == 0
  expect_only_these_on_the_map(tab, orchard_road + ["North Station"])
}

test "a shield that's clicked while typing protects the run at its new width, as its own step" {
  set_time_limit(120s)
  tab = open_evening(is_wide: true)
  expect pieces(tab, "forward")[0] == "Mill Gate to Union Square: 26 s"
  begin_typing(tab, "Mill Gate", "East–west green", "30")
  tab.click("Protect Harbor Avenue eastbound from Mill Gate to Union Square")
  expect protected_runs(tab)
    == ["Harbor Avenue eastbound Mill Gate to Union Square | 21 s Met | 21"]
  tab.click("Undo")
  expect protected_runs(tab).is_empty()
  expect tab.value(css("input[aria-label='East–west green']")) == "30"
}

test "a click acts though the number that's being typed is turned down" {
  set_time_limit(120s)
  tab = open_evening(is_wide: true)
  begin_typing(tab, "Library", "Offset", "1000")
  dismiss(tab, "Orchard Road eastbound")
  expect tab.is_visible("Offset has to be from 0 to 999 whole seconds.")
  expect figures(tab, "Library") == "80 +72 22" and tally(tab) == "3 | 1 finding is dismissed."
}
