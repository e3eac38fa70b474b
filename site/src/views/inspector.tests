import test_tabs { css, open_tab }
import ../helpers { choose, enter, figures, open_evening, windows }

with test_tabs

test "a district's cycle and offset reach its junctions, and the sum is spelled out" {
  tab = open_tab("/")
  choose(tab, "Waterfront")
  enter(tab, "Own cycle", "90")
  enter(tab, "Offset", "100")
  choose(tab, "Market Cross")
  expect tab.texts(css(".start-sum > *")) == [
    "Starts at second 6 of 90",
    "Waterfront 100 + Harbor West 5 + Market Cross 81 = 186, less 2 cycles",
  ]
}

test "a cycle that's cleared is inherited again" {
  tab = open_tab("/")
  enter(tab, "Default cycle", "100")
  choose(tab, "Old Town")
  enter(tab, "Own cycle", "")
  expect figures(tab, "Infirmary") == "100 +99 7"
}

test "entries that make no sense change nothing" {
  tab = open_tab("/")
  choose(tab, "Mill Gate")
  for (field, text) in [
    ("Own cycle", "0"), ("Own cycle", "soon"), ("Offset", "-4"), ("Offset", "2.5"), ("Offset", ""),
    ("East–west green", "0"), ("Each amber", "10"), ("Name", " "),
  ] {
    enter(tab, field, text)
  }

  expect figures(tab, "Mill Gate") == "80 +0 15" and tab.is_disabled("Undo")
}

test "a mistyped cycle doesn't clear the one that was set" {
  tab = open_tab("/")
  choose(tab, "Old Town")
  enter(tab, "Own cycle", "6")
  tab.press("tab")
  expect figures(tab, "Old Town") == "60 +0 0"
  expect tab.screen().contains("Own cycle has to be from 20 to 240 whole seconds")
}

test "an entry that's left unfinished goes to the junction that it was typed for" {
  tab = open_tab("/")
  choose(tab, "Mill Gate")
  tab.type(css("input[aria-label=Offset]"), "9")
  choose(tab, "Canal Bridge")
  expect figures(tab, "Mill Gate") == "80 +9 24" and figures(tab, "Canal Bridge") == "80 +37 52"
}

test "a shorter green narrows the windows" {
  tab = open_tab("/")
  choose(tab, "Mill Gate")
  enter(tab, "East–west green", "20")
  expect windows(tab) == ["16 s", "18 s"]
  expect tab.texts(css(".shares")) == ["Runs 20 s E–W, 18 s N–S, and leaves 36 s to walk."]
}

test "greens that overrun the cycle are cut and flagged, and the phases are drawn to scale" {
  tab = open_tab("/")
  choose(tab, "Mill Gate")
  share = tab.bounding_box(css(".walk")).width / tab.bounding_box(css(":has(> .walk)")).width
  expect (share * 80.0).round() == 16.0
  enter(tab, "North–south green", "50")
  expect tab.texts(css(".shares")) == ["Runs 40 s E–W, 34 s N–S, and leaves 0 s to walk."]
  expect tab.texts(css(".faults p"))
    == ["Greens overrun the cycle. They're cut by 16 s to fit 80 s, with no time to walk."]
}

test "minimum phases are flagged from the first second that they don't fit" {
  tab = open_tab("/")
  choose(tab, "Mill Gate")
  enter(tab, "Minimum east–west green", "21")
  enter(tab, "Minimum north–south green", "12")
  enter(tab, "Each amber", "4")
  enter(tab, "Minimum walk", "40")
  expect tab.texts(css(".faults"))
    == ["Cycle too short for pedestrians. The minimum phases need 81 s, and the cycle is 80 s."]

  enter(tab, "Minimum walk", "39")
  expect tab.texts(css(".faults p"))
    == ["Too little time to walk. The greens leave 14 s, and pedestrians need 39 s."]
  tab.click("Fit the greens to the cycle")
  expect tab.texts(css(".shares")) == ["Runs 21 s E–W, 12 s N–S, and leaves 39 s to walk."]
  expect tab.count(css(".faults")) == 0
}

test "a junction is regrouped without dragging, and renamed in both plans" {
  tab = open_tab("/")
  choose(tab, "Canal Bridge")
  tab.type(css("select[aria-label=Group]"), "Orchard")
  expect figures(tab, "Canal Bridge") == "60 +37 45"
  tab.type(css("select[aria-label=Group]"), "None")
  enter(tab, "Name", "Lock")
  expect figures(tab, "Lock") == "80 +37 37"
  tab.click("Evening")
  expect figures(tab, "Lock") == "80 +40 55"
}

test "deleting a group keeps its junctions, and deleting a junction takes it from both plans" {
  tab = open_tab("/")
  choose(tab, "Harbor West")
  tab.click("Delete Harbor West")
  expect figures(tab, "Canal Bridge") == "80 +37 47"
  choose(tab, "Canal Bridge")
  tab.click("Delete Canal Bridge")
  tab.click("Evening")
  expect figures(tab, "Canal Bridge") == "no such row" and tab.count(css(".bar")) == 5
}

test "one plan can start as a copy of the other" {
  tab = open_evening()
  tab.click("Copy morning")
  expect windows(tab) == ["35 s", "28 s"]
  tab.click("Undo")
  expect windows(tab) == ["Broken", "Broken"]
}
