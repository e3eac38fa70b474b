import test_tabs { BrowserTab, css, open_tab }
import ../helpers { ask_to_protect, choose, dismiss, enter, open_evening, tally }

with test_tabs

test "each plan lists its own findings, and a finding leads to its street and junction" {
  tab = open_tab("/")
  expect tab.texts(css(".findings .note")) == [
    "Elm School Cycle too short for pedestrians. The minimum phases need 64 s, and the cycle is 60 s.",
    "Orchard Cross to Market Cross 60 s and 80 s cycles drift, and realign every 240 s.",
    "Infirmary to Chapel Corner 60 s and 80 s cycles drift, and realign every 240 s.",
  ]

  tab.click("Evening")
  tab.click(
    css(".findings button", showing: "The run from South Quay is stopped at North Station.")
  )
  expect tab.texts(css("[role=tab][aria-selected=true]")) == ["Evening", "Station Street"]
  expect tab.value(css("input[aria-label=Name]")) == "North Station"
  expect tab.bounding_box(css("input[aria-label=Name]")).y > 50.0
}

test "a half cycle is marked as in step, but can't join two cycles that drift" {
  tab = open_tab("/")
  for (name, cycle) in [("Canal Bridge", "40"), ("Mill Gate", "120")] {
    choose(tab, name)
    enter(tab, "Own cycle", cycle)
  }

  expect tab.texts(css(".boundary"))[1] == "40 s and 80 s cycles differ, but keep in step"
  expect tab.has_text(css(".findings"), "The run from Mill Gate falls out of step at Market Cross.")
}

test "no window crosses a boundary that drifts, even if a longer cycle before it holds both" {
  tab = open_tab("/")
  helpers.show_street(tab, "Orchard Road")
  for (name, cycle) in [("Elm School", "120"), ("Orchard Cross", "40")] {
    choose(tab, name)
    enter(tab, "Own cycle", cycle)
  }

  expect tab.texts(css(".boundary.drifts"))
    == ["40 s and 60 s cycles drift, and realign every 120 s"]
  expect tab.texts(css(".verdict"))[0] == "Broken at Library"
}

test "a light that never turns green is the break, and the one after it isn't blamed" {
  tab = open_evening()
  helpers.show_street(tab, "Station Street")
  choose(tab, "North Station")
  enter(tab, "East–west green", "80")
  expect tab.texts(css(".verdict")) == ["Broken at North Station", "Broken at North Station"]
  expect tab.texts(css(".findings .note")).filter(it => it.starts_with("Station Street")) == [
    "Station Street southbound North Station never turns green.",
    "Station Street northbound North Station never turns green.",
  ]
  expect tab.has_text(css(".last-change"), "26 s → broken at North Station")
  expect tab.count(css("g.forward .stopped")) == 0
}

test "a missed protected run comes straight after the phase flags, and leads to its window" {
  tab = open_tab("/")
  ask_to_protect(tab, "Harbor Avenue", "Westbound", "Ferry Landing", "Union Square", "38")
  ask_to_protect(tab, "Orchard Road", "Eastbound", "Elm School", "Infirmary", "26")
  expect tab.texts(css(".findings li b")) == [
    "Elm School",
    "Harbor Avenue westbound",
    "Orchard Cross to Market Cross",
    "Infirmary to Chapel Corner",
  ]
  expect tab.texts(css(".findings li small"))[1]
    == "The protected run from Ferry Landing to Union Square is missed. It has 37 s, and needs 38 s."

  tab.click(css(".findings .missed"))
  expect tab.texts(css(".marked-note b"))
    == ["Harbor Avenue westbound from Ferry Landing to Union Square."]
}

const all_clear = "No run is broken, and every junction's phases fit."

fn notes(tab: BrowserTab) -> List<Text> { tab.texts(css(".findings .note")) }

test "a dismissed finding leaves the list but not the chart, and that's saved" {
  tab = open_evening()
  before = notes(tab)
  expect tally(tab) == "4"
  dismiss(tab, "Union Square to Chapel Corner")
  expect tally(tab) == "3 | 1 finding is dismissed." and notes(tab) == before[1..]
  expect tab.count(css(".boundary.drifts")) == 1 and tab.count(css(".map line.drifts")) == 4
  expect tab.texts(css(".verdict"))[0] == "Broken at Chapel Corner"
  tab.reload()
  tab.click("Evening")
  expect tally(tab) == "3 | 1 finding is dismissed."
}

test "all of one plan's findings are dismissed, and brought back, in one step each" {
  tab = open_evening()
  (before, figures) = (notes(tab), tab.texts(css(".entry .figure, .wave-card")))
  tab.click("Dismiss all")
  expect tally(tab) == "0 | 4 findings are dismissed." and not tab.is_visible(all_clear)
  expect tab.texts(css(".entry .figure, .wave-card")) == figures
  tab.click("Morning")
  expect tally(tab) == "3"
  tab.click("Evening")
  tab.click("Undo")
  expect notes(tab) == before and tab.is_disabled("Undo")
  tab.click("Dismiss all")
  tab.click("Bring back")
  expect notes(tab) == before and tally(tab) == "4"
  tab.press("ctrl+z")
  expect tally(tab) == "0 | 4 findings are dismissed."
}

test "Bring back doesn't appear where Dismiss was just pressed" {
  tab = open_evening()
  pressed = tab.bounding_box(css(".findings li:first-child > :last-child"))
  dismiss(tab, "Union Square to Chapel Corner")
  expect not tab.bounding_box("Bring back").overlaps(pressed)
}

test "after Dismiss is pressed by the keyboard, Tab goes to the next one" {
  tab = open_evening()
  tab.press_in(css(".findings li:nth-child(2) > :last-child"), "enter")
  for key in ["tab", "enter"] { tab.press(key) }
  expect tab.texts(css(".findings li b"))
    == ["Union Square to Chapel Corner", "Station Street northbound"]
}

test "a plan with no findings says so" {
  tab = open_tab("/")
  for step in ["City", "Start an empty city", "Replace"] { tab.click(step) }
  expect tab.is_visible(all_clear) and tally(tab) == "0" and not tab.is_visible("Dismiss all")
}

test "a dismissal outlasts a new name, but not new seconds" {
  tab = open_evening()
  drifts = notes(tab)[..2].map(it => it)
  tab.click("Dismiss all")
  helpers.rename(tab, "Library", "Old Library")
  expect tally(tab) == "0 | 4 findings are dismissed."
  choose(tab, "Ferry Port")
  enter(tab, "Own cycle", "110")
  expect notes(tab) == [
    "Union Square to Chapel Corner 80 s and 110 s cycles drift, and realign every 880 s.",
    "Infirmary to Chapel Corner 80 s and 110 s cycles drift, and realign every 880 s.",
  ]
  expect tally(tab) == "2 | 2 findings are dismissed."
  enter(tab, "Own cycle", "100")
  expect notes(tab) == drifts and tally(tab) == "2 | 2 findings are dismissed."
}

test "a trouble that moves and returns is listed again, until that's undone" {
  tab = open_evening()
  dismiss(tab, "Orchard Road eastbound")
  choose(tab, "Library")
  enter(tab, "Offset", "60")
  expect notes(tab).has("Orchard Road eastbound The run from Elm School is stopped at Infirmary.")
  enter(tab, "Offset", "72")
  expect notes(tab).has("Orchard Road eastbound The run from Elm School is stopped at Library.")
  expect tally(tab) == "4"
  for _ in 0..2 { tab.click("Undo") }
  expect tally(tab) == "3 | 1 finding is dismissed."
  expect not notes(tab).any(it => it.starts_with("Orchard Road"))
}

test "copying a plan doesn't copy its dismissals, and keeps those that still hold" {
  tab = open_evening()
  tab.click("Dismiss all")
  tab.click("Morning")
  tab.click("Copy evening")
  expect tally(tab) == "4"
  dismiss(tab, "Station Street")
  tab.click("Bring back")
  tab.click("Evening")
  tab.click("Copy morning")
  expect tally(tab) == "0 | 4 findings are dismissed."
}

test "a cycle that's too short has no Dismiss button, and Dismiss all leaves it" {
  tab = open_tab("/")
  expect tab.texts(css(".findings li > :last-child"))
    == ["Can't be dismissed", "Dismiss", "Dismiss"]
  tab.click("Dismiss all")
  expect tally(tab) == "1 | 2 findings are dismissed." and not tab.is_visible("Dismiss all")
  expect tab.texts(css(".findings li b")) == ["Elm School"]
}

test "the last change lists nothing for a dismissal, and takes no notice of one" {
  tab = open_evening()
  choose(tab, "Library")
  enter(tab, "Offset", "60")
  lines = tab.texts(css(".last-change li"))
  expect not lines.is_empty()
  enter(tab, "Offset", "72")
  tab.click("Dismiss all")
  expect tab.count(css(".last-change li")) == 0
  enter(tab, "Offset", "60")
  expect tab.texts(css(".last-change li")) == lines
  tab.click("Bring back")
  expect tab.count(css(".last-change li")) == 0
}

// Returns each place that has a red mark for phases.
fn marks(tab: BrowserTab) -> List<Text> {
  tab.texts(css("[role=tab]:has(.flag:not(.missed))"))
    + tab.texts(css(".entry:has(.flag) .name")).map(it => "outline {it}")
    + tab.texts(css(".stop-label:has(.flagged) b")).map(it => "chart {it}")
    + ["{tab.count(css(".lamp.short"))} on the map"]
}

test "a dismissed finding's marks go, and come back with it" {
  tab = open_evening()
  choose(tab, "Mill Gate")
  enter(tab, "North–south green", "21")
  marked = marks(tab)
  expect marked == ["Morning", "Evening", "outline Mill Gate", "chart Mill Gate", "1 on the map"]
  dismiss(tab, "The greens leave 13 s, and pedestrians need 14 s.")
  expect marks(tab) == ["Morning", "0 on the map"]
  expect tab.has_text(css(".faults"), "The greens leave 13 s, and pedestrians need 14 s.")
  enter(tab, "North–south green", "22")
  expect notes(tab)[0]
    == "Mill Gate Too little time to walk. The greens leave 12 s, and pedestrians need 14 s."
  expect marks(tab) == marked
}

test "a tab, or a closed group, keeps its mark while another finding calls for it" {
  set_time_limit(120s)
  tab = open_evening()
  for name in ["Mill Gate", "Canal Bridge"] {
    choose(tab, name)
    enter(tab, "North–south green", "21")
  }

  choose(tab, "Harbor West")
  tab.press("left")
  dismiss(tab, "Mill Gate: Too little")
  expect marks(tab)
    == ["Morning", "Evening", "outline Harbor West", "chart Canal Bridge", "1 on the map"]
  dismiss(tab, "Canal Bridge: Too little")
  expect marks(tab) == ["Morning", "0 on the map"]
}

test "a shared minimum ends a dismissal in the plan that isn't showing" {
  tab = open_evening()
  choose(tab, "Mill Gate")
  enter(tab, "North–south green", "21")
  dismiss(tab, "Mill Gate: Too little")
  tab.click("Morning")
  expect not marks(tab).has("Evening")
  for walk in ["13", "14"] { enter(tab, "Minimum walk", walk) }
  expect marks(tab).has("Evening")
}

test "a cycle that's too short keeps all of its marks, even if a lesser fault was dismissed" {
  tab = open_evening()
  choose(tab, "Mill Gate")
  enter(tab, "North–south green", "21")
  tab.click("Dismiss all")
  enter(tab, "Own cycle", "44")
  tab.click("Dismiss all")
  expect notes(tab) == [
    "Mill Gate Cycle too short for pedestrians. The minimum phases need 45 s, and the cycle is 44 s.",
  ]
  expect marks(tab)
    == ["Morning", "Evening", "outline Mill Gate", "chart Mill Gate", "1 on the map"]
}

test "a dismissed miss loses its tab's mark, until its need changes" {
  set_time_limit(120s)
  tab = open_evening()
  ask_to_protect(tab, "Orchard Road", "Eastbound", "Orchard Cross", "Infirmary", "17")
  expect helpers.marked_tabs(tab) == ["Evening"]
  dismiss(tab, "It has 16 s, and needs 17 s.")
  expect helpers.marked_tabs(tab).is_empty() and tally(tab) == "4 | 1 finding is dismissed."
  expect helpers.protected_runs(tab)
    == ["Orchard Road eastbound Orchard Cross to Infirmary | 16 s Missed | 17"]
  enter(tab, "Need of Orchard Road eastbound from Orchard Cross to Infirmary", "18")
  expect helpers.marked_tabs(tab) == ["Evening"] and tally(tab) == "5"
  expect notes(tab)[0].ends_with("It has 16 s, and needs 18 s.")
}

test "a dismissed green doesn't hide the other street's" {
  set_time_limit(120s)
  east_west = "Green under its minimum. The east–west green is 14 s, and needs 15 s."
  north_south = "Green under its minimum. The north–south green is 2 s, and needs 10 s."
  tab = open_evening()
  choose(tab, "Mill Gate")
  enter(tab, "East–west green", "14")
  dismiss(tab, east_west)
  enter(tab, "North–south green", "2")
  expect tally(tab) == "5 | 1 finding is dismissed." and notes(tab)[0] == "Mill Gate {north_south}"
  expect marks(tab)
    == ["Morning", "Evening", "outline Mill Gate", "chart Mill Gate", "1 on the map"]
  expect tab.texts(css(".last-change li")) == ["Mill Gate Green under its minimum"]
  expect tab.texts(css(".faults p")) == [east_west, north_south]
  tab.click("Bring back")
  expect tally(tab) == "6"
  expect notes(tab)[..2] == ["Mill Gate {east_west}", "Mill Gate {north_south}"]
}

test "a dismissed overrun doesn't hide a green that it cuts to less than its minimum" {
  set_time_limit(120s)
  tab = open_evening()
  choose(tab, "Mill Gate")
  enter(tab, "East–west green", "60")
  dismiss(tab, "cut by 4 s")
  enter(tab, "Minimum north–south green", "16")
  expect tally(tab) == "5 | 1 finding is dismissed."
  expect notes(tab)[0]
    == "Mill Gate Green under its minimum. The north–south green is 14 s, and needs 16 s."
  tab.click("Morning")
  expect tally(tab) == "3" and notes(tab).count(it => it.starts_with("Elm School")) == 1
}
