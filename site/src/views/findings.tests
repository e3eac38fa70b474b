import test_tabs { css, open_tab }
import ../helpers { ask_to_protect, choose, enter }

with test_tabs

test "each plan lists its own faults, and a finding leads to its street and junction" {
  tab = open_tab("/")
  expect tab.texts(css(".findings li")) == [
    "Elm School Cycle too short for pedestrians. The minimum phases need 64 s, and the cycle is 60 s.",
    "Orchard Cross to Market Cross 60 s and 80 s cycles drift, and realign every 240 s.",
    "Infirmary to Chapel Corner 60 s and 80 s cycles drift, and realign every 240 s.",
  ]

  tab.click("Evening")
  tab.click(
    css(".findings button", showing: "The run from South Quay is stopped at North Station.")
  )
  expect tab.texts(css("[role=tab][aria-selected=true]")) == ["Evening", "Station Street"]
  expect tab.value(css("input[aria-label=Name]")) == "North Station"
  expect tab.bounding_box(css("input[aria-label=Name]")).y > 50.0
}

test "a half cycle is marked as in step, but can't join two cycles that drift" {
  tab = open_tab("/")
  for (name, cycle) in [("Canal Bridge", "40"), ("Mill Gate", "120")] {
    choose(tab, name)
    enter(tab, "Own cycle", cycle)
  }

  expect tab.texts(css(".boundary"))[1] == "40 s and 80 s cycles differ, but keep in step"
  expect tab.has_text(css(".findings"), "The run from Mill Gate falls out of step at Market Cross.")
}

test "no window crosses a boundary that drifts, even if a longer cycle before it holds both" {
  tab = open_tab("/")
  helpers.show_street(tab, "Orchard Road")
  for (name, cycle) in [("Elm School", "120"), ("Orchard Cross", "40")] {
    choose(tab, name)
    enter(tab, "Own cycle", cycle)
  }

  expect tab.texts(css(".boundary.drifts"))
    == ["40 s and 60 s cycles drift, and realign every 120 s"]
  expect tab.texts(css(".verdict"))[0] == "Broken at Library"
}

test "a light that never turns green is the break, and the one after it isn't blamed" {
  tab = open_tab("/")
  tab.click("Evening")
  helpers.show_street(tab, "Station Street")
  choose(tab, "North Station")
  enter(tab, "East–west green", "80")
  expect tab.texts(css(".verdict")) == ["Broken at North Station", "Broken at North Station"]
  expect tab.texts(css(".findings li")).filter(it => it.starts_with("Station Street")) == [
    "Station Street southbound North Station never turns green.",
    "Station Street northbound North Station never turns green.",
  ]
  expect tab.has_text(css(".last-change"), "26 s → broken at North Station")
  expect tab.count(css("g.forward .stopped")) == 0
}

test "a missed protected run comes straight after the phase flags, and leads to its window" {
  tab = open_tab("/")
  ask_to_protect(tab, "Harbor Avenue", "Westbound", "Ferry Landing", "Union Square", "38")
  ask_to_protect(tab, "Orchard Road", "Eastbound", "Elm School", "Infirmary", "26")
  expect tab.texts(css(".findings li b")) == [
    "Elm School",
    "Harbor Avenue westbound",
    "Orchard Cross to Market Cross",
    "Infirmary to Chapel Corner",
  ]
  expect tab.texts(css(".findings li small"))[1]
    == "The protected run from Ferry Landing to Union Square is missed. It has 37 s, and needs 38 s."

  tab.click(css(".findings .missed"))
  expect tab.texts(css(".marked-note b"))
    == ["Harbor Avenue westbound from Ferry Landing to Union Square."]
}
