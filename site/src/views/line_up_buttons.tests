import test_tabs { css, open_tab }
import ../helpers { choose, drag_into, enter, figures, show_street, windows }

with test_tabs

test "lining up mends a run that a regrouping broke" {
  tab = open_tab("/")
  drag_into(tab, "Union Square", "Harbor West")
  tab.click("Westbound")
  expect windows(tab)[1] == "36 s" and figures(tab, "Mill Gate") == "80 +0 15"
  tab.click("Westbound")
  expect tab.is_visible("The greens are lined up that way already.")
}

test "a north–south street is lined up by its own greens" {
  tab = open_tab("/")
  tab.click("Evening")
  show_street(tab, "Station Street")
  tab.click("Northbound")
  expect windows(tab)[1] == "26 s"
}

test "when no offsets can serve both ways, none is changed" {
  tab = open_tab("/")
  for name in ["Mill Gate", "Union Square"] {
    choose(tab, name)
    enter(tab, "East–west green", "2")
  }

  tab.click("Both ways")
  expect tab.has_text(css(".toasts"), "No offsets give that window")
  expect figures(tab, "Market Cross") == "80 +81 16"
}

test "where cycles drift, each stretch is lined up by itself, and the page says so" {
  tab = open_tab("/")
  show_street(tab, "Station Street")
  tab.click("Northbound")
  expect tab.has_text(css(".toasts"), "Only cycles that keep in step were lined up.")

  // Each window is the shorter of its two north–south greens.
  expect tab.texts(css(".backward .pieces li"))
    == ["South Quay to Market Cross: 22 s", "Orchard Cross to North Station: 14 s"]
  expect figures(tab, "North Station") == "60 +15 15"
    and figures(tab, "Market Cross") == "80 +81 16"
}

test "lining up a direction doesn't break its run through a double cycle" {
  tab = open_tab("/")
  choose(tab, "Canal Bridge")
  enter(tab, "East–west green", "10")
  choose(tab, "Ferry Landing")
  enter(tab, "Own cycle", "160")
  enter(tab, "East–west green", "5")
  expect windows(tab)[0] == "5 s"
  tab.click("Eastbound")
  expect windows(tab)[0] == "5 s" and tab.count(css(".toasts", showing: "Regroup")) == 0
}
