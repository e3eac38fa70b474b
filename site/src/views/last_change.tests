import test_tabs { css, open_tab }
import ../helpers { choose, drag_into, enter }

with test_tabs

test "a regrouping reports what it broke on both of the junction's streets" {
  tab = open_tab("/")
  drag_into(tab, "Market Cross", "Old Town")
  notes = tab.texts(css(".last-change li"))
  expect notes[..3] == [
    "Market Cross Cycle too short for pedestrians",
    "Harbor Avenue eastbound 35 s → broken at Market Cross and Union Square",
    "Harbor Avenue westbound 28 s → broken at Market Cross and Canal Bridge",
  ]
  expect notes.any(it => it.starts_with("Station Street southbound broken at Market Cross →"))
  tab.click("Undo")
  expect tab.count(css(".last-change li")) == 0
}

test "a change that helps is shown as a gain" {
  tab = open_tab("/")
  choose(tab, "Market Cross")
  enter(tab, "Offset", "80")
  expect tab.texts(css(".last-change .worse")) == ["Harbor Avenue eastbound 35 s → 34 s"]
  expect tab.texts(css(".last-change .better")) == ["Harbor Avenue westbound 28 s → 29 s"]
}
