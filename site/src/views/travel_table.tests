import test_tabs { css, open_tab }
import ../helpers { enter, windows }

with test_tabs

test "a travel time changes the window in its own direction only" {
  tab = open_tab("/")
  enter(tab, "Eastbound time, Mill Gate – Canal Bridge", "46")
  expect windows(tab) == ["29 s", "28 s"]
  enter(tab, "Westbound time, Mill Gate – Canal Bridge", "30")
  expect windows(tab) == ["29 s", "22 s"]
}

test "a distance changes the speeds and the chart's scale, but no window" {
  tab = open_tab("/")
  enter(tab, "Distance, Mill Gate – Canal Bridge", "600")
  expect tab.texts(css(".travel small"))[0] == "60 and 57 km/h"
  expect tab.texts(css(".stop-label small"))[2] == "1120 m · 80 s"
  expect windows(tab) == ["35 s", "28 s"]
}
