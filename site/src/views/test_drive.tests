import test_tabs { css, open_tab, wait }
import ../helpers { choose, show_street }

with test_tabs

test "a car inside the window never stops, and one a second too late does" {
  tab = open_tab("/")
  tab.click("Drive")
  tab.click("Pause")
  tab.type("Departure", "53")
  expect tab.texts(css(".trips p"))[0] == "Eastbound takes 189 s, and never stops."
  tab.type("Departure", "54")
  expect tab.texts(css(".trips p")) == [
    "Eastbound takes 234 s, and waits 44 s at Market Cross, 1 s at Union Square.",
    "Westbound takes 203 s, and waits 6 s at Market Cross.",
  ]
  expect (tab.attribute(css(".trail.backward"), "points") else "").contains("170,166 176,166")
}

test "a car is drawn where it has got to by the playhead" {
  tab = open_tab("/")
  tab.click("Drive")
  wait(500ms)
  tab.click("Pause")
  (plot, car) = (tab.bounding_box(css(".plot")), tab.bounding_box(css(".playhead .forward")))
  second = (tab.bounding_box(css(".playhead")).x - plot.x) * 360.0 / plot.width
  expect 25.0 < second < 61.0

  // It leaves Mill Gate, at 26 pixels, in second 25, and Canal Bridge is 65 pixels and 36 s on.
  expect (car.y + car.height / 2.0 - plot.y - (26.0 + (second - 25.0) * 65.0 / 36.0)).abs() < 1.0
}

test "the map's lights follow the clock" {
  tab = open_tab("/")
  tab.click("Drive")
  tab.click("Pause")
  for (second, east_west, north_south) in [
    ("54", "green", "red"), ("55", "amber", "red"), ("58", "red", "green"),
  ] {
    tab.type("Departure", second)
    expect tab.count(
      css("[data-tip='Mill Gate'] :is(.east_west.{east_west}, .north_south.{north_south})")
    ) == 2
  }

  // Chapel Corner's east–west green is from 10 to 50 in the morning, and 52 to 108 in the evening.
  lit = css("[data-tip='Chapel Corner'] .east_west.green")
  expect tab.count(lit) == 0
  tab.click("Evening")
  expect tab.count(lit) == 1
}

test "a drive outlasts a change of street and a deleted junction, and then ends" {
  tab = open_tab("/")
  tab.set_frame_rate(10)
  tab.click("Drive")
  wait(1s)
  expect tab.count(css(".car")) == 4
  show_street(tab, "Orchard Road")
  choose(tab, "Infirmary")
  tab.click("Delete Infirmary")
  wait(12s)
  expect tab.is_visible("Drive")
  tab.click("End")
  expect tab.count(css(".car, .trail")) == 0
}
