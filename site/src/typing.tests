import test_tabs { BrowserTab, css, open_tab, wait }
import ./helpers { choose, figures }

with test_tabs

fn touch_lights(tab: BrowserTab) {
  tab.finger_down("Start of Canal Bridge", 100.0, 12.0)
  wait(200ms)
  tab.finger_up()
}

fn turn_screen(tab: BrowserTab) {
  tab.resize(800, 1280)
  wait(1s)
}

test "an offset that's being typed is kept when a finger touches another row of lights" {
  tab = open_tab("/")
  choose(tab, "Mill Gate")
  tab.type(css("input[aria-label=Offset]"), "9")
  touch_lights(tab)
  expect figures(tab, "Mill Gate") == "80 +9 24" and figures(tab, "Canal Bridge") == "80 +37 52"
}

test "a junction that's being added is kept when the screen is turned" {
  tab = open_tab("/")
  tab.click("Add junction")
  tab.type("Junction name", "Boat Yard")
  turn_screen(tab)
  expect tab.value("Junction name") == "Boat Yard"
  tab.click("Add")
  expect tab.texts(css(".stop-label b")).last() == "Boat Yard"
}
