import test_tabs { BrowserTab, css, open_tab, wait }
import ./helpers { ask_to_protect, choose, figures, tally }

with test_tabs

fn touch_lights(tab: BrowserTab) {
  tab.finger_down("Start of Canal Bridge", 100.0, 12.0)
  wait(200ms)
  tab.finger_up()
}

fn drag_by_finger(tab: BrowserTab) {
  tab.finger_down(css(".entry .name", text: "Union Square"), 10.0, 8.0)
  wait(1s)
  tab.finger_move(css(".entry .name", text: "Harbor West"), 10.0, 8.0)
  tab.finger_up()
}

fn turn_screen(tab: BrowserTab) {
  tab.resize(800, 1280)
  wait(1s)
}

test "an offset that's being typed is kept when a finger touches another row of lights" {
  tab = open_tab("/")
  choose(tab, "Mill Gate")
  tab.type(css("input[aria-label=Offset]"), "9")
  touch_lights(tab)
  expect figures(tab, "Mill Gate") == "80 +9 24" and figures(tab, "Canal Bridge") == "80 +37 52"
}

// Each of these redraws part of the page without moving the focus.
type Interruption = touch | drag | turn

test "whatever is being typed, and whatever interrupts it, the entry is saved" {
  set_time_limit(120s)
  label = each("Name", "Minimum walk", "Default cycle", "Eastbound time, Mill Gate – Canal Bridge")
  field = css("input[aria-label='{label}']")
  tab = open_tab("/")
  choose(tab, "Mill Gate")
  tab.type(field, "77")
  match each(Interruption.touch, Interruption.drag, Interruption.turn) {
    :touch => touch_lights(tab)
    :drag => drag_by_finger(tab)
    :turn => turn_screen(tab)
  }

  tab.click("3 min")
  tab.resize(1280, 800)
  tab.reload()
  tab.click("Start of {if label == "Name" { "77" } else { "Mill Gate" }}")
  expect tab.value(field) == "77"
}

test "every form stays open, and filled in, when the screen is turned" {
  (button, field) = each(("Add junction", "Junction name"), ("Add street", "Name of the street"))
  tab = open_tab("/")
  tab.click(button)
  tab.type(field, "Boat Yard")
  turn_screen(tab)
  expect tab.value(field) == "Boat Yard"
  tab.click("Add")
  expect tab.count(css("dialog")) == 0 and tab.screen().contains("Boat Yard")
}

test "the form that protects a run stays filled in when the screen is turned" {
  tab = open_tab("/")
  tab.click("Protect a run")
  tab.type(css("input[aria-label=Need]"), "12")
  turn_screen(tab)
  tab.click("Protect")
  expect helpers.protected_runs(tab)
    == ["Harbor Avenue eastbound Mill Gate to Ferry Landing | 35 s Met | 12"]
}

fn open_evening() -> BrowserTab {
  tab = open_tab("/")
  tab.resize(1440, 1400)
  wait(1s)
  tab.click("Evening")
  tab
}

fn begin_typing(tab: BrowserTab, name: Str, field: Str, text: Str) {
  choose(tab, name)
  tab.type(css("input[aria-label='{field}']"), text)
}

test "Dismiss all doesn't take a finding that the number being typed brings" {
  tab = open_evening()
  begin_typing(tab, "Library", "Offset", "60")
  tab.click("Dismiss all")
  expect figures(tab, "Library") == "80 +60 10" and tally(tab) == "1 | 3 findings are dismissed."
  expect tab.texts(css(".findings .note"))
    == ["Orchard Road eastbound The run from Elm School is stopped at Infirmary."]
}

test "Dismiss all works though the number being typed moves it" {
  tab = open_evening()
  begin_typing(tab, "Mill Gate", "North–south green", "25")
  tab.click("Dismiss all")
  expect tab.value(css("input[aria-label='North–south green']")) == "25"
  expect tally(tab) == "1 | 4 findings are dismissed."
  expect tab.has_text(css(".findings .note"), "The greens leave 9 s")
}

test "a protected run is chosen though the number being typed moves it" {
  set_time_limit(120s)
  tab = open_evening()
  ask_to_protect(tab, "Harbor Avenue", "Eastbound", "Mill Gate", "Union Square", "5")
  begin_typing(tab, "Mill Gate", "North–south green", "25")
  tab.click(css(".protected-runs .note"))
  expect tab.value(css("input[aria-label='North–south green']")) == "25"
  expect tab.count(css(".chart .marked")) > 0
}
