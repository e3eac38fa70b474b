import json
import test_tabs { BrowserTab, css, open_tab, wait }
import ./helpers { ask_to_protect, begin_typing, choose, figures, open_evening, resize, tally }
import ./rules/findings
import ./rules/sample
import ./rules/street { Link, Meters }
import ./rules/towns { protect }

with test_tabs

fn touch_lights(tab: BrowserTab) {
  tab.finger_down("Start of Canal Bridge", 100.0, 12.0)
  wait(200ms)
  tab.finger_up()
}

fn drag_by_finger(tab: BrowserTab) {
  tab.finger_down(css(".entry .name", text: "Union Square"), 10.0, 8.0)
  wait(1s)
  tab.finger_move(css(".entry .name", text: "Harbor West"), 10.0, 8.0)
  tab.finger_up()
}

fn turn_screen(tab: BrowserTab) { resize(tab, 800, 1280) }

test "an offset that's being typed is kept when a finger touches another row of lights" {
  tab = open_tab("/")
  choose(tab, "Mill Gate")
  tab.type(css("input[aria-label=Offset]"), "9")
  touch_lights(tab)
  expect figures(tab, "Mill Gate") == "80 +9 24" and figures(tab, "Canal Bridge") == "80 +37 52"
}

// Each of these redraws part of the page without moving the focus.
type Interruption = touch | drag | turn

test "whatever is being typed, and whatever interrupts it, the entry is saved" {
  set_time_limit(120s)
  label = each("Name", "Minimum walk", "Default cycle", "Eastbound time, Mill Gate – Canal Bridge")
  field = css("input[aria-label='{label}']")
  tab = open_tab("/")
  choose(tab, "Mill Gate")
  tab.type(field, "77")
  match each(Interruption.touch, Interruption.drag, Interruption.turn) {
    :touch => touch_lights(tab)
    :drag => drag_by_finger(tab)
    :turn => turn_screen(tab)
  }

  tab.click("3 min")
  tab.resize(1280, 800)
  tab.reload()
  tab.click("Start of {if label == "Name" { "77" } else { "Mill Gate" }}")
  expect tab.value(field) == "77"
}

test "every form stays open, and filled in, when the screen is turned" {
  (button, field) = each(("Add junction", "Junction name"), ("Add street", "Name of the street"))
  tab = open_tab("/")
  tab.click(button)
  tab.type(field, "Boat Yard")
  turn_screen(tab)
  expect tab.value(field) == "Boat Yard"
  tab.click("Add")
  expect tab.count(css("dialog")) == 0 and tab.screen().contains("Boat Yard")
}

test "the form that protects a run stays filled in when the screen is turned" {
  tab = open_tab("/")
  tab.click("Protect a run")
  tab.type(css("input[aria-label=Need]"), "12")
  turn_screen(tab)
  tab.click("Protect")
  expect helpers.protected_runs(tab)
    == ["Harbor Avenue eastbound Mill Gate to Ferry Landing | 35 s Met | 12"]
}

test "Dismiss all doesn't take a finding that the number being typed brings" {
  tab = open_evening(is_wide: true)
  begin_typing(tab, "Library", "Offset", "60")
  tab.click("Dismiss all")
  expect figures(tab, "Library") == "80 +60 10" and tally(tab) == "1 | 3 findings are dismissed."
  expect tab.texts(css(".findings .note"))
    == ["Orchard Road eastbound The run from Elm School is stopped at Infirmary."]
}

test "Dismiss all works though the number being typed moves it" {
  tab = open_evening(is_wide: true)
  begin_typing(tab, "Mill Gate", "North–south green", "25")
  tab.click("Dismiss all")
  expect tab.value(css("input[aria-label='North–south green']")) == "25"
  expect tally(tab) == "1 | 4 findings are dismissed."
  expect tab.has_text(css(".findings .note"), "The greens leave 9 s")
}

test "a protected run is chosen though the number being typed moves it" {
  set_time_limit(120s)
  tab = open_evening(is_wide: true)
  ask_to_protect(tab, "Harbor Avenue", "Eastbound", "Mill Gate", "Union Square", "5")
  begin_typing(tab, "Mill Gate", "North–south green", "25")
  tab.click(css(".protected-runs .note"))
  expect tab.value(css("input[aria-label='North–south green']")) == "25"
  expect tab.count(css(".chart .marked")) > 0
}

// The evening has a protected run and a dismissal, and 44 is being typed as Ferry Landing's cycle.
// That adds a warning above the lists, and takes away two of the chart's runs.
fn open_half_typed(browser: Str, width: Int, meters: Meters) -> BrowserTab {
  var town = sample.town()
  town.set_link(0, 1, Link { ..town.streets[0].stops[1].link, meters })
  protect(edit town, :evening, "Union Square", "Ferry Landing", 5)
  protect(edit town, :evening, "Mill Gate", "Union Square", 5)
  town.dismiss(:evening, findings.of_plan(town, :evening).filter(it => it.kind() == :missed))
  tab = test_tabs.open_blank_tab(browser: browser)
  tab.resize(width, 2600)
  tab.store(:local, "city", json.encode(town))
  tab.visit("/")
  tab.click("Evening")
  begin_typing(tab, "Ferry Landing", "Own cycle", "44")
  tab
}

const controls: List<Text> = [
  ".findings [aria-label^='Dismiss Station Street']",
  ".findings li:last-child .note",
  ".findings .row button",
  ".protected-runs li:last-child .note svg",
  ".protected-runs li:last-child [aria-label^=Stop]",
  "[aria-label='Default cycle']",
  ".inspector .fields > button",
  ".forward .pieces li:first-child button",
  ".wave-card.backward input",
  "[aria-label='Line up the greens'] button:first-child",
  "[aria-label='More for this street']",
  "summary",
  ".plans [aria-selected=false]",
]

fn focused(tab: BrowserTab) -> Text? {
  if tab.count(css(":focus")) == 0 { none } else { tab.name_of(css(":focus")) }
}

fn expect_same_as_after_enter(press: fn(BrowserTab), width: Int = 1440, meters: Meters = 450) {
  hasty = open_half_typed("hasty", width, meters)
  patient = open_half_typed("patient", width, meters)
  patient.press("enter")
  for tab in [hasty, patient] {
    press(tab)

    // The two pointers end up over different things, which may have tooltips. A menu covers them.
    if not tab.is_visible("Delete this street") { tab.hover(css("h1")) }
    wait(1s)
  }

  expect hasty.stored(:local, "city") == patient.stored(:local, "city")
  expect hasty.screen() == patient.screen()
  expect focused(hasty) == focused(patient)
}

test "whatever is clicked while a number is being typed, it's as if Enter had come first" {
  set_time_limit(120s)
  control = css(controls[each(0..controls.size)])
  expect_same_as_after_enter(tab => tab.click(control))
}

test "so is a tap" {
  set_time_limit(120s)
  control = css(controls[each(0, 3, 8)])
  expect_same_as_after_enter(tab => tab.tap(control))
}

test "so is a click in a narrow window, where the outline and the map are below the chart" {
  set_time_limit(120s)
  control = each(css(".entry .name", text: "Library"), css(".lamp[data-tip=Library]"))
  expect_same_as_after_enter(tab => tab.click(control), width: 1000)
}

test "so is a click on a map that's large enough to be dragged" {
  set_time_limit(120s)
  expect_same_as_after_enter(
    tab => tab.click(css(".lamp[data-tip=Library]")),
    width: 1000,
    meters: 3000,
  )
}

test "so is a drag, of a row or of the edge that closes the field's pane" {
  set_time_limit(120s)
  (from, to) = each(
    (css(".entry .name", text: "Union Square"), css(".entry .name", text: "Station")),
    (css(":nth-child(2 of [role=separator])"), "Help"),
  )
  expect_same_as_after_enter(tab => tab.drag(from, to))
}

// Holds the pointer down on a control, and lets go without moving it.
fn press_and_release(tab: BrowserTab, control: Str) {
  tab.hover(control)
  tab.pointer_down()
  tab.pointer_up()
}

test "a click on something that the number takes away only enters it" {
  set_time_limit(120s)
  (name, field, text, control) = each(
    ("Library", "Offset", "60", "[aria-label^='Dismiss Orchard Road']"),
    ("Ferry Port", "Own cycle", "110", "[aria-label^='Dismiss Union Square']"),
    ("Union Square", "Own cycle", "70", ".forward .pieces li:first-child button"),
  )
  tab = open_evening(is_wide: true)
  begin_typing(tab, name, field, text)
  press_and_release(tab, css(control))
  expect tab.value(css("input[aria-label='{field}']")) == text
  tab.click("Undo")
  expect tab.is_disabled("Undo") and tally(tab) == "4"
}

test "Undo, which the number being typed enables, takes that number back" {
  tab = open_evening(is_wide: true)
  begin_typing(tab, "Library", "Offset", "60")
  press_and_release(tab, "Undo")
  expect figures(tab, "Library") == "80 +72 22"
  tab.click("Redo")
  expect figures(tab, "Library") == "80 +60 10"
}

test "Redo, which the number being typed disables, leaves the last change listed" {
  tab = open_evening(is_wide: true)
  for step in ["Add district", "Undo"] { tab.click(step) }
  begin_typing(tab, "Library", "Offset", "60")
  press_and_release(tab, "Redo")
  expect figures(tab, "Library") == "80 +60 10" and tab.count(css(".last-change li")) > 0
}

test "Fit the greens starts from the number that's being typed" {
  tab = open_evening(is_wide: true)
  choose(tab, "Mill Gate")
  helpers.enter(tab, "North–south green", "25")
  tab.type(css("input[aria-label='Minimum walk']"), "27")
  tab.click("Fit the greens to the cycle")
  expect tab.texts(css(".shares")) == ["Runs 28 s E–W, 19 s N–S, and leaves 27 s to walk."]
}

test "a protected run is chosen by its icon, though the number being typed changes that icon" {
  tab = open_evening(is_wide: true)
  tab.click("Protect Harbor Avenue eastbound from Mill Gate to Union Square")
  begin_typing(tab, "Mill Gate", "East–west green", "30")
  tab.click(css(".protected-runs .note svg"))
  expect tab.count(css(".protected-runs .missed [aria-pressed=true]")) == 1
}

test "a press that's taken back, by moving off Dismiss all, counts for nothing then or later" {
  tab = open_evening(is_wide: true)
  begin_typing(tab, "Library", "Offset", "60")
  tab.hover("Dismiss all")
  tab.pointer_down()
  tab.point_at(css(".findings h2"), 5.0, 5.0)
  tab.pointer_up()
  expect figures(tab, "Library") == "80 +60 10" and tally(tab) == "4"
  tab.press_in("Dismiss all", "enter")
  expect tally(tab) == "0 | 4 findings are dismissed."
}
