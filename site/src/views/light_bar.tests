import json
import test_tabs { BrowserTab, css, open_tab }
import ../helpers { enter, figures, open_evening, open_text, open_wide, pick, resize, windows }
import ../rules/city { City }
import ../rules/sample

with test_tabs

fn point_at_second(tab: BrowserTab, bar: Str, second: F64) {
  tab.point_at(bar, second * tab.bounding_box(bar).width / 360.0, 12.0)
}

test "sliding a bar shows its effect at once, and is one step to undo" {
  tab = open_tab("/")
  point_at_second(tab, "Start of Canal Bridge", 100.0)
  tab.pointer_down()
  point_at_second(tab, "Start of Canal Bridge", 110.0)
  expect windows(tab) == ["28 s", "25 s"]
  point_at_second(tab, "Start of Canal Bridge", 120.0)
  tab.pointer_up()
  point_at_second(tab, "Start of Canal Bridge", 150.0)
  expect figures(tab, "Canal Bridge") == "80 +57 72"
  tab.click("Undo")
  expect figures(tab, "Canal Bridge") == "80 +37 52" and tab.is_disabled("Undo")
}

test "Escape abandons a slide, even if the pointer moves on" {
  tab = open_tab("/")
  point_at_second(tab, "Start of Mill Gate", 100.0)
  tab.pointer_down()
  point_at_second(tab, "Start of Mill Gate", 120.0)
  tab.press("escape")
  point_at_second(tab, "Start of Mill Gate", 130.0)
  tab.pointer_up()
  expect figures(tab, "Mill Gate") == "80 +0 15" and tab.is_disabled("Undo")
}

test "a click selects a junction, and leaves an offset that's over a cycle as it was" {
  tab = open_tab("/")
  tab.click("Start of Market Cross")
  expect tab.value(css("input[aria-label=Offset]")) == "81" and tab.is_disabled("Undo")
}

test "the arrow keys move a start, and wrap round the cycle" {
  tab = open_tab("/")
  tab.press_in("Start of Mill Gate", "left")
  expect figures(tab, "Mill Gate") == "80 +79 14"
  tab.press("shift+right")
  expect figures(tab, "Mill Gate") == "80 +4 19"
}

test "a slide lists a finding that it changes, but only ends a dismissal once it's let go" {
  tab = open_evening()
  helpers.dismiss(tab, "Orchard Road eastbound")
  helpers.show_street(tab, "Orchard Road")
  point_at_second(tab, "Start of Library", 100.0)
  tab.pointer_down()
  point_at_second(tab, "Start of Library", 88.0)
  expect tab.has_text(css(".findings"), "The run from Elm School is stopped at Infirmary.")
  tab.press("escape")
  tab.pointer_up()
  expect helpers.tally(tab) == "3 | 1 finding is dismissed."
}

fn slide_canal_bridge_to_69(tab: BrowserTab) {
  point_at_second(tab, "Start of Canal Bridge", 100.0)
  tab.pointer_down()
  point_at_second(tab, "Start of Canal Bridge", 132.0)
  expect figures(tab, "Canal Bridge") == "80 +69 4"
}

test "a slide that's cut off by a change of layout is dropped" {
  set_time_limit(120s)
  tab = open_wide()
  slide_canal_bridge_to_69(tab)
  resize(tab, 1000, 1400)
  tab.pointer_up()
  expect figures(tab, "Canal Bridge") == "80 +37 52" and windows(tab) == ["35 s", "28 s"]
  expect tab.is_disabled("Undo")

  enter(tab, "Offset", "10")
  pick(tab, "Save to a file")
  (reloaded, office) = (open_tab("/"), open_tab("/", browser: "office"))
  open_text(office, tab.downloads()[0].text())
  for it in [tab, reloaded, office] {
    expect figures(it, "Canal Bridge") == "80 +10 25" and windows(it) == ["10 s", "6 s"]
  }
}

// Each of these takes the row of lights away from the pointer that's holding it.
type Cut =
  | new_layout
  | other_plan
  | other_street
  | junction_elsewhere
  | row_replaced
  | chart_gone
  | tab_hidden
  | pointer_lost

fn save_elsewhere(tab: BrowserTab, make: fn(edit City)) {
  var town = sample.town()
  make(edit town)
  tab.store(:local, "city", json.encode(town))
}

fn cut_off(tab: BrowserTab, cut: Cut) {
  match cut {
    :new_layout => resize(tab, 1000, 1400)
    :other_plan => tab.press_in("Evening", "enter")
    :other_street => tab.press_in(css("[role=tab]", text: "Chapel Lane"), "enter")
    :junction_elsewhere => {
      for key in ["end", "enter"] { tab.press_in(css("[role=tree]"), key) }
    }
    :row_replaced => save_elsewhere(tab, it => it.leave(0, sample.id_of(it, "Mill Gate")))
    :chart_gone => save_elsewhere(tab, it => {
      for stop in copy it.streets[0].stops {
        if stop.junction != sample.id_of(it, "Canal Bridge") { it.leave(0, stop.junction) }
      }
    })
    :tab_hidden => {
      tab.hide()
      tab.show()
    }
    :pointer_lost => tab.fire_event("Start of Canal Bridge", "lostpointercapture")
  }
}

// The page shows the same as one that's opened now, and its file is what the browser has kept.
fn expect_as_saved(tab: BrowserTab) {
  tab.click("Morning")
  expect tab.texts(css(".entry")) == open_tab("/").texts(css(".entry"))
  pick(tab, "Save to a file")
  expect tab.downloads()[0].text() == (tab.stored(:local, "city") else json.encode(sample.town()))
}

test "whatever cuts a slide off, it's dropped, and the page and a file show what's saved" {
  set_time_limit(120s)
  cut = Cut.all[each(0..Cut.all.size)]
  tab = open_tab("/")
  slide_canal_bridge_to_69(tab)
  cut_off(tab, cut)

  // The pointer is still down, and may pass over the row that took the old one's place.
  if cut != :chart_gone {
    tab.point_at(css(".plot > :nth-child(2 of .stop) .bar"), 40.0, 12.0)
  }

  tab.pointer_up()
  expect tab.is_disabled("Undo")
  expect_as_saved(tab)
}

test "a click on the street that's in view drops a slide too, and so does Escape on another row" {
  tab = open_tab("/")
  slide_canal_bridge_to_69(tab)
  if each(true, false) {
    tab.fire_event(css(".road.shown"), "click")
  } else {
    tab.press_in("Start of Mill Gate", "escape")
  }

  tab.pointer_up()
  expect figures(tab, "Canal Bridge") == "80 +37 52" and tab.is_disabled("Undo")
}

test "a slide doesn't come back with the plan that it began in" {
  tab = open_tab("/")
  slide_canal_bridge_to_69(tab)
  for peak in ["Evening", "Morning"] { tab.press_in(peak, "enter") }
  expect figures(tab, "Canal Bridge") == "80 +37 52"
  tab.pointer_up()
  expect tab.is_disabled("Undo")
}

test "a dialog doesn't take the row away, so a slide that's let go behind one is saved" {
  tab = open_tab("/")
  slide_canal_bridge_to_69(tab)
  tab.press("?")
  tab.pointer_up()
  tab.click("Close")
  expect figures(tab, "Canal Bridge") == "80 +69 4"
  expect_as_saved(tab)
}

test "a second finger drops the first one's slide, and only its own lifting saves its own" {
  tab = open_tab("/")
  second = tab.bounding_box("Start of Mill Gate").width / 360.0
  tab.finger_down("Start of Canal Bridge", 100.0 * second, 12.0)
  tab.finger_move("Start of Canal Bridge", 132.0 * second, 12.0)
  tab.finger_down("Start of Mill Gate", 100.0 * second, 12.0, finger: 2)
  tab.finger_up()
  tab.finger_move("Start of Mill Gate", 120.0 * second, 12.0, finger: 2)
  tab.finger_up(finger: 2)
  expect figures(tab, "Canal Bridge") == "80 +37 52" and figures(tab, "Mill Gate") == "80 +20 35"
  expect_as_saved(tab)
}

test "a file that's saved in the middle of a slide doesn't have it" {
  tab = open_tab("/")
  slide_canal_bridge_to_69(tab)
  tab.press_in("City", "enter")
  tab.press_in("Save to a file", "enter")
  expect tab.downloads()[0].text() == json.encode(sample.town())
}
