import test_tabs { BrowserTab, css, open_tab, wait }
import ../helpers { enter, figures, open_text, pick, windows }

with test_tabs

fn point_at_second(tab: BrowserTab, bar: Str, second: F64) {
  tab.point_at(bar, second * tab.bounding_box(bar).width / 360.0, 12.0)
}

test "sliding a bar shows its effect at once, and is one step to undo" {
  tab = open_tab("/")
  point_at_second(tab, "Start of Canal Bridge", 100.0)
  tab.pointer_down()
  point_at_second(tab, "Start of Canal Bridge", 110.0)
  expect windows(tab) == ["28 s", "25 s"]
  point_at_second(tab, "Start of Canal Bridge", 120.0)
  tab.pointer_up()
  point_at_second(tab, "Start of Canal Bridge", 150.0)
  expect figures(tab, "Canal Bridge") == "80 +57 72"
  tab.click("Undo")
  expect figures(tab, "Canal Bridge") == "80 +37 52" and tab.is_disabled("Undo")
}

test "Escape abandons a slide, even if the pointer moves on" {
  tab = open_tab("/")
  point_at_second(tab, "Start of Mill Gate", 100.0)
  tab.pointer_down()
  point_at_second(tab, "Start of Mill Gate", 120.0)
  tab.press("escape")
  point_at_second(tab, "Start of Mill Gate", 130.0)
  tab.pointer_up()
  expect figures(tab, "Mill Gate") == "80 +0 15" and tab.is_disabled("Undo")
}

test "a click selects a junction, and leaves an offset that's over a cycle as it was" {
  tab = open_tab("/")
  tab.click("Start of Market Cross")
  expect tab.value(css("input[aria-label=Offset]")) == "81" and tab.is_disabled("Undo")
}

test "the arrow keys move a start, and wrap round the cycle" {
  tab = open_tab("/")
  tab.press_in("Start of Mill Gate", "left")
  expect figures(tab, "Mill Gate") == "80 +79 14"
  tab.press("shift+right")
  expect figures(tab, "Mill Gate") == "80 +4 19"
}

test "a slide lists a finding that it changes, but only ends a dismissal once it's let go" {
  tab = open_tab("/")
  tab.click("Evening")
  helpers.dismiss(tab, "Orchard Road eastbound")
  helpers.show_street(tab, "Orchard Road")
  point_at_second(tab, "Start of Library", 100.0)
  tab.pointer_down()
  point_at_second(tab, "Start of Library", 88.0)
  expect tab.has_text(css(".findings"), "The run from Elm School is stopped at Infirmary.")
  tab.press("escape")
  tab.pointer_up()
  expect helpers.tally(tab) == "3 | 1 finding is dismissed."
}

fn slide_canal_bridge_to_69(tab: BrowserTab) {
  point_at_second(tab, "Start of Canal Bridge", 100.0)
  tab.pointer_down()
  point_at_second(tab, "Start of Canal Bridge", 132.0)
  expect figures(tab, "Canal Bridge") == "80 +69 4"
}

fn resize(tab: BrowserTab, width: Int) {
  tab.resize(width, 900)
  wait(1s)
}

test "a slide that's cut off by a change of layout is dropped" {
  set_time_limit(120s)
  tab = open_tab("/")
  resize(tab, 1440)
  slide_canal_bridge_to_69(tab)
  resize(tab, 1000)
  tab.pointer_up()
  expect figures(tab, "Canal Bridge") == "80 +37 52" and windows(tab) == ["35 s", "28 s"]
  expect tab.is_disabled("Undo")

  enter(tab, "Offset", "10")
  pick(tab, "Save to a file")
  (reloaded, office) = (open_tab("/"), open_tab("/", browser: "office"))
  open_text(office, tab.downloads()[0].text())
  for it in [tab, reloaded, office] {
    expect figures(it, "Canal Bridge") == "80 +10 25" and windows(it) == ["10 s", "6 s"]
  }
}
