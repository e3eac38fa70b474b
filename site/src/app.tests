import test_tabs { css, open_tab }
import ./helpers { choose, drag_into, figures, resize, windows }

with test_tabs

test "the outline shows each row's cycle, offset and wrapped start" {
  tab = open_tab("/")
  expect figures(tab, "Harbor West") == "80 +5 15"
  expect figures(tab, "Market Cross") == "80 +81 16"
  expect figures(tab, "Infirmary") == "60 +99 47"
}

test "dragging a junction regroups it in one plan, which is saved" {
  tab = open_tab("/")
  drag_into(tab, "Market Cross", "Old Town")
  expect figures(tab, "Market Cross") == "60 +81 21"
  tab.click("Evening")
  expect figures(tab, "Market Cross") == "80 +76 16"
  tab.reload()
  expect figures(tab, "Market Cross") == "60 +81 21"
}

test "a corridor isn't put in a corridor, and the page says why" {
  tab = open_tab("/")
  drag_into(tab, "Harbor East", "Harbor West")
  expect tab.has_text(css(".toasts"), "A corridor can only go in a district")
  expect figures(tab, "Harbor East") == "80 +40 50" and tab.is_disabled("Undo")
}

test "a new corridor goes in the selected district, and can be undone and redone" {
  tab = open_tab("/")
  choose(tab, "Library")
  tab.click("Add corridor")
  expect figures(tab, "New corridor") == "60 +0 0"
  tab.click("Undo")
  expect figures(tab, "New corridor") == "no such row"
  tab.click("Redo")
  expect figures(tab, "New corridor") == "60 +0 0"
}

test "two tabs keep each other's work, and neither can undo it" {
  (first, second) = (open_tab("/"), open_tab("/"))
  first.click("Add district")
  second.click("Add corridor")
  expect figures(first, "New corridor") == "80 +0 0"
    and figures(second, "New district") == "80 +0 0"
  expect first.is_disabled("Undo")
}

test "the help's example does what it says" {
  tab = open_tab("/")
  tab.press("?")
  expect tab.has_text(css("dialog"), "Drag Union Square into Harbor West")
  tab.click("Close")
  drag_into(tab, "Union Square", "Harbor West")
  expect windows(tab) == ["5 s", "Broken"]
  tab.click("Both ways")
  expect not windows(tab).has("Broken")
}

test "a row is regrouped, and that's undone and redone, by the keyboard" {
  tab = open_tab("/")
  choose(tab, "Market Cross")
  tab.press("alt+shift+left")
  expect figures(tab, "Market Cross") == "80 +81 11"
  tab.press("ctrl+z")
  expect figures(tab, "Market Cross") == "80 +81 16"
  tab.press("ctrl+shift+z")
  expect figures(tab, "Market Cross") == "80 +81 11"
}

test "the page fits a phone, even with a long name" {
  tab = open_tab("/")
  resize(tab, 360, 740)
  choose(tab, "Market Cross")
  helpers.enter(tab, "Name", "W".repeat(60))
  helpers.enter(tab, "Own cycle", "50")
  tab.click("Distances and travel times")
  helpers.enter(tab, "Eastbound time, Mill Gate – Canal Bridge", "46")
  expect not tab.overflows_horizontally(css("html"))
}

test "the outline shows names of 30 characters whole, and their rows can still be dragged" {
  set_time_limit(120s)
  tab = open_tab("/")
  resize(tab, 1440, 900)
  for (from, to) in [
    ("Mill Gate", "Harbor Avenue & Mill Gate Road"),
    ("Canal Bridge", "MEADOWBROOK ROAD & MAIN STREET"),
    ("Market Cross", "WWWWWWWWWWWWWWWWWWWWWWWWWWWWWW"),
    ("Elm School", "Oberwaldmannsdorferhauptstraße"),
    ("Harbor East", "Commonwealth & Woodward Avenue"),
  ] {
    helpers.rename(tab, from, to)
  }

  expect not tab.overflows_horizontally(css(".entry, .entry .name, [role=treeitem]"))
  rows = tab.bounding_boxes(css("[role=treeitem]"))
  starts = tab.bounding_boxes(css(".entry .start"))
  cycles = tab.bounding_boxes(css(".entry .cycle"))
  for at, name in tab.bounding_boxes(css(".entry .name")) {
    expect rows[at].y <= name.y and name.y + name.height <= rows[at].y + rows[at].height
    expect not name.overlaps(cycles[at]) and starts[at].x == starts[0].x
    expect at == 0 or not rows[at].overlaps(rows[at - 1])
  }

  drag_into(tab, "Harbor Avenue & Mill Gate Road", "Orchard")
  expect figures(tab, "Harbor Avenue & Mill Gate Road") == "60 +0 8"
}

test "rows can be put in another order" {
  tab = open_tab("/")
  choose(tab, "Canal Bridge")
  tab.press("alt+shift+up")
  expect tab.texts(css(".entry .name"))[2..5] == ["Canal Bridge", "Mill Gate", "Market Cross"]
}

test "a flag shows through a closed group, and on the other plan's tab" {
  tab = open_tab("/")
  choose(tab, "Old Town")
  tab.press("left")
  expect tab.texts(css(".entry:has(.flag) .name")) == ["Old Town"]
  expect tab.texts(css("[role=tab]:has(.flag)")) == ["Morning"]
  choose(tab, "Mill Gate")
  helpers.enter(tab, "Minimum walk", "60")
  expect tab.texts(css("[role=tab]:has(.flag)")) == ["Morning", "Evening"]
}

test "random use doesn't break the page" {
  set_time_limit(180s)
  open_tab("/").run_random_steps(120)
}
