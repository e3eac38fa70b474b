import json
import test_tabs { BrowserTab, css, open_tab }
import ./helpers { figures, windows }
import ./rules/city { Junction, usual_minimums }

const side = 12

fn grid() -> City {
  var built = City()
  for row in 0..side { _ = built.add_street("Avenue {row}", :east_west) }
  for column in 0..side {
    crossing = built.add_street("Street {column}", :north_south)
    for row in 0..side {
      id = built.add_junction(Junction { name: "Corner {row}/{column}", minimums: usual_minimums })
      built.join(row, column, id)
      built.join(crossing, row, id)
    }
  }

  built
}

test "a grid of 144 junctions is lined up and retimed" with test_tabs {
  set_time_limit(120s)
  tab = open_tab("/")
  tab.store(:local, "city", json.encode(grid()))
  tab.click("Eastbound")
  expect windows(tab)[0] == "36 s" and tab.count(css(".lamp")) == 144
  for _ in 0..10 { tab.press_in("Start of Corner 0/3", "right") }
  expect windows(tab)[0] == "26 s"
  tab.click(css(".lamp[data-tip='Corner 4/2']"))
  expect tab.texts(css(".stop.selected b")) == ["Corner 4/2"]
}

test "in a grid whose findings are all dismissed, a new one stands alone" with test_tabs {
  set_time_limit(120s)
  tab = open_tab("/")
  tab.store(:local, "city", json.encode(grid()))

  // Junctions are 25 s apart, so each way a green of 36 s has 5 stops, and one of 24 s has 11.
  expect helpers.tally(tab) == "384"
  helpers.dismiss(tab, "Street 11 northbound: The run from Corner 3/11")
  expect helpers.tally(tab) == "383 | 1 finding is dismissed."
  tab.click("Dismiss all")
  tab.click(css(".lamp[data-tip='Corner 4/2']"))
  helpers.enter(tab, "Minimum walk", "15")
  expect helpers.tally(tab) == "1 | 384 findings are dismissed."
  expect tab.texts(css(".findings li b")) == ["Corner 4/2"]
}

test "a change still shows, and can be undone, when it can't be saved" with test_tabs {
  tab = open_tab("/")
  tab.set_storage_full(true)
  tab.click("Eastbound")
  tab.click("Add district")
  expect windows(tab)[0] == "36 s" and figures(tab, "New district") == "80 +0 0"
  for _ in 0..2 { tab.click("Undo") }
  expect windows(tab)[0] == "35 s"
}

test "undo goes back 200 steps, and ends at a reload" with test_tabs {
  set_time_limit(180s)
  tab = open_tab("/")
  tab.focus("Start of Mill Gate")
  for _ in 0..201 { tab.press("right") }
  for _ in 0..200 { tab.press("ctrl+z") }
  expect figures(tab, "Mill Gate") == "80 +1 16" and tab.is_disabled("Undo")
  tab.click("Redo")
  tab.reload()
  expect figures(tab, "Mill Gate") == "80 +2 17"
  expect tab.is_disabled("Undo") and tab.is_disabled("Redo")
}

// A tab that's frozen, or that the Back button brings up, hasn't heard what was saved meanwhile.
fn save_unheard(tab: BrowserTab) -> Text {
  var newer = sample.town()
  newer.remove_street(0)
  tab.store(:local, "city", json.encode(newer), is_heard: false)
  json.encode(newer)
}

test "a tab that slept through another's save doesn't erase it" with test_tabs {
  tab = open_tab("/")
  newer = save_unheard(tab)
  tab.click("Add district")
  expect tab.stored(:local, "city") == newer
}

// These are the ways to save, and each one that says or does something once it has saved.
const saving_steps: List<List<Text>> = [
  ["Undo"],
  ["Redo"],
  ["Add corridor"],
  ["Eastbound"],
  ["Copy evening"],
  ["Protect Harbor Avenue eastbound from Mill Gate to Ferry Landing"],
  ["Dismiss all"],
  ["Delete Mill Gate"],
  ["More for this street", "Delete this street"],
  ["City", "Start an empty city", "Replace"],
]

test "whatever such a tab does, it catches up, says so, and changes nothing" with test_tabs {
  set_time_limit(120s)
  steps = saving_steps[each(0..saving_steps.size)]
  tab = open_tab("/")
  for step in ["Add district", "Add district", "Undo"] { tab.click(step) }
  helpers.choose(tab, "Mill Gate")
  newer = save_unheard(tab)
  for step in steps { tab.click(step) }
  expect tab.stored(:local, "city") == newer
  expect figures(tab, "Mill Gate") == "no such row"
  expect tab.is_disabled("Undo") and tab.is_disabled("Redo")
  expect tab.texts(css(".toasts"))
    == ["Another tab changed this city, so that wasn't done. This tab is up to date now. ×"]

  tab.click("Add district")
  expect tab.stored(:local, "city") != newer and figures(tab, "Mill Gate") == "no such row"
}
