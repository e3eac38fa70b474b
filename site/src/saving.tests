import json
import test_tabs { BrowserTab, css, open_tab }
import ./helpers { figures, windows }

test "a change still shows, and can be undone, when it can't be saved" with test_tabs {
  tab = open_tab("/")
  tab.set_storage_full(true)
  tab.click("Eastbound")
  tab.click("Add district")
  expect windows(tab)[0] == "36 s" and figures(tab, "New district") == "80 +0 0"
  for _ in 0..2 { tab.click("Undo") }
  expect windows(tab)[0] == "35 s"
}

// A tab that's frozen, or that the Back button brings up, hasn't heard what was saved meanwhile.
fn save_unheard(tab: BrowserTab) -> Text {
  var newer = sample.town()
  newer.remove_street(0)
  tab.store(:local, "city", json.encode(newer), is_heard: false)
  json.encode(newer)
}

test "a tab that slept through another's save doesn't erase it" with test_tabs {
  tab = open_tab("/")
  newer = save_unheard(tab)
  tab.click("Add district")
  expect tab.stored(:local, "city") == newer
}

// These are the ways to save, and each one that says or does something once it has saved.
const saving_steps: List<List<Text>> = [
  ["Undo"],
  ["Redo"],
  ["Add corridor"],
  ["Eastbound"],
  ["Copy evening"],
  ["Protect Harbor Avenue eastbound from Mill Gate to Ferry Landing"],
  ["Dismiss all"],
  ["Delete Mill Gate"],
  ["More for this street", "Delete this street"],
  ["City", "Start an empty city", "Replace"],
]

test "whatever such a tab does, it catches up, says so, and changes nothing" with test_tabs {
  set_time_limit(120s)
  steps = saving_steps[each(0..saving_steps.size)]
  tab = open_tab("/")
  for step in ["Add district", "Add district", "Undo"] { tab.click(step) }
  helpers.choose(tab, "Mill Gate")
  newer = save_unheard(tab)
  for step in steps { tab.click(step) }
  expect tab.stored(:local, "city") == newer
  expect figures(tab, "Mill Gate") == "no such row"
  expect tab.is_disabled("Undo") and tab.is_disabled("Redo")
  expect tab.texts(css(".toasts"))
    == ["Another tab changed this city, so that wasn't done. This tab is up to date now. ×"]

  tab.click("Add district")
  expect tab.stored(:local, "city") != newer and figures(tab, "Mill Gate") == "no such row"
}
