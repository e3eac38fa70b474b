import test_tabs { open_tab }
import ./helpers { figures }

test "undo goes back 200 steps, and ends at a reload" with test_tabs {
  set_time_limit(180s)
  tab = open_tab("/")
  tab.focus("Start of Mill Gate")
  for _ in 0..201 { tab.press("right") }
  for _ in 0..200 { tab.press("ctrl+z") }
  expect figures(tab, "Mill Gate") == "80 +1 16" and tab.is_disabled("Undo")
  tab.click("Redo")
  tab.reload()
  expect figures(tab, "Mill Gate") == "80 +2 17"
  expect tab.is_disabled("Undo") and tab.is_disabled("Redo")
}
