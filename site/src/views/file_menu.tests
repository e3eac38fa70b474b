import test_tabs { BrowserTab, css, open_tab }
import ../helpers { choose, enter, figures, windows }

with test_tabs

fn pick(tab: BrowserTab, item: Str) {
  tab.click("City")
  tab.click(item)
}

fn open_text(tab: BrowserTab, text: Str) {
  tab.add_file("city.json", "application/json", text.bytes)
  pick(tab, "Open a file…")
  tab.drop_files(css(".drop-zone"), ["city.json"])
}

test "a saved file opens in another browser" {
  tab = open_tab("/")
  choose(tab, "Mill Gate")
  enter(tab, "Offset", "7")
  pick(tab, "Save to a file")
  other = open_tab("/", browser: "office")
  open_text(other, tab.downloads()[0].text())
  expect figures(other, "Mill Gate") == "80 +7 22"
}

test "a file in which a group is inside itself is refused" {
  tab = open_tab("/")
  open_text(tab, json.encode(sample.town()).replace(`"parent":13`, `"parent":14`))
  expect tab.is_visible("That isn't a city that this page saved. Nothing has changed.")
  tab.click("Cancel")
  expect tab.is_disabled("Undo")
}

test "a city is built from nothing, and its greens are lined up" {
  tab = open_tab("/")
  pick(tab, "Start an empty city")
  tab.click("Replace")
  tab.click("Add the first street")
  tab.type("Name of the street", "High Street")
  tab.click("Add")
  for name in ["First", "Second"] {
    tab.click("Add junction")
    tab.type("Junction name", name)
    tab.click("Add")
  }

  // Both are green for the same 36 seconds, and are 25 seconds apart.
  expect windows(tab) == ["11 s", "11 s"]
  tab.click("Both ways")
  expect windows(tab) == ["21 s", "21 s"] and figures(tab, "Second") == "80 +40 40"
}

test "saved work that can't be read is reported" {
  tab = open_tab("/")
  tab.store(:local, "city", "damaged")
  tab.reload()
  expect tab.has_text(css(".alert"), "couldn't be read") and windows(tab) == ["35 s", "28 s"]
}
