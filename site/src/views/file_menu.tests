import test_tabs { BrowserTab, css, open_tab, role }
import ../helpers {
  choose, dismiss, enter, figures, open_evening, open_text, pick, protected_runs, tally, windows,
}

with test_tabs

test "a saved file opens in another browser" {
  tab = open_tab("/")
  choose(tab, "Mill Gate")
  enter(tab, "Offset", "7")
  pick(tab, "Save to a file")
  other = open_tab("/", browser: "office")
  open_text(other, tab.downloads()[0].text())
  expect figures(other, "Mill Gate") == "80 +7 22"
}

test "protected runs go into a file, and one whose run is out of order is refused" {
  tab = open_tab("/")
  tab.click("Protect Harbor Avenue westbound from Ferry Landing to Mill Gate")
  pick(tab, "Save to a file")
  text = tab.downloads()[0].text()
  other = open_tab("/", browser: "office")
  open_text(other, text)
  expect protected_runs(other)
    == ["Harbor Avenue westbound Ferry Landing to Mill Gate | 28 s Met | 28"]

  third = open_tab("/", browser: "home")
  open_text(third, text.replace(`"direction":"backward"`, `"direction":"forward"`))
  expect third.is_visible("That isn't a city that this page saved. Nothing has changed.")
}

test "dismissals go into a file, and an older file opens with none" {
  tab = open_evening()
  dismiss(tab, "Station Street northbound")
  pick(tab, "Save to a file")
  pick(tab, "Start an empty city")
  tab.click("Replace")
  expect tally(tab) == "0"
  text = tab.downloads()[0].text()
  open_text(tab, text)
  expect tally(tab) == "3 | 1 finding is dismissed."
  open_text(tab, "{text.cut_text(`,"dismissed":`).0}}")
  expect tally(tab) == "4"
}

test "a file is opened by its button, and that can be undone" {
  tab = open_tab("/")
  tab.add_file("empty.json", "application/json", json.encode(City()).bytes)
  pick(tab, "Open a file…")
  tab.type(css("input[type=file]"), "empty.json")
  expect tab.is_visible("There are no streets yet")
  tab.click("Undo")
  expect windows(tab) == ["35 s", "28 s"]
}

test "a file in which a group is inside itself is refused" {
  tab = open_tab("/")
  open_text(tab, json.encode(sample.town()).replace(`"parent":13`, `"parent":14`))
  expect tab.is_visible("That isn't a city that this page saved. Nothing has changed.")
  tab.click("Cancel")
  expect tab.is_disabled("Undo")
}

// Returns the sample with another junction in the place of Canal Bridge, on Harbor Avenue.
fn sample_with_repeat(name: Str) -> Text {
  town = sample.town()
  stop = `"junction":`
  json.encode(town)
    .replace("{stop}{sample.id_of(town, "Canal Bridge")},", "{stop}{sample.id_of(town, name)},")
}

test "a file with a junction twice on one street, or on two east–west streets, is refused" {
  tab = open_tab("/")
  open_text(tab, sample_with_repeat(each("Union Square", "Library")))
  expect tab.is_visible("That isn't a city that this page saved. Nothing has changed.")
  tab.click("Cancel")
  expect tab.is_disabled("Undo")
}

test "if an earlier version saved such a city, that's reported and its text is kept" {
  tab = open_tab("/")
  tab.store(:local, "city", sample_with_repeat("Library"))
  tab.reload()
  expect tab.has_text(css(".alert"), "couldn't be read")
  tab.click("Add district")
  expect tab.stored(:local, "city.unread") == sample_with_repeat("Library")
}

test "a city is built from nothing, and its greens are lined up" {
  tab = open_tab("/")
  pick(tab, "Start an empty city")
  tab.click("Replace")
  tab.click("Add the first street")
  tab.type("Name of the street", "High Street")
  tab.click("Add")
  for name in ["First", "Second"] {
    tab.click("Add junction")
    tab.type("Junction name", name)
    tab.click("Add")
  }

  // Both are green for the same 36 seconds, and are 25 seconds apart.
  expect windows(tab) == ["11 s", "11 s"]
  tab.click("Both ways")
  expect windows(tab) == ["21 s", "21 s"] and figures(tab, "Second") == "80 +40 40"
}

test "saved work that can't be read is reported" {
  tab = open_tab("/")
  tab.store(:local, "city", "damaged")
  tab.reload()
  expect tab.has_text(css(".alert"), "couldn't be read") and windows(tab) == ["35 s", "28 s"]
}

const rescue_item = "Save the unreadable city to a file"

test "saved work that can't be read can be taken away as a file" {
  tab = open_tab("/")
  tab.store(:local, "city", sample_with_repeat("Library"))
  tab.reload()
  pick(tab, rescue_item)
  expect tab.downloads().map(it => it.text()) == [sample_with_repeat("Library")]
}

test "every unreadable city stays within reach, through edits and reloads" {
  set_time_limit(120s)
  tab = open_tab("/")
  tab.click("City")
  expect tab.count(role(:menuitem)) == 4
  tab.press("escape")
  var unreadable = List<Text>()
  for text in [sample_with_repeat("Library"), "\{\"junctions\": [[1, "] {
    unreadable.push(text)
    tab.store(:local, "city", text)
    for is_reload in [true, false, false, true] {
      if is_reload { tab.reload() } else { tab.click("Add district") }
      earlier = tab.downloads().size
      pick(tab, rescue_item)
      expect tab.downloads()[earlier..].map(it => it.text()) == unreadable
    }
  }
}
