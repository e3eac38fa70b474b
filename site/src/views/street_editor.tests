import test_tabs { BrowserTab, css, open_tab }
import ../helpers { enter, figures, windows }

with test_tabs

fn stops(tab: BrowserTab) -> List<Text> { tab.texts(css(".stop-label b")) }

fn street_names(tab: BrowserTab) -> List<Text> { tab.texts(css(".street-tabs [role=tab]")) }

test "a junction is added between two others, in its neighbor's group" {
  tab = open_tab("/")
  tab.click("Add junction")
  tab.type("Junction name", "Boat Yard")
  tab.type("Place", "After Mill Gate")
  tab.click("Add")
  expect stops(tab)[..3] == ["Mill Gate", "Boat Yard", "Canal Bridge"]
  expect figures(tab, "Boat Yard") == "80 +0 15"
  tab.click("Undo")
  expect stops(tab).size == 6 and figures(tab, "Boat Yard") == "no such row"
}

test "a junction with no name isn't added, and a canceled form starts afresh" {
  tab = open_tab("/")
  tab.click("Add junction")
  tab.click("Add")
  expect tab.is_visible("A name has 1 to 60 characters.")
  tab.type("Junction name", "Half")
  tab.click("Cancel")
  expect tab.is_disabled("Undo")
  tab.click("Add junction")
  expect tab.value("Junction name") == ""
}

test "a new street crosses an old one, and has a chart once it has two junctions" {
  tab = open_tab("/")
  tab.click("Add street")
  tab.type("Name of the street", "Mill Lane")
  tab.type("It runs", "north–south")
  tab.click("Add")
  tab.click("Add junction")
  tab.type("Junction to add", "Cross at Mill Gate")
  tab.click("Add")
  expect tab.is_visible("Mill Lane has 1 junction")

  tab.click("Add junction")
  tab.type("Junction name", "Weir")
  tab.click("Add")
  expect stops(tab) == ["Mill Gate", "Weir"]

  // Mill Gate is green from 58 to 76, and Weir, which is 25 seconds away, from 54 to 78.
  enter(tab, "Southbound time, Mill Gate – Weir", "10")
  expect windows(tab) == ["10 s", "Broken"]
}

test "a street is renamed, loses a crossing and is deleted" {
  tab = open_tab("/")
  enter(tab, "Street name", "Quayside")
  expect street_names(tab)[0] == "Quayside"
  tab.click("More for this street")
  tab.click("Take Market Cross off this street")
  expect not stops(tab).has("Market Cross") and figures(tab, "Market Cross") == "80 +81 16"
  tab.click("More for this street")
  tab.click("Delete this street")
  expect street_names(tab) == ["Orchard Road", "Station Street", "Chapel Lane"]
  expect figures(tab, "Mill Gate") == "no such row"
}
