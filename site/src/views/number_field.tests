import json
import test_tabs { BrowserTab, css, open_blank_tab }
import ../helpers { resize }
import ../rules/city { City, Junction }
import ../rules/phases { Greens, Minimums }
import ../rules/sample
import ../rules/street { Link }
import ../rules/towns

with test_tabs

// Mill Gate, its road, its protected run and the morning have the largest numbers that are allowed.
fn largest_town() -> City {
  var town = sample.town()
  mill = sample.id_of(town, "Mill Gate")
  (green, walk, amber) = (Measure.green.most, Measure.walk.most, Measure.amber.most)
  minimums = Minimums { east_west: green, north_south: green, walk, amber }
  town.set_junction(mill, Junction { name: "Mill Gate", minimums })
  town.change_plan(:morning, it => {
    it.set_base_cycle(Measure.cycle.most)
    it.set_cycle(mill, Measure.cycle.most)
    it.set_offset(mill, Measure.offset.most)
    it.set_greens(mill, Greens { east_west: green, north_south: green })
  })

  travel = Measure.travel.most
  town.set_link(0, 1, Link { meters: Measure.distance.most, forward: travel, backward: travel })
  towns.protect(edit town, :morning, "Mill Gate", "Union Square", Measure.need.most)
  town
}

// Neither a field nor anything that holds one is too narrow for what's in it.
fn expect_whole_numbers(tab: BrowserTab) {
  if tab.count(css("details[open]")) == 0 { tab.click("Distances and travel times") }
  expect tab.bounding_boxes(css("input[inputmode=numeric]")).size == 25
  for holder in ["input[inputmode=numeric]", ".input", ".fields", ".standing", "td", ".travel"] {
    expect not tab.overflows_horizontally(css(holder))
  }

  expect not tab.overflows_horizontally(css("html, .column"))
}

test "every number field shows its largest value whole, in any window from 390 pixels" {
  set_time_limit(120s)
  tab = open_blank_tab()
  if each(false, true) { tab.add_touch_screen() }
  tab.store(:local, "city", json.encode(largest_town()))
  tab.visit("/")
  helpers.choose(tab, "Mill Gate")
  for width in [390, 480, 600, 641, 700, 760, 1119, 1920, 1440, 1360, 1280, 1200, 1120] {
    resize(tab, width, 2400)
    expect_whole_numbers(tab)
  }

  // The settings' pane is made as narrow as it goes, and then the street's.
  for edge in [2, 1] {
    tab.focus(css(":nth-child({edge} of [role=separator])"))
    for _ in 0..8 { tab.press("right") }
    expect_whole_numbers(tab)
  }
}
