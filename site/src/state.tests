import json
import test_tabs { css, open_tab }
import ./helpers { windows }
import ./rules/city { Junction, usual_minimums }

const side = 12

fn grid() -> City {
  var built = City()
  for row in 0..side { _ = built.add_street("Avenue {row}", :east_west) }
  for column in 0..side {
    crossing = built.add_street("Street {column}", :north_south)
    for row in 0..side {
      id = built.add_junction(Junction { name: "Corner {row}/{column}", minimums: usual_minimums })
      built.join(row, column, id)
      built.join(crossing, row, id)
    }
  }

  built
}

test "a grid of 144 junctions is lined up and retimed" with test_tabs {
  set_time_limit(120s)
  tab = open_tab("/")
  tab.store(:local, "city", json.encode(grid()))
  tab.click("Eastbound")
  expect windows(tab)[0] == "36 s" and tab.count(css(".lamp")) == 144
  for _ in 0..10 { tab.press_in("Start of Corner 0/3", "right") }
  expect windows(tab)[0] == "26 s"
  tab.click(css(".lamp[data-tip='Corner 4/2']"))
  expect tab.texts(css(".stop.selected b")) == ["Corner 4/2"]
}

test "in a grid whose findings are all dismissed, a new one stands alone" with test_tabs {
  set_time_limit(120s)
  tab = open_tab("/")
  tab.store(:local, "city", json.encode(grid()))

  // Junctions are 25 s apart, so each way a green of 36 s has 5 stops, and one of 24 s has 11.
  expect helpers.tally(tab) == "384"
  helpers.dismiss(tab, "Street 11 northbound: The run from Corner 3/11")
  expect helpers.tally(tab) == "383 | 1 finding is dismissed."
  tab.click("Dismiss all")
  tab.click(css(".lamp[data-tip='Corner 4/2']"))
  helpers.enter(tab, "Minimum walk", "15")
  expect helpers.tally(tab) == "1 | 384 findings are dismissed."
  expect tab.texts(css(".findings li b")) == ["Corner 4/2"]
}
