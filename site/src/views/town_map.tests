import test_tabs { BrowserTab, css, open_tab }
import ../helpers { drag_into }

with test_tabs

fn lamp(name: Str) -> Text { css(".lamp[data-tip='{name}']") }

fn lanes(tab: BrowserTab) -> List<Int> { Flow.all.map(it => Int(tab.count(css("line.{it.name}")))) }

test "crossing streets meet at their junctions, with north at the top" {
  tab = open_tab("/")
  [mill, market, north] = ["Mill Gate", "Market Cross", "North Station"].map(
    it => tab.bounding_box(lamp(it))
  ) else panic("there are three")
  expect mill.x < market.x and (mill.y - market.y).abs() < 0.5
  expect north.y < market.y and (north.x - market.x).abs() < 0.5
}

test "the lanes show where a regrouping stops a run" {
  tab = open_tab("/")
  expect lanes(tab) == [20, 0, 4]
  drag_into(tab, "Union Square", "Harbor West")
  expect lanes(tab) == [19, 1, 4]
  stopped = tab.bounding_box(css("line.stopped.backward"))
  for (name, x) in [("Market Cross", stopped.x), ("Union Square", stopped.x + stopped.width)] {
    box = tab.bounding_box(lamp(name))
    expect box.x < x < box.x + box.width and box.y < stopped.y < box.y + box.height
  }
}

test "a click on the flagged junction brings up its street" {
  tab = open_tab("/")
  tab.click(css(".lamp.short"))
  expect tab.texts(css(".stop.selected b")) == ["Elm School"]
}
