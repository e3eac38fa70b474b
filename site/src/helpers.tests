// Steps and questions for the page's tests. The cities that tests share are in rules/towns.tests.
import test_tabs { BoundingBox, BrowserTab, css, open_tab, wait }
import ./rules/signal { Light }

// Waits for the page to lay itself out again.
pub fn resize(tab: BrowserTab, width: Int, height: Int) {
  tab.resize(width, height)
  wait(1s)
}

// All three columns show in this window, and little has to be scrolled to.
pub fn open_wide() -> BrowserTab {
  tab = open_tab("/")
  resize(tab, 1440, 1400)
  tab
}

pub fn open_evening(is_wide: Bool = false) -> BrowserTab {
  tab = if is_wide { open_wide() } else { open_tab("/") }
  tab.click("Evening")
  tab
}

// Returns a row of the outline as its cycle, its offset and its start.
pub fn figures(tab: BrowserTab, name: Str) -> Text {
  at = tab.texts(css(".entry .name")).find_where(it => it == name) else return "no such row"
  tab.texts(css(".entry .figure"))[at * 3..at * 3 + 3].join(" ")
}

pub fn choose(tab: BrowserTab, name: Str) { tab.click(css(".entry .name", text: name)) }

pub fn drag_into(tab: BrowserTab, name: Str, group: Str) {
  tab.drag(css(".entry .name", text: name), css(".entry .name", text: group))
}

// Returns the width of the window in each direction of the street in view.
pub fn windows(tab: BrowserTab) -> List<Text> { tab.texts(css(".verdict strong")) }

pub fn show_street(tab: BrowserTab, name: Str) { tab.click(css("[role=tab]", text: name)) }

pub fn enter(tab: BrowserTab, field: Str, text: Str) {
  tab.type(css("input[aria-label='{field}']"), text)
  tab.press("enter")
}

// Leaves the text in its field, without pressing Enter.
pub fn begin_typing(tab: BrowserTab, name: Str, field: Str, text: Str) {
  choose(tab, name)
  tab.type(css("input[aria-label='{field}']"), text)
}

pub const orchard_road: List<Text> = ["Elm School", "Orchard Cross", "Library", "Infirmary"]

pub fn enter_along_orchard_road(tab: BrowserTab, field: Str, numbers: [Int]) {
  for at, name in orchard_road {
    choose(tab, name)
    enter(tab, field, "{numbers[at]}")
  }
}

pub fn rename(tab: BrowserTab, from: Str, to: Str) {
  choose(tab, from)
  enter(tab, "Name", to)
}

// Reads the corners of each polygon on the chart, as seconds and pixels.
pub fn polygons(tab: BrowserTab, wave: Str, kind: Str) -> List<List<(Int, Int)>> {
  List.filled_by(tab.count(css("g.{wave} .{kind}")), at => {
    points = tab.attribute(css("g.{wave} :nth-child({at + 1} of .{kind})"), "points")
    (points else panic("no points")).words().list().map(point => {
      [x, y] = point.split(',').list().filter_map(it => it.to_int()) else panic("not a point")
      (x, y)
    })
  })
}

pub fn whole(number: F64) -> Int { number.round().to_int() else panic("not a number") }

// bounding_boxes fails if nothing matches, but a light may have no amber, or a street no bands.
pub fn boxes(tab: BrowserTab, selector: Str) -> List<BoundingBox> {
  if tab.count(css(selector)) == 0 { [] } else { tab.bounding_boxes(css(selector)) }
}

// Returns the second that's at `x` on a chart of `horizon` seconds.
pub fn second_at(plot: BoundingBox, x: F64, horizon: Size) -> Int {
  whole((x - plot.x) * F64(horizon) / plot.width)
}

// A light is drawn from second `from` until `to`, and `y` pixels down the chart.
pub data Lit { from: Int, to: Int, y: Int }

// Measures where one row of the chart shows a light.
pub fn lights_on_screen(tab: BrowserTab, row: Int, light: Light, horizon: Size) -> List<Lit> {
  plot = tab.bounding_box(css(".plot > svg"))
  boxes(tab, ".plot > :nth-child({row + 1} of .stop) .bar .lit-{light.name}").map(box => Lit {
    from: second_at(plot, box.x, horizon),
    to: second_at(plot, box.x + box.width, horizon),
    y: whole(box.y + box.height / 2.0 - plot.y),
  })
}

pub fn ask_to_protect(tab: BrowserTab, road: Str, heading: Str, from: Str, to: Str, need: Str) {
  tab.click("Protect a run")
  for (field, choice) in [
    ("Street", road),
    ("Direction", heading),
    ("First junction", from),
    ("Last junction", to),
  ] {
    tab.type(css("select[aria-label='{field}']"), choice)
  }

  tab.type(css("input[aria-label=Need]"), need)
  tab.click("Protect")
}

// Returns each protected run in the list as its name, its width and verdict, and its need.
pub fn protected_runs(tab: BrowserTab) -> List<Text> {
  List.filled_by(tab.count(css(".protected-runs li")), at => {
    row = ".protected-runs li:nth-child({at + 1})"
    name = tab.texts(css("{row} .note :is(b, small)")).join(" ")
    standing = tab.texts(css("{row} :is(strong, .badge)")).join(" ")
    "{name} | {standing} | {tab.value(css("{row} input"))}"
  })
}

// Returns the plans whose tabs say that a protected run is missed.
pub fn marked_tabs(tab: BrowserTab) -> List<Text> { tab.texts(css("[role=tab]:has(.missed)")) }

// Presses Dismiss on the one finding whose words hold `part`.
pub fn dismiss(tab: BrowserTab, part: Str) {
  tab.click(css(".findings li button[aria-label*='{part}']"))
}

// Returns the count of findings, and then what the page says of those that are dismissed.
pub fn tally(tab: BrowserTab) -> Text {
  tab.texts(css(".findings :is(.badge, .dismissed)")).join(" | ")
}

// Picks an item of the City menu.
pub fn pick(tab: BrowserTab, item: Str) {
  tab.click("City")
  tab.click(item)
}

pub fn open_text(tab: BrowserTab, text: Str) {
  tab.add_file("city.json", "application/json", text.bytes)
  pick(tab, "Open a file…")
  tab.drop_files(css(".drop-zone"), ["city.json"])
}
