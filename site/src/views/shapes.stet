// The chart's shapes. Its x unit is one second and its y unit is one pixel, so a window is drawn
// from the very numbers that were proved, with no scaling or rounding.
import ../rules/street { Street }
import ../rules/window { Gate, GreenWindow }

const margin = 26
const usual_height = 340
const least_gap = 44

// Returns the y of each stop. It's to scale, except that close neighbors get room for their names.
pub fn levels(road: Street) -> List<Int> {
  var ys = List<Int>(), y = margin
  for position, stop in road.stops {
    if position > 0 {
      y += max(stop.link.meters * usual_height / road.length(), least_gap)
    }

    ys.push(y)
  }

  ys
}

pub fn height(ys: [Int]) -> Int { (ys.last() else 0) + margin }

// Returns the points of a polygon that follows a window's first car out and its last car back.
pub fn band(gates: [Gate], ys: [Int], shown: GreenWindow) -> Text {
  (edge(gates, ys, shown.from) + edge(gates, ys, shown.from + shown.width).reversed()).join(" ")
}

fn edge(gates: [Gate], ys: [Int], enters: Int) -> List<Text> {
  List.filled_by(gates.size, at => "{enters + gates[at].reach},{ys[at]}")
}

pub fn percent(second: Int, horizon: Int) -> F64 { F64(second) * 100.0 / F64(horizon) }
