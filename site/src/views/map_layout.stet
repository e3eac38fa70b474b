// Nobody enters coordinates, so the map is pieced together from distances and crossings.
import ../rules/plan { Id }
import ../rules/street { Street }

pub const width = 320.0
pub const height = 200.0
const margin = 22.0

// Streets that cross nothing are set this many meters below the rest.
const island_gap = 500.0

pub data Point { x: F64, y: F64 }

pub fn Point.toward(self, other: Point, share: F64) -> Point {
  Point { x: @x + (other.x - @x) * share, y: @y + (other.y - @y) * share }
}

// Returns where each junction that's on a street goes in the picture.
pub fn arrange(streets: [Street]) -> Map<Id, Point> {
  var placed = Map<Id, Point>(), waiting = streets.filter(road => not road.stops.is_empty())
  while not waiting.is_empty() {
    crossing = waiting.find_where(road => road.stops.any(stop => placed.has(stop.junction)))
    place(edit placed, waiting.remove(crossing else 0))
  }

  fit(edit placed)
  placed
}

fn place(edit placed: Map<Id, Point>, road: Street) {
  anchor = road.stops.find_where(stop => placed.has(stop.junction)) else 0
  below = Point { x: 0.0, y: bounds(placed.values().map(it => it.y)).1 + island_gap }
  origin: Point = placed.get(road.stops[anchor].junction) else below
  for position, stop in road.stops {
    if placed.has(stop.junction) { continue }
    along = F64(road.meters_to(position) - road.meters_to(anchor))
    placed[stop.junction] = match road.axis {
      :east_west => Point { x: origin.x + along, y: origin.y }
      :north_south => Point { x: origin.x, y: origin.y + along }
    }
  }
}

fn fit(edit placed: Map<Id, Point>) {
  (west, east) = bounds(placed.values().map(it => it.x))
  (north, south) = bounds(placed.values().map(it => it.y))
  scale = min(
    (width - 2.0 * margin) / max(east - west, 1.0),
    (height - 2.0 * margin) / max(south - north, 1.0),
  )
  for _, edit point in placed {
    point.x = width / 2.0 + (point.x - (west + east) / 2.0) * scale
    point.y = height / 2.0 + (point.y - (north + south) / 2.0) * scale
  }
}

fn bounds(numbers: [F64]) -> (F64, F64) { (numbers.min() else 0.0, numbers.max() else 0.0) }
