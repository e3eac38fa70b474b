// Nobody enters coordinates, so the map is pieced together from distances and crossings.
import ../rules/plan { Id }
import ../rules/street { Street }

const usual_width = 320.0
const usual_height = 200.0
const margin = 22.0

// At fewer units to a meter than this, junctions would hide the lanes, so the picture grows
// instead.
const least_scale = 0.1

// Streets that cross nothing are set this many meters below the rest.
const island_gap = 500.0

pub data Point { x: F64, y: F64 }

pub data Layout { points: Map<Id, Point>, width: F64, height: F64 }

pub fn Layout.is_large(self) -> Bool { @width > usual_width }

pub fn Point.toward(self, other: Point, share: F64) -> Point {
  Point { x: @x + (other.x - @x) * share, y: @y + (other.y - @y) * share }
}

// Returns where each junction that's on a street goes in the picture.
pub fn arrange(streets: [Street]) -> Layout {
  var placed = Map<Id, Point>(), waiting = streets.filter(road => not road.stops.is_empty())
  while not waiting.is_empty() {
    crossing = waiting.find_where(road => road.stops.any(stop => placed.has(stop.junction)))
    place(edit placed, waiting.remove(crossing else 0))
  }

  fit(placed)
}

fn place(edit placed: Map<Id, Point>, road: Street) {
  anchor = road.stops.find_where(stop => placed.has(stop.junction)) else 0
  below = Point { x: 0.0, y: bounds(placed.values().map(it => it.y)).1 + island_gap }
  origin: Point = placed.get(road.stops[anchor].junction) else below
  for position, stop in road.stops {
    if placed.has(stop.junction) { continue }
    along = F64(road.meters_to(position) - road.meters_to(anchor))
    placed[stop.junction] = match road.axis {
      :east_west => Point { x: origin.x + along, y: origin.y }
      :north_south => Point { x: origin.x, y: origin.y + along }
    }
  }
}

fn fit(take placed: Map<Id, Point>) -> Layout {
  (west, east) = bounds(placed.values().map(it => it.x))
  (north, south) = bounds(placed.values().map(it => it.y))
  fitting = min(
    (usual_width - 2.0 * margin) / max(east - west, 1.0),
    (usual_height - 2.0 * margin) / max(south - north, 1.0),
  )
  scale = max(fitting, least_scale)
  growth = scale / fitting
  (width, height) = (usual_width * growth, usual_height * growth)
  for _, edit point in placed {
    point.x = width / 2.0 + (point.x - (west + east) / 2.0) * scale
    point.y = height / 2.0 + (point.y - (north + south) / 2.0) * scale
  }

  Layout { points: placed, width, height }
}

fn bounds(numbers: [F64]) -> (F64, F64) { (numbers.min() else 0.0, numbers.max() else 0.0) }
