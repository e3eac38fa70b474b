import ./city { usual_minimums }
import ./phases { Cycle, Greens, Minimums }
import ./sample
import ./street { Direction, Link }
import ./towns { Pier, protect, quay }

fn widths_and_verdicts(town: City, peak: Peak) -> List<(Int, Bool)> {
  standings(town, peak).map(it => (Int(it.width()), it.is_met()))
}

test "a run is measured through its own junctions, and is 0 where they drift" {
  var town = sample.town()
  protect(edit town, :evening, "Orchard Cross", "Infirmary", 16)
  expect widths_and_verdicts(town, :evening) == [(16, true)]
  protect(edit town, :evening, "Orchard Cross", "Infirmary", 17)
  protect(edit town, :evening, "Union Square", "Chapel Corner", 1)
  expect widths_and_verdicts(town, :evening) == [(0, false), (16, false)]
  expect widths_and_verdicts(town, :morning).is_empty()
}

// The light starts at its offset, with its green, and has no amber. It's 10 seconds from the last.
fn pier(cycle: Cycle, offset: Int, green: Int) -> Pier {
  Pier {
    cycle,
    offset,
    greens: Greens { east_west: green, north_south: 1 },
    minimums: Minimums { ..usual_minimums, amber: 0 },
    link: Link { forward: 10, backward: 10 },
  }
}

test "cycles keep in step if no neighbors drift and all go into the longest" {
  (cycles, width) = each(([60, 30, 90, 180], 12), ([60, 30, 90, 90], 0), ([120, 40, 60, 120], 0))
  var town = quay(List.filled_by(4, at => pier(Cycle(cycles[at]), 10 * at, 12)))
  protect(edit town, :morning, "Pier 0", "Pier 3", 12)
  expect widths_and_verdicts(town, :morning) == [(width, width == 12)]
}

test "lights that are always green meet a need that's longer than their cycle" {
  var town = quay([pier(40, 0, 40), pier(20, 7, 20), pier(40, 0, 39)])
  protect(edit town, :morning, "Pier 0", "Pier 1", 240)
  protect(edit town, :morning, "Pier 0", "Pier 2", 40)
  expect widths_and_verdicts(town, :morning) == [(40, true), (39, false)]
}

type Seconds = Int where 1 <= it <= 60
type Lights = List<(Bool, Bool, Seconds, Seconds)> where 2 <= it.size <= 5

test "a run is met just when cars can be sent through it for as long as it needs" (
  drawn: Lights,
  direction: Direction,
  need: Seconds,
) {
  lights = drawn.map(((is_long, is_odd, offset, green)) => {
    (Cycle((if is_odd { 30 } else { 20 }) * (if is_long { 2 } else { 1 })), Int(offset), Int(green))
  })

  // The first junction that a car meets is left out of the run, where there's one to spare.
  names = List.filled_by(lights.size, at => "Pier {at}")
  skipped = if lights.size > 2 { 1 } else { 0 }
  in_order = if direction == :forward { lights[skipped..] } else { lights.reversed()[skipped..] }
  ends = if direction == :forward { names } else { names.reversed() }
  var town = quay(lights.map(((cycle, offset, green)) => pier(cycle, offset, green)))
  protect(edit town, :morning, ends[skipped], ends[ends.size - 1], need)

  longest = in_order.map(it => it.0).max() else 1
  var is_steady = in_order.all(it => longest % it.0 == 0)
  for at in 1..in_order.size {
    if max(in_order[at].0, in_order[at - 1].0) % min(in_order[at].0, in_order[at - 1].0) != 0 {
      is_steady = false
    }
  }

  var streak = 0, widest = 0
  for second in 0..240 {
    streak += 1
    for at, (cycle, offset, green) in in_order {
      if (second + 10 * at - offset).floor_mod(cycle) >= green { streak = 0 }
    }

    if is_steady { widest = max(widest, streak) }
  }

  expect widths_and_verdicts(town, :morning) == [(min(widest, longest), widest >= need)]
}
