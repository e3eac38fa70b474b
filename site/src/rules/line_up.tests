import ./runs
import ./signal { Signal }
import ./street { Link, Stop, Street }
import ./window { Gate }

const cycle = 20

type Brief = Int where 1 <= it < cycle

// A stop has its start, its green and its two travel times.
type Drawn = (Brief, Brief, Brief, Brief)

fn survey_of(stops: [Drawn]) -> Survey {
  links = stops.map(it => Stop { junction: 0, link: Link { forward: it.2, backward: it.3 } })
  Survey {
    street: Street { name: "Quay", axis: :east_west, stops: links },
    signals: stops.map(it => Signal { cycle, start: it.0, green: it.1, amber: 0 }),
    waves: [],
    boundaries: [],
  }
}

fn gates_after(surveyed: Survey, moves: [Int], direction: Direction) -> List<Gate> {
  List.filled_by(moves.size, at => Gate {
    signal: Signal { ..surveyed.signals[at], start: surveyed.signals[at].start + moves[at] },
    reach: surveyed.street.reach(at, direction),
  })
}

fn width_after(surveyed: Survey, moves: [Int], direction: Direction) -> Int {
  gates = gates_after(surveyed, moves, direction)
  window.widest(gates, gates.map(it => it.signal.cycle).max() else cycle).width
}

fn narrower_after(surveyed: Survey, moves: [Int]) -> Int {
  min(width_after(surveyed, moves, :forward), width_after(surveyed, moves, :backward))
}

test "one way gets the whole of the shortest green" (stops: List<Drawn>, direction: Direction) {
  surveyed = survey_of(stops)
  moves = shifts(surveyed, :one_way(direction)) else panic("one way is always possible")
  expect moves.size == stops.size
  shortest = stops.map(it => Int(it.1)).min() else return
  expect moves[0] == 0 and width_after(surveyed, moves, direction) == shortest
}

test "both ways do as well as a search of every offset" (a: Drawn, b: Drawn, c: Drawn) {
  set_time_limit(120s)
  surveyed = survey_of([a, b, c])
  var best = 0
  for second in 0..cycle {
    for third in 0..cycle {
      best = max(best, narrower_after(surveyed, [0, second, third]))
    }
  }

  match shifts(surveyed, :both_ways) {
    some(moves) => expect best > 0 and narrower_after(surveyed, moves) == best
    none => expect best == 0
  }
}

test "each stretch of equal cycles is lined up around its own first junction" (
  stops: List<(Drawn, Bool)>,
  direction: Direction,
) {
  // The other cycle is odd, so it has no exact half.
  var surveyed = survey_of(stops.map(it => it.0))
  for at, (_, is_other) in stops {
    if is_other { surveyed.signals[at].cycle = 33 }
  }

  moves = shifts(surveyed, :one_way(direction)) else panic("one way is always possible")
  expect moves.size == stops.size
  var stretch = List<Gate>()
  for at, light in surveyed.signals {
    if at == 0 or stops[at].1 != stops[at - 1].1 {
      expect moves[at] == 0
      stretch.clear()
    }

    signal = Signal { ..light, start: light.start + moves[at] }
    stretch.push(Gate { signal, reach: surveyed.street.reach(at, direction) })
    expect stretch.map(it => it.signal.green).min() == window.widest(stretch, light.cycle).width
  }
}

test "a light that's always green doesn't narrow the windows" {
  var surveyed = survey_of([(1, 19, 1, 1), (1, 1, 6, 17), (1, 14, 17, 11), (1, 14, 2, 18)])
  surveyed.signals[1].green = cycle
  expect narrower_after(surveyed, shifts(surveyed, :both_ways) else panic("it's possible")) == 12
}

// A light's cycle may be doubled, and it may be green for all of it.
data Mixed { stop: Drawn, is_doubled: Bool, is_always_green: Bool }

fn mixed_survey(stops: [Mixed]) -> Survey {
  var surveyed = survey_of(stops.map(it => it.stop))
  for at, it in stops {
    edit light = surveyed.signals[at]
    if it.is_doubled {
      (light.cycle, light.green) = (2 * cycle, 2 * light.green - 1)
    }

    if it.is_always_green { light.green = light.cycle }
  }

  surveyed
}

test "through cycles that keep in step, one way gets the whole of the shortest green" (
  stops: List<Mixed>,
  direction: Direction,
) {
  surveyed = mixed_survey(stops)
  moves = shifts(surveyed, :one_way(direction)) else panic("one way is always possible")
  shortest =
    surveyed.signals.filter(it => it.green < it.cycle).map(it => it.green).min() else return
  expect moves[0] == 0 and width_after(surveyed, moves, direction) == shortest
}

test "through cycles that keep in step, no offsets do better both ways" (
  a: Mixed,
  b: Mixed,
  c: Mixed,
) {
  set_time_limit(120s)
  surveyed = mixed_survey([a, b, c])
  var best = 0
  for second in 0..surveyed.signals[1].cycle {
    for third in 0..surveyed.signals[2].cycle {
      best = max(best, narrower_after(surveyed, [0, second, third]))
    }
  }

  expect (shifts(surveyed, :both_ways).map(moves => narrower_after(surveyed, moves)) else 0) == best
}

// Some of these go into others, and some drift.
const cycles: List<Cycle> = [20, 30, 40, 60, 90, 180]

test "whatever the cycles, no light stops a run in the direction that was lined up" (
  stops: List<(Drawn, u8)>,
  direction: Direction,
) {
  var surveyed = survey_of(stops.map(it => it.0))
  for at, (_, pick) in stops { surveyed.signals[at].cycle = cycles[Int(pick) % cycles.size] }
  moves = shifts(surveyed, :one_way(direction)) else panic("one way is always possible")
  gates = gates_after(surveyed, moves, direction)
  for (run, ending) in runs.divide(if direction == :forward { gates } else { gates.reversed() }) {
    expect ending != :red_light and run.gates.map(it => it.signal.green).min() == run.window.width
  }
}

fn ties_of(labels: [Int]) -> List<Tie> {
  positions = List.filled_by(labels.size, at => Size(at))
  Set.of(labels).keys().map(label => positions.filter(at => labels[at] == label))
}

fn reached(surveyed: Survey, moves: [Int], goal: Goal) -> Int {
  match goal {
    :one_way(direction) => width_after(surveyed, moves, direction)
    :both_ways => narrower_after(surveyed, moves)
  }
}

fn moved(surveyed: Survey, moves: [Int]) -> Survey {
  var after = copy surveyed
  for at, seconds in moves { after.signals[at].start += seconds }
  after
}

// Long greens leave ties a window more often.
type Long = Int where 8 <= it < cycle
data Roomy { start: Brief, green: Long, forward: Brief, backward: Brief, is_doubled: Bool }

fn roomy_survey(stops: [Roomy]) -> Survey {
  mixed_survey(stops.map(it => {
    Mixed {
      stop: (it.start, it.green, it.forward, it.backward),
      is_doubled: it.is_doubled,
      is_always_green: false,
    }
  }))
}

// Returns lights whose cycles keep in step as a whole, though 40 and 60 may both come before
// the 120.
fn steady_survey(stops: [(Roomy, u8)], longest_at: Int) -> Survey {
  var surveyed = roomy_survey(stops.map(it => it.0)), before: Cycle = 20
  for at, (stop, pick) in stops {
    choices = [20, 40, 60].filter(it => it != before and max(it, before) % min(it, before) == 0)
    before = if at == longest_at { 120 } else { choices[Int(pick) % choices.size] }
    (surveyed.signals[at].cycle, surveyed.signals[at].green) = (before, stop.green * before / cycle)
  }

  surveyed
}

fn from_the_other_end(surveyed: Survey) -> Survey {
  var turned = copy surveyed
  turned.signals.reverse()
  for at in 1..surveyed.signals.size {
    link = surveyed.street.stops[surveyed.signals.size - at].link
    turned.street.stops[at].link = Link { forward: link.backward, backward: link.forward }
  }

  turned
}

fn best_both_ways(surveyed: Survey) -> Int {
  shifts(surveyed, :both_ways).map(moves => narrower_after(surveyed, moves)) else 0
}

test "wherever the longest cycle is, both ways do as well as other offsets, and from either end" (
  stops: [(Roomy, u8); 5],
  longest_at: u8,
  others: [u8; 5],
) {
  surveyed = steady_survey(stops, Int(longest_at) % stops.size)
  expect best_both_ways(surveyed) >= narrower_after(surveyed, others.map(it => Int(it)))
  expect best_both_ways(surveyed) == best_both_ways(from_the_other_end(surveyed))
}

// Each way to tie four stops into two or three blocks, of which the first stop's is 0.
const tyings: List<List<Int>> = [
  [0, 0, 1, 2], [0, 1, 0, 2], [0, 1, 2, 0], [0, 1, 1, 2], [0, 1, 2, 1], [0, 1, 2, 2],
  [0, 0, 1, 1], [0, 1, 0, 1], [0, 1, 1, 0], [0, 1, 1, 1], [0, 1, 0, 0],
]

// Returns every way to shift the second and third blocks.
fn every_shift(surveyed: Survey, labels: [Int]) -> List<List<Int>> {
  var periods = [1, 1, 1]
  for at, label in labels {
    periods[label] = max(periods[label], surveyed.signals[at].cycle)
  }

  List.filled_by(periods[1] * periods[2], turn => {
    labels.map(label => [0, turn % periods[1], turn / periods[1]][label])
  })
}

test "tied stops keep their spacing, and no offsets that keep it give wider windows" (
  stops: [Roomy; 4],
  pick: u8,
  goal: Goal,
) {
  set_time_limit(120s)
  (surveyed, labels) = (roomy_survey(stops), tyings[Int(pick) % tyings.size])
  best = every_shift(surveyed, labels).map(moves => reached(surveyed, moves, goal)).max()
  moves = shifts(surveyed, goal, ties: ties_of(labels)) else {
    expect best == 0
    return
  }

  expect best != 0 and reached(surveyed, moves, goal) == best
  expect moves[0] == 0 and ties_of(labels).all(tie => tie.all(at => moves[at] == moves[tie[0]]))
  expect shifts(moved(surveyed, moves), goal, ties: ties_of(labels)) == [0, 0, 0, 0]
}

test "a tie that reaches two stretches stays, and each is lined up around it" {
  var surveyed = survey_of([(1, 10, 5, 5), (3, 10, 5, 5), (5, 10, 5, 5), (7, 10, 5, 5)])
  for at in 2..4 { surveyed.signals[at].cycle = 33 }
  expect shifts(surveyed, :one_way(:forward), ties: [[1, 3]]) == [17, 0, 30, 0]
}

test "two ties that stay keep their spacing from each other too" {
  var surveyed = survey_of([(1, 10, 5, 5), (16, 10, 5, 5), (5, 10, 5, 5), (10, 10, 5, 5)])
  for at in 2..4 { surveyed.signals[at].cycle = 33 }
  expect shifts(surveyed, :one_way(:forward), ties: [[0, 2]]) == [0, 10, 0, 0]
  expect shifts(surveyed, :one_way(:forward), ties: [[0, 2], [1, 3]]) is none
}

test "tied cycles that drift are searched for longer than either" {
  var surveyed = survey_of([(1, 10, 5, 5), (1, 10, 5, 5), (1, 10, 5, 5)])
  for at, seconds in [60, 30, 90] { surveyed.signals[at].cycle = seconds }
  surveyed.signals[2].start = 41

  // Only the car that enters at second 121 finds the first and the last both turning green.
  expect shifts(surveyed, :one_way(:forward), ties: [[0, 2]]) == [0, 5, 0]
}

// Its numbers pick a row of two or more stops, and how much less than its width it needs.
data Wish { direction: Direction, one: u8, other: u8, spare: Brief }

fn Wish.gates(self, surveyed: Survey, moves: [Int]) -> (List<Gate>, Size) {
  first = Int(@one) % (moves.size - 1)
  last = first + 1 + Int(@other) % (moves.size - 1 - first)
  gates = gates_after(surveyed, moves, @direction)
  ((if @direction == :forward { gates } else { gates.reversed() })[first..last + 1], first)
}

fn Wish.run(self, surveyed: Survey, moves: [Int]) -> Run {
  (gates, first) = @gates(surveyed, moves)
  runs.steady_run(gates, first) else panic("these cycles keep in step")
}

// Returns each wish that has a window, with its hold.
fn holds_for(surveyed: Survey, wishes: [Wish]) -> List<(Wish, Hold)> {
  wishes.filter_map(wish => {
    run = wish.run(surveyed, surveyed.signals.map(_ => 0))
    if run.window.width == 0 { return none }
    need = max(run.window.width - wish.spare % 4, 1)
    some((wish, Hold { direction: wish.direction, run, need }))
  })
}

fn keeps(surveyed: Survey, moves: [Int], holds: [(Wish, Hold)]) -> Bool {
  holds.all(((wish, hold)) => wish.run(surveyed, moves).window.width >= hold.need)
}

test "one way gets the widest window that keeps its ties and one protected run" (
  stops: [Roomy; 4],
  pick: u8,
  wish: Wish,
  direction: Direction,
) {
  set_time_limit(120s)
  labels: List<Int> = if pick % 2 == 0 { [0, 1, 2] } else { tyings[Int(pick) % tyings.size] }
  surveyed = roomy_survey(stops[..labels.size])
  holds = holds_for(surveyed, [wish])
  best = every_shift(surveyed, labels)
    .filter(moves => keeps(surveyed, moves, holds))
    .map(moves => width_after(surveyed, moves, direction))
    .max()
  moves = shifts(
    surveyed,
    :one_way(direction),
    ties: ties_of(labels),
    holds: holds.map(it => it.1),
  ) else {
    expect best == 0
    return
  }

  expect best != 0
    and width_after(surveyed, moves, direction) == best
    and keeps(surveyed, moves, holds)
  expect moves[0] == 0 and ties_of(labels).all(tie => tie.all(at => moves[at] == moves[tie[0]]))
}

test "with several protected runs, one way keeps them all, and is no narrower than it was" (
  stops: [Roomy; 6],
  labels: [u8; 6],
  wishes: [Wish; 4],
  direction: Direction,
) {
  surveyed = roomy_survey(stops)
  holds = holds_for(surveyed, wishes)
  was = width_after(surveyed, stops.map(_ => 0), direction)
  ties = ties_of(labels.map(it => Int(it) % 8))
  moves = shifts(surveyed, :one_way(direction), ties: ties, holds: holds.map(it => it.1)) else {
    expect was == 0
    return
  }

  expect keeps(surveyed, moves, holds) and width_after(surveyed, moves, direction) >= max(was, 1)
}
