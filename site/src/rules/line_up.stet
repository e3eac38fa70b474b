// Works out how far to shift each green so that a street gets its widest windows. It only proposes
// offsets, and what's then drawn comes from the proved search in window.stet.
import ./chains
import ./cycle_row { CycleRow }
import ./phases { Cycle, max_cycle }
import ./runs { Run }
import ./street { Direction }
import ./survey { Survey }

pub type Goal = one_way(Direction) | both_ways

// A tie is the positions, in order, of stops that have to move by the same seconds.
pub type Tie = List<Size>

// Tied cycles that don't all go into the longest can take days to repeat.
const longest_search = 3600

// A width under 1 says how far off a window is, which guides the search. This is worse than any.
const no_room = -max_cycle

// No window is wider than the longest cycle, so this width rules none out.
const no_limit = max_cycle

// A hold is a protected run on the street, which is met and has to stay so.
pub data Hold { direction: Direction, run: Run, need: Int }

// The two windows reach a green at `first` and `second`, if both enter the street at second 0. Each
// hold that goes through the light has an arrival there.
data Meeting {
  position: Size,
  start: Int,
  green: Size,
  cycle: Cycle,
  first: Int,
  second: Int,
  arrivals: List<Arrival>,
}

// As the lights are now, a hold's window reaches one green at second `at`. `hold` is an index.
data Arrival { hold: Int, at: Int, need: Int }

type Block = List<Meeting>

// One window gets to one light as it turns green, if the first window enters the street at `opens`.
// Only a hold's window has a need.
data Visit { opens: Int, green: Size, cycle: Cycle, need: Int? }

// Returns a shift for each stop. Each stretch of cycles that keep in step is lined up by itself,
// around its first junction, which stays where it is. A tie that reaches two stretches stays
// instead. Returns none if some stretch can't have its windows.
pub fn shifts(surveyed: Survey, goal: Goal, ties: [Tie] = [], holds: [Hold] = []) -> List<Int>? {
  meetings =
    List.filled_by(surveyed.signals.size, position => meeting_at(surveyed, position, goal, holds))
  var all = List<Int>()
  while all.size < meetings.size {
    all.append(try shift_stretch(first_stretch(meetings[all.size..], goal), goal, ties, holds.size))
  }

  all
}

// One way's greens can follow a single car, whatever their cycles. Two windows also need a period
// in which to settle their lag, and that may be the cycle of a junction further on.
fn first_stretch(rest: [Meeting], goal: Goal) -> [Meeting] {
  var row = CycleRow(rest[0].cycle), size = 1
  for next in rest[1..] {
    if not row.add(next.cycle) { break }
    if goal is :one_way(_) or row.period() is not none { size = row.cycles.size }
  }

  rest[..size]
}

fn longest_cycle(stretch: [Meeting]) -> Cycle {
  stretch.map(it => it.cycle).max() else panic("a stretch has a junction")
}

// To favor one way, both windows are taken to be that one.
fn meeting_at(surveyed: Survey, position: Size, goal: Goal, holds: [Hold]) -> Meeting {
  (first, second) = match goal {
    :one_way(direction) => (direction, direction)
    :both_ways => (Direction.forward, Direction.backward)
  }

  var arrivals = List<Arrival>()
  for hold, it in holds {
    passed = surveyed.street.passed_before(position, it.direction)
    gate = it.run.gates.get(passed - it.run.first) else continue
    arrivals.push(Arrival { hold, at: it.run.window.from + gate.reach, need: it.need })
  }

  light = surveyed.signals[position]
  Meeting {
    position,
    start: light.start,
    green: light.green,
    cycle: light.cycle,
    first: surveyed.street.reach(position, first),
    second: surveyed.street.reach(position, second),
    arrivals,
  }
}

// Returns the lights that move as one, beginning with those that stay where they are.
fn blocks_of(stretch: [Meeting], ties: [Tie]) -> List<Block> {
  begins = stretch[0].position
  var pinned = Block(), blocks = List<Block>()
  for it in stretch {
    tie: Tie = ties.first_where(tie => tie.has(it.position)) else [it.position]
    if tie.any(position => not (begins <= position < begins + stretch.size)) {
      pinned.push(it)
    } else if tie[0] == it.position {
      blocks.push(tie.map(position => stretch[position - begins]))
    }
  }

  if not pinned.is_empty() { blocks.insert(0, pinned) }
  blocks
}

fn shift_stretch(stretch: [Meeting], goal: Goal, ties: [Tie], hold_count: Size) -> List<Int>? {
  blocks = blocks_of(stretch, ties)
  period = longest_cycle(stretch)
  delays = place_holds(blocks, hold_count, period)
  lags = if goal == :both_ways { period } else { 1 }
  (lag, width) = best_delay(blocks, lags, (block, tried) => room_in(block, tried, delays))
  if width <= 0 { return none }

  // Ties and holds may fit as well in several places, and aren't moved from one of them to another.
  var moves = List.filled(stretch.size, 0)
  if not blocks.all(block => is_free(block)) {
    whole = stretch.map(it => Meeting { ..it, arrivals: [] })
    (_, as_it_is) = best_delay([whole], lags, (block, tried) => room_in(block, tried, []))
    if as_it_is >= width { return moves }
  }

  anchor = best_entry(blocks[0], lag, delays, width)
  for block in blocks {
    seconds = (anchor - best_entry(block, lag, delays, width)).floor_mod(period_of(block))
    for it in block { moves[it.position - stretch[0].position] = seconds }
  }

  moves
}

// Once it's settled how far one window lags another, each block can be placed without regard to the
// others. So trying every delay finds the widest windows. Returns that delay, and their width.
fn best_delay(blocks: [Block], period: Int, room: fn(Block, Int) -> Int) -> (Int, Int) {
  var delay = 0, width = no_room
  for tried in 0..period {
    if blocks.all(block => room(block, tried) > width) {
      (delay, width) = (tried, blocks.map(block => room(block, tried)).min() else no_limit)
    }
  }

  (delay, width)
}

// Returns a delay for each hold's window. Those that share blocks are delayed together, which keeps
// them all met, and then one at a time. So the result may not be the best if any do share one.
fn place_holds(blocks: [Block], hold_count: Size, period: Cycle) -> List<Int> {
  var delays = List.filled(hold_count, 0)
  for chain in chains.joined(blocks.map(block => holds_in(block))) {
    var turns: List<List<Int>> = [chain.keys()]
    if chain.size > 1 {
      for hold in chain { turns.push([hold]) }
    }

    for moving in turns {
      touched = blocks.filter(block => holds_in(block).any(it => moving.has(it)))
      (seconds, _) = best_delay(
        touched,
        period,
        (block, tried) => room_in(block, 0, delayed(delays, moving, tried)),
      )
      delays = delayed(delays, moving, seconds)
    }
  }

  delays
}

fn holds_in(block: [Meeting]) -> List<Int> {
  block.flat_map(it => it.arrivals.map(arrival => arrival.hold))
}

fn delayed(delays: [Int], moving: [Int], seconds: Int) -> List<Int> {
  var later: List<Int> = delays
  for hold in moving { later[hold] += seconds }
  later
}

// A light that's neither tied nor held needs no search.
fn is_free(block: [Meeting]) -> Bool { block is [lone] and lone.arrivals.is_empty() }

fn room_in(block: [Meeting], lag: Int, delays: [Int]) -> Int {
  if is_free(block) { return block[0].green_for_both(lag) }
  widest_opening(visits_to(block, lag, delays), period_of(block)).1
}

// Returns the second at which the first window should enter the street, if the block stayed put.
fn best_entry(block: [Meeting], lag: Int, delays: [Int], width: Int) -> Int {
  if is_free(block) { return block[0].start - block[0].best_start(lag, width) }
  visits = visits_to(block, lag, delays)
  (enters, _) = widest_opening(visits, period_of(block))
  spare = visits.map(it => it.green_left(enters) - (it.need else width)).min() else 0
  enters + spare / 2
}

fn visits_to(block: [Meeting], lag: Int, delays: [Int]) -> List<Visit> {
  var visits = List<Visit>()
  for it in block {
    visits.push(it.visit(it.first, none))
    visits.push(it.visit(it.second + lag, none))
    for arrival in it.arrivals {
      visits.push(it.visit(arrival.at + delays[arrival.hold], arrival.need))
    }
  }

  visits
}

fn Meeting.visit(self, after: Int, need: Int?) -> Visit {
  Visit { opens: @start - after, green: @green, cycle: @cycle, need }
}

// Returns when the widest windows enter the street, and their width. Some window gets to some light
// just as it turns green, so only those seconds are tried.
fn widest_opening(visits: [Visit], period: Int) -> (Int, Int) {
  var best = 0, width = no_room
  for visit in visits {
    for turn in 0..min(period, longest_search).ceil_div(visit.cycle) {
      enters = visit.opens + turn * visit.cycle
      if visits.all(it => it.width_limit(enters) > width) {
        (best, width) = (enters, visits.map(it => it.width_limit(enters)).min() else no_limit)
      }
    }
  }

  (best, width)
}

// Returns the least time after which all of a block's lights repeat.
fn period_of(block: [Meeting]) -> Int {
  var period = 1
  for it in block {
    step = period
    while period % it.cycle != 0 { period += step }
  }

  period
}

fn Visit.green_left(self, enters: Int) -> Int {
  if @green == @cycle { no_limit } else { @green - (enters - @opens).floor_mod(@cycle) }
}

// Returns how wide this visit lets the windows be. A hold puts no limit on them if it gets its
// need, and otherwise leaves them no room.
fn Visit.width_limit(self, enters: Int) -> Int {
  need = @need else return @green_left(enters)
  if @green_left(enters) >= need { no_limit } else { no_room }
}

// Returns how long after the first window the second arrives, the short way round the cycle.
fn Meeting.gap(self, lag: Int) -> Int {
  (@second + lag - @first + @cycle / 2).floor_mod(@cycle) - @cycle / 2
}

// Returns how wide both windows can be, if this green is placed to suit them. A light that's always
// green has room for any.
fn Meeting.green_for_both(self, lag: Int) -> Int {
  if @green == @cycle { no_limit } else { @green - @gap(lag).abs() }
}

// Green that the windows don't need is shared between their two sides.
fn Meeting.best_start(self, lag: Int, width: Int) -> Int {
  @first + min(@gap(lag), 0) - (@green_for_both(lag) - width) / 2
}
