// Works out how far to shift each green so that a street gets its widest windows. It only proposes
// offsets, and what's then drawn comes from the proved search in window.stet.
import ./boundary
import ./phases { Cycle, max_cycle }
import ./street { Direction }
import ./survey { Survey }

pub type Goal = one_way(Direction) | both_ways

// A tie is the positions, in order, of stops that have to move by the same seconds.
pub type Tie = List<Size>

// Tied cycles that don't all go into the longest can take days to repeat.
const longest_search = 3600

// The two windows reach a green at these seconds, if both enter the street at second 0.
data Meeting { position: Size, start: Int, green: Size, cycle: Cycle, first: Int, second: Int }

type Block = List<Meeting>

// A window reaches a light `after` seconds after the first window has entered the street.
data Visit { light: Meeting, after: Int }

// Returns a shift for each stop. Each stretch of cycles that keep in step is lined up by itself,
// around its first junction, which stays where it is. A tie that reaches two stretches stays
// instead. Returns none if some stretch can't have its windows.
pub fn shifts(found: Survey, goal: Goal, ties: [Tie] = []) -> List<Int>? {
  meetings = List.filled_by(found.signals.size, position => meeting_at(found, position, goal))
  var all = List<Int>()
  for end in 1..=meetings.size {
    if end == meetings.size or not can_take_last(meetings[all.size..end + 1], goal) {
      all.append(try shift_stretch(meetings[all.size..end], goal, ties))
    }
  }

  all
}

// One way's greens can follow a single car, whatever their cycles. Two windows also need a period
// in which to settle their lag.
fn can_take_last(stretch: [Meeting], goal: Goal) -> Bool {
  last = stretch.size - 1
  if boundary.drifts_between(stretch[last - 1].cycle, stretch[last].cycle) { return false }
  period = longest_cycle(stretch)
  goal is :one_way(_) or stretch.all(it => period % it.cycle == 0)
}

fn longest_cycle(stretch: [Meeting]) -> Cycle {
  stretch.map(it => it.cycle).max() else panic("a stretch has a junction")
}

// To favor one way, both windows are taken to be that one.
fn meeting_at(found: Survey, position: Size, goal: Goal) -> Meeting {
  (first, second) = match goal {
    :one_way(direction) => (direction, direction)
    :both_ways => (Direction.forward, Direction.backward)
  }

  light = found.signals[position]
  Meeting {
    position,
    start: light.start,
    green: light.green,
    cycle: light.cycle,
    first: found.street.reach(position, first),
    second: found.street.reach(position, second),
  }
}

// Returns the lights that move as one, beginning with those that stay where they are.
fn blocks_of(stretch: [Meeting], ties: [Tie]) -> List<Block> {
  begins = stretch[0].position
  var pinned = Block(), blocks = List<Block>()
  for it in stretch {
    tie: Tie = ties.first_where(tie => tie.has(it.position)) else [it.position]
    if tie.any(position => not (begins <= position < begins + stretch.size)) {
      pinned.push(it)
    } else if tie[0] == it.position {
      blocks.push(tie.map(position => stretch[position - begins]))
    }
  }

  if not pinned.is_empty() { blocks.insert(0, pinned) }
  blocks
}

fn shift_stretch(stretch: [Meeting], goal: Goal, ties: [Tie]) -> List<Int>? {
  blocks = blocks_of(stretch, ties)
  lags = if goal == :both_ways { longest_cycle(stretch) } else { 1 }
  (lag, width) = best_lag(blocks, lags)
  if width <= 0 { return none }

  // A tie may fit as well in several places, and isn't moved from one of them to another.
  var moves = List.filled(stretch.size, 0)
  if blocks.size < stretch.size and best_lag([stretch], lags).1 >= width { return moves }

  anchor = best_entry(blocks[0], lag, width)
  for block in blocks {
    seconds = (anchor - best_entry(block, lag, width)).floor_mod(period_of(block))
    for it in block { moves[it.position - stretch[0].position] = seconds }
  }

  moves
}

// Once it's settled how far the second window lags the first, each block can be placed without
// regard to the others. So trying every lag finds the widest pair of equal windows. Returns the lag
// and that width.
fn best_lag(blocks: [Block], lags: Int) -> (Int, Int) {
  var lag = 0, width = 0
  for tried in 0..lags {
    if blocks.all(block => room_in(block, tried) > width) {
      (lag, width) = (tried, blocks.map(block => room_in(block, tried)).min() else max_cycle)
    }
  }

  (lag, width)
}

fn room_in(block: [Meeting], lag: Int) -> Int {
  if block is [lone] { lone.room(lag) } else { widest_opening(block, lag).1 }
}

// Returns the second at which the first window should enter the street, if the block stayed put.
fn best_entry(block: [Meeting], lag: Int, width: Int) -> Int {
  if block is [lone] { return lone.start - lone.best_start(lag, width) }
  (enters, room) = widest_opening(block, lag)
  enters + (room - width) / 2
}

// Returns when the widest windows through a block enter the street, and their width. One of them
// gets to some light just as it turns green, so only those seconds are tried.
fn widest_opening(block: [Meeting], lag: Int) -> (Int, Int) {
  visits = block.flat_map(it => [
    Visit { light: it, after: it.first },
    Visit { light: it, after: it.second + lag },
  ])
  searched = min(period_of(block), longest_search)
  var best = 0, width = 0
  for visit in visits {
    for turn in 0..searched.ceil_div(visit.light.cycle) {
      enters = visit.light.start - visit.after + turn * visit.light.cycle
      if visits.all(it => it.green_left(enters) > width) {
        (best, width) = (enters, visits.map(it => it.green_left(enters)).min() else max_cycle)
      }
    }
  }

  (best, width)
}

// Returns the least time after which all of a block's lights repeat.
fn period_of(block: [Meeting]) -> Int {
  var period = 1
  for it in block {
    step = period
    while period % it.cycle != 0 { period += step }
  }

  period
}

fn Visit.green_left(self, enters: Int) -> Int {
  if @light.green == @light.cycle { return max_cycle }
  max(@light.green - (enters + @after - @light.start).floor_mod(@light.cycle), 0)
}

// Returns how long after the first window the second arrives, the short way round the cycle.
fn Meeting.gap(self, lag: Int) -> Int {
  (@second + lag - @first + @cycle / 2).floor_mod(@cycle) - @cycle / 2
}

// A light that's always green has room for any window.
fn Meeting.room(self, lag: Int) -> Int {
  if @green == @cycle { max_cycle } else { @green - @gap(lag).abs() }
}

// Green that the windows don't need is shared between their two sides.
fn Meeting.best_start(self, lag: Int, width: Int) -> Int {
  @first + min(@gap(lag), 0) - (@room(lag) - width) / 2
}
