// Works out how far to shift each green so that a street gets its widest windows. It only proposes
// offsets, and what's then drawn comes from the proved search in window.stet.
import ./boundary
import ./phases { Cycle, max_cycle }
import ./street { Direction }
import ./survey { Survey }

pub type Goal = one_way(Direction) | both_ways

// The two windows reach a green at these seconds, if both enter the street at second 0.
data Meeting { start: Int, green: Size, cycle: Cycle, first: Int, second: Int }

// Returns a shift for each stop. Each stretch of cycles that keep in step is lined up by itself,
// around its first junction, which stays where it is. Returns none if some stretch can't have its
// windows.
pub fn shifts(found: Survey, goal: Goal) -> List<Int>? {
  meetings = List.filled_by(found.signals.size, position => meeting_at(found, position, goal))
  var all = List<Int>()
  for end in 1..=meetings.size {
    if end == meetings.size or not can_take_last(meetings[all.size..end + 1], goal) {
      all.append(try shift_stretch(meetings[all.size..end]))
    }
  }

  all
}

// One way's greens can follow a single car, whatever their cycles. Two windows also need a period
// in which to settle their lag.
fn can_take_last(stretch: [Meeting], goal: Goal) -> Bool {
  last = stretch.size - 1
  if boundary.drifts_between(stretch[last - 1].cycle, stretch[last].cycle) { return false }
  period = longest_cycle(stretch)
  goal is :one_way(_) or stretch.all(it => period % it.cycle == 0)
}

fn longest_cycle(stretch: [Meeting]) -> Cycle {
  stretch.map(it => it.cycle).max() else panic("a stretch has a junction")
}

// To favor one way, both windows are taken to be that one.
fn meeting_at(found: Survey, position: Size, goal: Goal) -> Meeting {
  (first, second) = match goal {
    :one_way(direction) => (direction, direction)
    :both_ways => (Direction.forward, Direction.backward)
  }

  light = found.signals[position]
  Meeting {
    start: light.start,
    green: light.green,
    cycle: light.cycle,
    first: found.street.reach(position, first),
    second: found.street.reach(position, second),
  }
}

// Once it's settled how far the second window lags the first, each green can be placed without
// regard to the others. So trying every lag finds the widest pair of equal windows.
fn shift_stretch(stretch: [Meeting]) -> List<Int>? {
  var lag = 0
  for tried in 1..longest_cycle(stretch) {
    if shared_width(stretch, tried) > shared_width(stretch, lag) { lag = tried }
  }

  width = shared_width(stretch, lag)
  if width <= 0 { return none }
  moves = stretch.map(it => it.best_start(lag, width) - it.start)
  moves.map(seconds => seconds - moves[0])
}

fn shared_width(stretch: [Meeting], lag: Int) -> Int {
  stretch.map(it => it.room(lag)).min() else panic("a stretch has a junction")
}

// Returns how long after the first window the second arrives, the short way round the cycle.
fn Meeting.gap(self, lag: Int) -> Int {
  (@second + lag - @first + @cycle / 2).floor_mod(@cycle) - @cycle / 2
}

// A light that's always green has room for any window.
fn Meeting.room(self, lag: Int) -> Int {
  if @green == @cycle { max_cycle } else { @green - @gap(lag).abs() }
}

// Green that the windows don't need is shared between their two sides.
fn Meeting.best_start(self, lag: Int, width: Int) -> Int {
  @first + min(@gap(lag), 0) - (@room(lag) - width) / 2
}
