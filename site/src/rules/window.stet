// A green window is a stretch of time in which every car that sets off meets only green lights.
import ./phases { Cycle }
import ./signal { Signal, is_green }

// A gate is a signal that a car meets `reach` seconds after it enters the street.
pub data Gate { signal: Signal, reach: Int }

// The window is for cars that enter the street in the `width` seconds that begin at `from`.
pub data GreenWindow { from: Int, width: Size }

fn is_clear(gates: [Gate], second: Int) -> Bool {
  gates.all(gate => gate.signal.light_at(second + gate.reach) == :green)
}

pub spec fn passes(gates: [Gate], second: Int) -> Bool {
  every gate in gates { is_green(gate.signal, second + gate.reach) }
}

pub spec fn meets_only_green(gates: [Gate], from: Int, width: Int) -> Bool {
  every second in from..from + width { passes(gates, second) }
}

// No window is wider than `width`, whenever it opens.
pub spec fn has_none_wider(gates: [Gate], width: Int) -> Bool {
  every from: Int { not meets_only_green(gates, from, width + 1) }
}

// Returns the widest window that opens within one period. Its width is 0 if no car gets through.
pub fn widest(gates: [Gate], period: Cycle) -> GreenWindow {
  claim 0 <= result.from < period and result.width <= period
  claim meets_only_green(gates, result.from, result.width)
  claim result.width == period
    or every from in 0..period { not meets_only_green(gates, from, result.width + 1) }

  var best = GreenWindow { from: 0, width: 0 }
  for from in 0..period {
    // Most seconds are ruled out by the one second that a wider window would have to include.
    if not is_clear(gates, from + best.width) { continue }
    width = clear_seconds(gates, from, period)
    if width > best.width { best = GreenWindow { from, width } }
  }

  best
}

fn clear_seconds(gates: [Gate], from: Int, most: Cycle) -> Size {
  claim result <= most and meets_only_green(gates, from, result)
  claim result == most or not meets_only_green(gates, from, result + 1)

  var width = 0
  while width < most and is_clear(gates, from + width) { width += 1 }
  width
}

pub fn repeat_together(gates: [Gate], period: Cycle) -> Bool {
  claim result == every gate in gates { period % gate.signal.cycle == 0 }

  gates.all(gate => period % gate.signal.cycle == 0)
}

// Returns the same window, a number of periods later.
pub fn GreenWindow.repeated(self, turns: Int, period: Cycle) -> GreenWindow {
  GreenWindow { from: @from + turns * period, width: @width }
}

pub proof fn stays_green(gates: [Gate], from: Int, width: Int, period: Cycle, turns: Int) {
  require repeat_together(gates, period) and meets_only_green(gates, from, width)
  claim meets_only_green(gates, from + turns * period, width)

  spec shift = turns * period
  prove every second in from + shift..from + shift + width { passes(gates, second) } by {
    passes_again(gates, second - shift, period, turns)
  }
}

// A wider window at any other time would have a repeat that opens in the first period.
pub proof fn one_period_is_enough(gates: [Gate], width: Int, period: Cycle) {
  require repeat_together(gates, period)
  require every from in 0..period { not meets_only_green(gates, from, width + 1) }
  claim has_none_wider(gates, width)

  prove every from: Int { not meets_only_green(gates, from, width + 1) } by {
    if meets_only_green(gates, from, width + 1) {
      stays_green(gates, from, width + 1, period, -from.floor_div(period))
    }
  }
}

proof fn passes_again(gates: [Gate], second: Int, period: Cycle, turns: Int) {
  require repeat_together(gates, period) and passes(gates, second)
  claim passes(gates, second + turns * period)

  prove every gate in gates { is_green(gate.signal, second + gate.reach + turns * period) } by {
    signal.repeats(gate.signal, second + gate.reach, period, turns)
  }
}
