// Divides a street, in one direction, into runs of green lights.
import ./boundary
import ./phases { Cycle }
import ./window { Gate, GreenWindow, meets_only_green, repeat_together }

// A run is a row of neighbors that some cars pass without stopping, in every period. `first` is
// the position of its first gate along the street.
pub type Run {
  pub readonly first: Size,
  pub readonly gates: List<Gate>,
  pub readonly period: Cycle,
  pub readonly window: GreenWindow,
}
  claim @gates.size > 0 and repeat_together(@gates, @period)
  claim meets_only_green(@gates, @window.from, @window.width)

// A run ends early where none of its cars would meet a green, or where the next cycle drifts.
pub type Ending = end_of_street | red_light | drift

pub fn Run.last(self) -> Size { @first + @gates.size - 1 }

// Each run goes as far as it can, and the next begins at the gate that stopped it.
pub fn divide(gates: [Gate]) -> List<(Run, Ending)> {
  claim every (run, _) in result {
    run.last() < gates.size and run.gates == gates[run.first..run.first + run.gates.size]
  }

  claim result.sum(((run, _)) => run.gates.size) == gates.size

  var found = List<(Run, Ending)>(), first = 0
  while first < gates.size {
    (run, ending) = longest_from(gates, first)
    first += run.gates.size
    found.push((run, ending))
  }

  found
}

fn longest_from(gates: [Gate], first: Size) -> (Run, Ending) {
  require first < gates.size
  claim result.0.first == first and first + result.0.gates.size <= gates.size
  claim result.0.gates == gates[first..first + result.0.gates.size]

  var run = run_through(gates[first..first + 1], first, gates[first].signal.cycle)
  for last in first + 1..gates.size {
    cycle = gates[last].signal.cycle
    if boundary.drifts_between(gates[last - 1].signal.cycle, cycle) { return (run, :drift) }
    period = max(run.period, cycle)
    if not repeat_together(gates[first..last + 1], period) { return (run, :drift) }
    longer = run_through(gates[first..last + 1], first, period)
    if longer.window.width == 0 { return (run, :red_light) }
    run = longer
  }

  (run, :end_of_street)
}

fn run_through(gates: [Gate], first: Size, period: Cycle) -> Run {
  require gates.size > 0 and repeat_together(gates, period)

  Run { first, gates, period, window: window.widest(gates, period) }
}

// Returns each repeat of the window that's on the road between second 0 and second `until`. These
// are the windows that the chart draws.
pub fn Run.windows(self, until: Size) -> List<GreenWindow> {
  claim every shown in result {
    shown.width == @window.width and meets_only_green(@gates, shown.from, shown.width)
  }

  opens = @window.from + @gates[0].reach
  closes = @window.from + @window.width + @gates[@gates.size - 1].reach
  var shown = List<GreenWindow>()
  for turns in (-closes).floor_div(@period) + 1..(until - opens).ceil_div(@period) {
    proof window.stays_green(@gates, @window.from, @window.width, @period, turns)
    shown.push(@window.repeated(turns, @period))
  }

  shown
}
