// Divides a street, in one direction, into runs of green lights.
import ./boundary { keep_in_step }
import ./cycle_row { CycleRow }
import ./phases { Cycle }
import ./window { Gate, GreenWindow, has_none_wider, meets_only_green, passes, repeat_together }

part proofs/runs

// A run is a row of neighbors that some cars pass without stopping, in every period. `first` is
// the position of its first gate along the street.
pub type Run {
  pub readonly first: Size,
  pub readonly gates: List<Gate>,
  pub readonly period: Cycle,
  pub readonly window: GreenWindow,
}
  claim @gates.size > 0 and repeat_together(@gates, @period)
  claim any gate in @gates { gate.signal.cycle == @period }
  claim neighbors_keep_in_step(@gates)
  claim meets_only_green(@gates, @window.from, @window.width)
  // The window is the widest that there is, unless the lights are green all the time.
  claim @window.width == @period or has_none_wider(@gates, @window.width)

// A run that ends early is named for the next light: its cycle drifts, or else it stops every car.
pub type Ending = end_of_street | red_light | drift

pub fn Run.last(self) -> Size { @first + @gates.size - 1 }

pub spec fn neighbors_keep_in_step(gates: [Gate]) -> Bool {
  every at in 1..gates.size {
    keep_in_step(gates[at - 1].signal.cycle, gates[at].signal.cycle)
  }
}

// A row of lights is steady if no neighbors drift, and all the cycles go into the longest.
pub spec fn is_steady(gates: [Gate]) -> Bool {
  neighbors_keep_in_step(gates)
    and any longest in gates { repeat_together(gates, longest.signal.cycle) }
}

// Says that the run from `first` can't take in the gate at `next`, and that `ending` is the reason.
pub spec fn has_to_end(gates: [Gate], first: Int, next: Int, ending: Ending) -> Bool {
  if next >= gates.size { return ending == :end_of_street }
  longer = gates[first..next + 1]
  if not is_steady(longer) { return ending == :drift }
  ending == :red_light and every second: Int { not passes(longer, second) }
}

// Says that these lights could be one run: they're steady, and some car gets through them all.
pub spec fn could_be_a_run(gates: [Gate]) -> Bool {
  is_steady(gates) and any second: Int { passes(gates, second) }
}

// The runs follow one another from the first gate to the last, and none ends sooner than it has to.
pub spec fn is_divided_into(gates: [Gate], runs: [(Run, Ending)]) -> Bool {
  (if runs.last() is some((run, _)) { run.first + run.gates.size } else { 0 }) == gates.size
    and (every at, (run, _) in runs {
      run.first == if at == 0 { 0 } else { runs[at - 1].0.first + runs[at - 1].0.gates.size }
    })
    and every (run, ending) in runs { is_run_of(gates, run, ending) }
}

pub spec fn is_run_of(gates: [Gate], run: Run, ending: Ending) -> Bool {
  next = run.first + run.gates.size
  next <= gates.size
    and run.gates == gates[run.first..next]
    and (run.gates.size == 1 or run.window.width > 0)
    and has_to_end(gates, run.first, next, ending)
    and every further in next + 1..=gates.size { not could_be_a_run(gates[run.first..further]) }
}

// Each run goes as far as it can, and the next begins at the gate that stopped it.
pub fn divide(gates: [Gate]) -> List<(Run, Ending)> {
  claim is_divided_into(gates, result)

  var runs = List<(Run, Ending)>(), first = 0
  while first < gates.size {
    (run, ending) = longest_from(gates, first)
    first += run.gates.size
    runs.push((run, ending))
  }

  runs
}

fn longest_from(gates: [Gate], first: Size) -> (Run, Ending) {
  require first < gates.size
  claim result.0.first == first and is_run_of(gates, result.0, result.1)

  run = furthest_run(gates, first)
  next = run.last() + 1
  if next == gates.size { return (run, :end_of_street) }
  (run, if steady_period(gates[first..next + 1]) is none { :drift } else { :red_light })
}

fn furthest_run(gates: [Gate], first: Size) -> Run {
  require first < gates.size

  spec next = first + result.gates.size
  claim result.first == first and next <= gates.size and result.gates == gates[first..next]
  claim result.gates.size == 1 or result.window.width > 0
  claim every further in next + 1..=gates.size { not could_be_a_run(gates[first..further]) }

  var row = CycleRow(gates[first].signal.cycle)
  var run = run_through(gates[first..first + 1], first, gates[first].signal.cycle)
  for last in first + 1..gates.size {
    // The row may be ahead of the run, but only by lights that didn't keep in step.
    invariant has_the_cycles_of(row, gates[first..last])
    invariant every further in run.last() + 2..=last { not is_steady(gates[first..further]) }

    if not row.add(gates[last].signal.cycle) { break }

    proof a_period_means_steady(row, gates[first..last + 1])
    period = row.period() else continue
    longer = run_through(gates[first..last + 1], first, period)
    if longer.window.width == 0 {
      proof a_stop_ends_every_run(gates, first, last)
      break
    }

    run = longer
  }

  run
}

// Returns the longest of these cycles, or none unless they keep in step.
pub fn steady_period(gates: [Gate]) -> Cycle? {
  claim (result is not none) == is_steady(gates)
  claim if result is some(period) {
    repeat_together(gates, period) and any gate in gates { gate.signal.cycle == period }
  }

  var row = CycleRow((try gates.first()).signal.cycle)
  for at in 1..gates.size {
    if not row.add(gates[at].signal.cycle) { return none }
  }

  proof a_period_means_steady(row, gates)
  row.period()
}

// Returns the run through just these gates, or none unless their cycles keep in step.
pub fn steady_run(gates: [Gate], first: Size) -> Run? {
  claim (result is not none) == is_steady(gates)
  claim if result is some(run) { run.first == first and run.gates == gates }

  run_through(gates, first, try steady_period(gates))
}

fn run_through(gates: [Gate], first: Size, period: Cycle) -> Run {
  require gates.size > 0 and repeat_together(gates, period)
  proved require neighbors_keep_in_step(gates)
  proved require any gate in gates { gate.signal.cycle == period }

  widest = window.widest(gates, period)
  proof if widest.width < period { window.one_period_is_enough(gates, widest.width, period) }
  Run { first, gates, period, window: widest }
}

// The first car reaches the run before `until`, and the last is still being followed at second 0.
spec fn Run.is_on_the_road(self, from: Int, until: Int, onward: Int) -> Bool {
  from + @gates[0].reach < until
    and from + @window.width + @gates[@gates.size - 1].reach + onward > 0
}

// Returns each repeat of the window that's on the road between second 0 and second `until`. These
// are the windows that the chart draws. Cars are followed for `onward` seconds past the last gate.
pub fn Run.windows(self, until: Size, onward: Int = 0) -> List<GreenWindow> {
  claim every shown in result {
    shown.width == @window.width and meets_only_green(@gates, shown.from, shown.width)
  }

  // No repeat is left out, and none is drawn twice.
  claim every turns: Int {
    from = @window.from + turns * @period
    if @is_on_the_road(from, until, onward) {
      any shown in result { shown.from == from }
    }
  }

  claim every at in 1..result.size { result[at].from == result[at - 1].from + @period }

  opens = @window.from + @gates[0].reach
  closes = @window.from + @window.width + @gates[@gates.size - 1].reach + onward
  var shown = List<GreenWindow>()
  for turns in (-closes).floor_div(@period) + 1..(until - opens).ceil_div(@period) {
    proof window.stays_green(@gates, @window.from, @window.width, @period, turns)
    shown.push(@window.repeated(turns, @period))
  }

  shown
}
