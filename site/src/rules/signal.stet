// The light that drivers on one street see at one junction. Time is in whole seconds of the plan's
// clock, and second t lasts from t until t + 1.
import ./phases { Amber, Axis, Cycle, Greens }

pub type Light = green | amber | red

// The green begins at `start`, and at every whole number of cycles before and after that.
pub data Signal { cycle: Cycle, start: Int, green: Size, amber: Amber }

// A light shows from second `from` up to, but not including, second `to`.
pub data Span { from: Int, to: Int, light: Light }

// A junction's own start is when its east–west green begins.
pub fn facing(axis: Axis, cycle: Cycle, start: Int, greens: Greens, amber: Amber) -> Signal {
  split = phases.split(cycle, greens, amber)
  match axis {
    :east_west => Signal { cycle, start, green: split.east_west, amber }
    :north_south => Signal {
      cycle,
      start: start + split.east_west + amber,
      green: split.north_south,
      amber,
    }
  }
}

pub spec fn is_green(signal: Signal, second: Int) -> Bool {
  (second - signal.start).floor_mod(signal.cycle) < signal.green
}

pub proof fn repeats(signal: Signal, second: Int, period: Cycle, turns: Int) {
  require period % signal.cycle == 0
  claim is_green(signal, second + turns * period) == is_green(signal, second)

  spec cycles = turns * (period / signal.cycle)
  whole_cycles_drop_out(second - signal.start, cycles, signal.cycle)
}

proof fn whole_cycles_drop_out(elapsed: Int, cycles: Int, cycle: Int) {
  require cycle > 0
  claim (elapsed + cycles * cycle).floor_mod(cycle) == elapsed.floor_mod(cycle)
}

pub spec fn shows(signal: Signal, second: Int) -> Light {
  if is_green(signal, second) { return :green }
  if (second - signal.start).floor_mod(signal.cycle) < signal.green + signal.amber { return :amber }
  :red
}

pub fn Signal.light_at(self, second: Int) -> Light {
  claim result == shows(self, second)

  elapsed = (second - @start).floor_mod(@cycle)
  if elapsed < @green { :green } else if elapsed < @green + @amber { :amber } else { :red }
}

// Returns what the light shows from second 0 to second `until`, as the chart draws it.
pub fn Signal.spans(self, until: Size) -> List<Span> {
  claim every span in result {
    every second in span.from..span.to { @light_at(second) == span.light }
  }

  claim every i in 0..result.size {
    result[i].from == if i == 0 { 0 } else { result[i - 1].to }
  }

  claim (result.last()?.to else 0) == until

  var spans = List<Span>(), from = 0
  while from < until {
    light = @light_at(from)
    var to = from + 1
    while to < until and @light_at(to) == light { to += 1 }
    spans.push(Span { from, to, light })
    from = to
  }

  spans
}
