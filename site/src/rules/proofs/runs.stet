part of runs

spec fn has_the_cycles_of(row: CycleRow, gates: [Gate]) -> Bool {
  row.cycles.size == gates.size and every at, gate in gates { row.cycles[at] == gate.signal.cycle }
}

// This holds a CycleRow to `is_steady`, which says what keeping in step means.
proof fn a_period_means_steady(row: CycleRow, gates: [Gate]) {
  require has_the_cycles_of(row, gates)
  claim (row.period() is not none) == is_steady(gates)
  claim if row.period() is some(period) {
    repeat_together(gates, period) and any gate in gates { gate.signal.cycle == period }
  }
}

proof fn a_stop_ends_every_run(gates: [Gate], first: Int, at: Int) {
  require 0 <= first < at < gates.size and has_none_wider(gates[first..at + 1], 0)
  claim every further in at + 1..=gates.size { not could_be_a_run(gates[first..further]) }
}
