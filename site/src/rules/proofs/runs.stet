part of runs

proof fn drift_ends_every_run(gates: [Gate], first: Int, at: Int) {
  require 0 <= first < at < gates.size
  require not keep_in_step(gates[at - 1].signal.cycle, gates[at].signal.cycle)
  claim every further in at + 1..=gates.size { not could_be_a_run(gates[first..further]) }
}

proof fn a_stop_ends_every_run(gates: [Gate], first: Int, at: Int) {
  require 0 <= first < at < gates.size and has_none_wider(gates[first..at + 1], 0)
  claim every further in at + 1..=gates.size { not could_be_a_run(gates[first..further]) }
}
