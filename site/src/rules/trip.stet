// One car's trip along a street. It keeps to the travel times, and waits wherever it isn't green.
import ./signal { Signal, is_green }
import ./window { Gate }

pub data Pass { arrives: Int, leaves: Int }

spec fn waits_only_for_green(light: Signal, pass: Pass) -> Bool {
  pass.arrives <= pass.leaves
    and every second in pass.arrives..pass.leaves { not is_green(light, second) }
}

// Returns a pass for each gate, or none if one of them never turns green.
pub fn drive(gates: [Gate], enters: Int) -> List<Pass>? {
  claim if result is some(trip) {
    trip.size == gates.size and every i, pass in trip { is_green(gates[i].signal, pass.leaves) }
  }

  claim (result is none) == any gate in gates { gate.signal.green == 0 }
  claim if result is some(trip) {
    every i, pass in trip {
      due = if i == 0 {
        enters + gates[0].reach
      } else {
        trip[i - 1].leaves + gates[i].reach - gates[i - 1].reach
      }

      pass.arrives == due and waits_only_for_green(gates[i].signal, pass)
    }
  }

  // A car that sets off inside a window is never held up.
  claim if window.passes(gates, enters) {
    result is some(trip) and every pass in trip { pass.leaves == pass.arrives }
  }

  var passes = List<Pass>(), delay = 0
  for gate in gates {
    arrives = enters + gate.reach + delay
    leaves = try next_green(gate.signal, arrives)
    delay += leaves - arrives
    passes.push(Pass { arrives, leaves })
  }

  passes
}

fn next_green(light: Signal, from: Int) -> Int? {
  claim (result is none) == (light.green == 0)
  claim if result is some(leaves) {
    is_green(light, leaves) and waits_only_for_green(light, Pass { arrives: from, leaves })
  }

  // The green begins once in any cycle.
  spec begins = from + (light.start - from).floor_mod(light.cycle)
  prove is_green(light, begins) == (light.green > 0)

  for second in from..from + light.cycle {
    if light.light_at(second) == :green { return second }
  }

  none
}

// Returns the last gate that the car has reached, and its share of the way to the next. It's none
// while the car isn't on the street.
pub fn progress(passes: [Pass], time: F64) -> (Size, F64)? {
  at = try passes.find_last_where(pass => F64(pass.arrives) <= time)
  driven = time - F64(passes[at].leaves)
  if driven <= 0.0 { return (at, 0.0) }
  next = try passes.get(at + 1)
  (at, driven / F64(next.arrives - passes[at].leaves))
}

test "a wait at one light makes the car later at the next" {
  light = Signal { cycle: 60, start: 0, green: 20, amber: 3 }
  passes =
    drive([0, 15, 25].map(reach => Gate { signal: light, reach }), 5) else panic("it's stuck")
  expect passes.map(it => (it.arrives, it.leaves)) == [(5, 5), (20, 60), (70, 70)]
  expect [4.0, 40.0, 65.0, 71.0].map(time => progress(passes, time))
    == [none, some((1, 0.0)), some((1, 0.5)), none]
  expect drive([Gate { signal: Signal { ..light, green: 0 }, reach: 0 }], 0) is none
}
