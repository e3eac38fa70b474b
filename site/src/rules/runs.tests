import ./signal { Signal }

fn gate(reach: Int, start: Int, green: Size, cycle: Cycle = 60) -> Gate {
  Gate { reach, signal: Signal { cycle, start, green, amber: 3 } }
}

fn described(gates: [Gate]) -> List<Text> {
  divide(gates).map(((run, ending)) => {
    "{run.first}-{run.last()}: {run.window.width} s from {run.window.from}, {ending.name}"
  })
}

test "the window is what all the greens have in common, after travel" {
  expect described([gate(0, 0, 30), gate(20, 25, 30), gate(50, 40, 32)])
    == ["0-2: 17 s from 5, end_of_street"]
}

test "a window can lie across the end of the cycle" {
  expect described([gate(0, 50, 30), gate(20, 15, 20)]) == ["0-1: 20 s from 55, end_of_street"]
}

test "of two windows in one cycle, the wider is taken" {
  expect described([gate(0, 0, 45), gate(60, 25, 40)]) == ["0-1: 20 s from 25, end_of_street"]
}

test "a run breaks where its cars meet only amber and red" {
  expect described([gate(0, 0, 20), gate(30, 10, 20), gate(40, 20, 20)])
    == ["0-0: 20 s from 0, red_light", "1-2: 20 s from 40, end_of_street"]
}

test "a run breaks at a cycle that drifts, but carries on through a half cycle" {
  expect described([gate(0, 0, 30), gate(10, 10, 12, cycle: 30), gate(20, 20, 30, cycle: 61)])
    == ["0-1: 12 s from 0, drift", "2-2: 30 s from 0, end_of_street"]
}

test "a run breaks between neighbors that drift, even if both go into an earlier cycle" {
  expect described([120, 40, 60].map(cycle => gate(0, 0, 20, cycle: Cycle(cycle))))
    == ["0-1: 20 s from 0, drift", "2-2: 20 s from 0, end_of_street"]
}

test "a run looks ahead for a longer cycle that holds all of its own" {
  gates = [60, 30, 90, 180].map(cycle => gate(0, 0, 20, cycle: Cycle(cycle)))
  expect described(gates) == ["0-3: 20 s from 0, end_of_street"]
  expect described(gates.reversed()) == ["0-3: 20 s from 0, end_of_street"]
  expect described(gates[..3]) == ["0-1: 20 s from 0, drift", "2-2: 20 s from 0, end_of_street"]
}

test "a run that no car takes as far as that cycle still falls out of step" {
  gates = [60, 30, 90].map(cycle => gate(0, 0, 20, cycle: Cycle(cycle)))
  expect described(gates + [gate(0, 90, 20, cycle: 180)])
    == ["0-1: 20 s from 0, drift", "2-3: 20 s from 90, end_of_street"]
}

test "a street with no junctions has no runs, and a light with no green has no window" {
  expect described([]).is_empty()
  expect described([gate(0, 0, 0), gate(9, 9, 9)])
    == ["0-0: 0 s from 0, red_light", "1-1: 9 s from 0, end_of_street"]
}

test "the windows that are drawn include those that set off before second 0" {
  (run, _) = divide([gate(0, 10, 20), gate(100, 50, 20)])[0]
  expect run.windows(130).map(shown => shown.from) == [-110, -50, 10, 70]
  expect run.windows(131).last()?.from == 130
}

type Sixty = Int where 0 <= it < 60

test "a run ends at a red light only if no car could get further" (lights: List<(Sixty, Sixty)>) {
  gates = List.filled_by(lights.size, i => gate(i * 17, lights[i].0, lights[i].1))
  for (run, ending) in divide(gates) {
    expect (ending == :end_of_street) == (run.last() == gates.size - 1)
    if ending == :end_of_street { continue }
    further = gates[run.first..run.last() + 2]
    for second in 0..60 {
      expect further.any(it => (second + it.reach + 60 - it.signal.start) % 60 >= it.signal.green)
    }
  }
}

// Some of these go into others, and some drift.
const cycles: List<Cycle> = [20, 30, 40, 60, 120]

data DrawnLight { cycle: u8, start: u8, green: u8, travel: u8 }
type DrawnLights = List<DrawnLight> where it.size <= 6

fn gates_of(lights: [DrawnLight]) -> List<Gate> {
  List.filled_by(lights.size, at => {
    cycle = cycles[Int(lights[at].cycle) % cycles.size]
    reach = lights[..at].sum(it => Int(it.travel))
    gate(reach, Int(lights[at].start), cycle - Int(lights[at].green) % (cycle + 1), cycle: cycle)
  })
}

// Returns the most cars in a row that get through, of one a second, or none if the cycles drift.
fn model_width(row: [Gate]) -> Int? {
  lengths = row.map(it => Int(it.signal.cycle))
  longest = try lengths.max()
  for at, length in lengths {
    previous = lengths[max(at - 1, 0)]
    if longest % length != 0 or max(previous, length) % min(previous, length) != 0 { return none }
  }

  var most = 0, streak = 0
  for second in 1200..1200 + 2 * longest {
    stopped =
      row.any(it => (second + it.reach - it.signal.start) % it.signal.cycle >= it.signal.green)
    streak = if stopped { 0 } else { streak + 1 }
    most = max(most, streak)
  }

  min(most, longest)
}

test "with cycles of any kind, the runs are those that cars find" (lights: DrawnLights) {
  gates = gates_of(lights)
  var expected = List<(Int, Int?, Ending)>(), first = 0
  while first < gates.size {
    var next = gates.size
    while next > first + 1 and (model_width(gates[first..next]) else 0) == 0 { next -= 1 }
    ending: Ending = if next == gates.size {
      :end_of_street
    } else if model_width(gates[first..next + 1]) is none {
      :drift
    } else {
      :red_light
    }

    expected.push((first, model_width(gates[first..next]), ending))
    first = next
  }

  expect divide(gates).map(((run, ending)) => (Int(run.first), some(Int(run.window.width)), ending))
    == expected
}
