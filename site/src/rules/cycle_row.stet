// Decides whether the cycles along a street keep in step: no neighbors drift, and all go into the
// longest. The chart's runs, protected runs and lining up all ask here.
import ./boundary { keep_in_step }
import ./phases { Cycle }

// A row grows by one light at a time, for as long as no neighbors drift.
pub type CycleRow { pub readonly cycles: List<Cycle>, longest: Cycle }
  claim @cycles.has(@longest) and every cycle in @cycles { cycle <= @longest }
  claim every at in 1..@cycles.size { keep_in_step(@cycles[at - 1], @cycles[at]) }

pub fn CycleRow.new(first: Cycle) -> CycleRow { CycleRow { cycles: [first], longest: first } }

// Returns false, and adds nothing, if the cycle drifts against the last. No longer row could then
// keep in step.
pub fn CycleRow.add(edit self, cycle: Cycle) -> Bool {
  if boundary.drifts_between(@cycles[@cycles.size - 1], cycle) { return false }
  @cycles.push(cycle)
  @longest = max(@longest, cycle)
  true
}

// Returns the longest cycle, if all go into it. A row that has no period may get one as it grows:
// cycles of 60, 30 and 90 don't keep in step, but they do once a 180 follows them.
pub fn CycleRow.period(self) -> Cycle? {
  if @cycles.all(cycle => @longest % cycle == 0) { @longest } else { none }
}

test "a row can fall out of step and come back, but doesn't grow past a drift" {
  var row = CycleRow(60)
  for (cycle, period) in [(30, some(60)), (90, none), (180, some(180))] {
    expect row.add(Cycle(cycle)) and row.period().map(it => Int(it)) == period
  }

  expect not row.add(120) and row.cycles == [60, 30, 90, 180]
}
