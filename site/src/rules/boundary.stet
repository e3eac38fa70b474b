// What happens between two neighboring junctions whose cycles differ.
import ./phases { Cycle }

pub type Boundary {
  pub readonly before: Cycle,
  pub readonly after: Cycle,
  pub readonly realigns_every: Int,
}
  // Two cycles that begin together next do so after `realigns_every` seconds, and no sooner.
  claim @realigns_every > 0 and both_begin(@before, @after, @realigns_every)
  claim every second in 1..@realigns_every { not both_begin(@before, @after, second) }

spec fn both_begin(before: Cycle, after: Cycle, second: Int) -> Bool {
  second % before == 0 and second % after == 0
}

// A cycle that goes exactly into its neighbor's, as 40 does into 80, keeps in step with it.
pub spec fn keep_in_step(before: Cycle, after: Cycle) -> Bool {
  before % after == 0 or after % before == 0
}

pub fn between(before: Cycle, after: Cycle) -> Boundary? {
  claim (result is none) == (before == after)
  claim if result is some(it) { it.before == before and it.after == after }

  if before == after { return none }
  var common: Int = before
  while common % after != 0 { common += before }
  Boundary { before, after, realigns_every: common }
}

pub fn Boundary.drifts(self) -> Bool {
  claim result == not keep_in_step(@before, @after)

  prove keep_in_step(@before, @after) == both_begin(@before, @after, max(@before, @after))
  @realigns_every > max(@before, @after)
}

pub fn drifts_between(before: Cycle, after: Cycle) -> Bool {
  claim result == not keep_in_step(before, after)

  max(before, after) % min(before, after) != 0
}

expect between(80, 60) is some(it) and it.realigns_every == 240 and it.drifts()
expect between(40, 80) is some(it) and it.realigns_every == 80 and not it.drifts()
expect between(239, 240)?.realigns_every == 57_360
