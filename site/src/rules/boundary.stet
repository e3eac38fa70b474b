// What happens between two neighboring junctions whose cycles differ.
import ./phases { Cycle }

// The two cycles come back to the same relation every `realigns_every` seconds.
pub data Boundary { before: Cycle, after: Cycle, realigns_every: Int }

pub fn between(before: Cycle, after: Cycle) -> Boundary? {
  claim (result is none) == (before == after)

  if before == after { return none }
  var common: Int = before
  while common % after != 0 { common += before }
  Boundary { before, after, realigns_every: common }
}

// A cycle that goes exactly into its neighbor's, as 40 does into 80, keeps in step with it.
pub fn Boundary.drifts(self) -> Bool { @realigns_every > max(@before, @after) }

expect between(80, 60) is some(it) and it.realigns_every == 240 and it.drifts()
expect between(40, 80) is some(it) and it.realigns_every == 80 and not it.drifts()
expect between(239, 240)?.realigns_every == 57_360
