// Joins the groups that share a member, and then those that share one with either, and so on.
pub fn joined(groups: [List<Int>]) -> List<Set<Int>> {
  var chains = List<Set<Int>>()
  for group in groups {
    if group.is_empty() { continue }
    var chain = Set.of(group)
    for other in chains {
      if not group.any(member => other.has(member)) { continue }
      for member in other { chain.add(member) }
    }

    chains.retain(other => not group.any(member => other.has(member)))
    chains.push(chain)
  }

  chains
}

expect joined([[1, 2], [5, 6], [], [3, 4], [2, 3]]).map(it => it.keys().sorted())
  == [[5, 6], [1, 2, 3, 4]]
