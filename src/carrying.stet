// Decides which variables are carried from one stage to the next.
//
// Cypher groups by every variable that a WITH clause passes on. So one that isn't a key may only be
// carried if it has the same value throughout each group, and then it can't split one.

// An earlier grouping. Rows that agree on its keys also agree on its totals.
pub data Dependency { keys: List<Int>, totals: List<Int> }

// Returns the variables in scope, apart from the keys, that can be carried through a grouping.
pub fn carriable(scope: [Int], keys: [Int], earlier: [Dependency]) -> List<Int> {
  // With no keys there's one group even if there are no rows, and so a count of 0. Carrying even a
  // constant would lose that row.
  if keys.is_empty() { return [] }

  var fixed = Set.of(keys)
  for dependency in earlier {
    if dependency.keys.all(key => fixed.has(key)) { fixed.extend(dependency.totals) }
  }

  scope.filter(variable => fixed.has(variable) and not keys.has(variable))
}

// What can be carried into a stage, and what that stage reads.
pub data Demand { carriable: List<Int>, reads: List<Int> }

// Returns what to carry into each stage: whatever can be, if that stage or a later one reads it.
pub fn carried(stages: [Demand]) -> List<List<Int>> {
  var needed = Set<Int>(), lists = List.filled(stages.size, List<Int>())
  for at, stage in reverse stages {
    needed.extend(stage.reads)
    lists[at] = stage.carriable.filter(variable => needed.has(variable))
  }

  lists
}
