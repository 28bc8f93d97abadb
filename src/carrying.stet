// Decides which variables are carried from one stage to the next.
//
// Cypher groups by every variable that a WITH clause passes on. So one that isn't a key may only be
// carried if it has the same value throughout each group, and then it can't split one.

// Rows that agree on the inputs also agree on the dependents. Those are an earlier grouping's keys
// and its totals, or else what a side part uses from outside and some of its answers.
pub data Dependency { inputs: List<Int>, dependents: List<Int> }

// Says whether two rows could agree on just these variables.
pub spec fn is_possible(agreed: SpecSet<Int>, earlier: [Dependency]) -> Bool {
  every dependency in earlier {
    if every input in dependency.inputs { agreed.has(input) } {
      every dependent in dependency.dependents { agreed.has(dependent) }
    }
  }
}

// Returns the variables in scope, apart from the keys, that can be carried through a grouping.
pub fn carriable(scope: [Int], keys: [Int], earlier: [Dependency]) -> List<Int> {
  // Two rows in the same group agree on whatever is carried, so no group is split.
  claim every agreed: SpecSet<Int> {
    if is_possible(agreed, earlier) and every key in keys { agreed.has(key) } {
      every variable in result { agreed.has(variable) }
    }
  }

  claim if keys.is_empty() { result.is_empty() }
  claim every variable in result { scope.has(variable) and not keys.has(variable) }

  // A dependent can always be carried if its inputs are kept.
  claim every dependency in earlier {
    if not keys.is_empty() and every input in dependency.inputs { keys.has(input) } {
      every dependent in dependency.dependents {
        if scope.has(dependent) { keys.has(dependent) or result.has(dependent) }
      }
    }
  }

  // With no keys there's one group even if there are no rows, and so a count of 0. Carrying even a
  // constant would lose that row.
  if keys.is_empty() { return [] }

  fixed = determined(keys, earlier)
  scope.filter(variable => fixed.has(variable) and not keys.has(variable))
}

// Returns the keys, and the dependents that have one value wherever the keys do.
pub fn determined(keys: [Int], earlier: [Dependency]) -> Set<Int> {
  claim every agreed: SpecSet<Int> {
    if is_possible(agreed, earlier) and every key in keys { agreed.has(key) } {
      every variable in result { agreed.has(variable) }
    }
  }

  claim every dependency in earlier {
    if every input in dependency.inputs { keys.has(input) } {
      every dependent in dependency.dependents { result.has(dependent) }
    }
  }

  var fixed = Set.of(keys)
  for at, dependency in earlier {
    // Two rows that agree on the keys agree on all that has been found so far.
    invariant every agreed: SpecSet<Int> {
      if is_possible(agreed, earlier) and every key in keys { agreed.has(key) } {
        every variable in fixed { agreed.has(variable) }
      }
    }

    invariant every key in keys { fixed.has(key) }
    invariant every done in earlier[..at] {
      if every input in done.inputs { keys.has(input) } {
        every dependent in done.dependents { fixed.has(dependent) }
      }
    }

    if dependency.inputs.all(input => fixed.has(input)) { fixed.extend(dependency.dependents) }
  }

  fixed
}

// Returns the keys that the others don't determine. Each dependency has to come after those that
// its inputs depend on, or this may return more.
pub fn deciding(keys: [Int], earlier: [Dependency]) -> Set<Int> {
  claim every key in result { keys.has(key) }

  // Grouping by just these merges no groups.
  claim every agreed: SpecSet<Int> {
    if is_possible(agreed, earlier) and every key in result { agreed.has(key) } {
      every key in keys { agreed.has(key) }
    }
  }

  named = Set.of(keys)
  var found = named.difference(Set.of(earlier.flat_map(dependency => dependency.dependents)))
  var fixed = copy found
  for at, dependency in earlier {
    invariant every agreed: SpecSet<Int> {
      if is_possible(agreed, earlier) and every key in found { agreed.has(key) } {
        every variable in fixed { agreed.has(variable) }
      }
    }

    invariant every key in found { keys.has(key) }
    invariant every key in keys {
      fixed.has(key) or any later in at..earlier.size { earlier[later].dependents.has(key) }
    }

    if dependency.inputs.all(input => fixed.has(input)) {
      fixed.extend(dependency.dependents)
    } else {
      needed = dependency.dependents.filter(dependent => named.has(dependent))
      found.extend(needed)
      fixed.extend(needed)
    }
  }

  found
}

// What can be carried into a stage, and what that stage reads.
pub data Demand { carriable: List<Int>, reads: List<Int> }

pub spec fn is_read_from(stages: [Demand], first: Int, variable: Int) -> Bool {
  any at, stage in stages { at >= first and stage.reads.has(variable) }
}

// Returns what to carry into each stage: whatever can be, if that stage or a later one reads it.
pub fn carried(stages: [Demand]) -> List<List<Int>> {
  claim result.size == stages.size
  claim every at in 0..stages.size {
    every variable: Int {
      result[at].has(variable)
        == (stages[at].carriable.has(variable) and is_read_from(stages, at, variable))
    }
  }

  var needed = Set<Int>(), lists = List.filled(stages.size, List<Int>())
  for at, stage in reverse stages {
    invariant every variable: Int { needed.has(variable) == is_read_from(stages, at, variable) }
    invariant every done in at..stages.size {
      every variable: Int {
        lists[done].has(variable)
          == (stages[done].carriable.has(variable) and is_read_from(stages, done, variable))
      }
    }

    needed.extend(stage.reads)
    lists[at] = stage.carriable.filter(variable => needed.has(variable))
  }

  lists
}
