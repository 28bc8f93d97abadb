// Finds the variables that a database's rounding could make differ within a group.
import ./plan { Plan }

// Returns the rounded answers, and the totals and answers that depend on one, however indirectly.
pub fn unsteady_variables(plan: Plan) -> Set<Int> {
  var found = Set<Int>()
  for stage in plan.stages {
    if stage.grouping is some(grouping) and grouping.keys.any(key => found.has(key.variable)) {
      found.extend(grouping.totals.map(total => total.variable))
    }

    for part in stage.parts {
      uses_one = not found.is_empty() and part.variables_read().any(id => found.has(id))
      answers = part.answers.map(answer => answer.variable)
      found.extend(answers.filter(id => uses_one or plan.variables[id].is_rounded()))
    }
  }

  found
}
