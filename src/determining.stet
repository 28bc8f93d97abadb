// Says which totals and answers are determined by which other variables.
//
// Rows that agree on an earlier grouping's keys come from one group, and so have the same totals.
// Rows that hand a side part the same values get the same matches, but it's run again for each row,
// and may see them in another order. That can change how its floats are rounded, which tied matches
// its cut keeps, and the order of its lists. Each strength ignores a different share of that.
import ./carrying { Dependency, is_possible }
import ./plan { Part, Plan, Reading, Stage, Total, Variable }
import ./rules { agrees_on_keys, finds_properties, totals_of }

// `exact` decides whether a collected list may be a key. The list is really grouped by, so if it
// could differ at all between rows that agree on the other keys, it would split their group.
//
// `up_to_rounding` decides what may be carried. A rounded answer is picked from one of the group's
// rows, and any row's is right but for its last digits. A cut one could be another value entirely,
// so it isn't kept unless the caller names it as a key.
//
// `up_to_order` decides which of the keys are implied by the others. The caller has asked for those
// answers, so any row's value will do, and all that matters is that they don't split a group. A
// list is never such a key, but an answer that depends on one can be.
pub table Strength | ignores_rounding: Bool | ignores_ties: Bool | ignores_list_order: Bool {
  exact            | false                  | false              | false
  up_to_rounding   | true                   | false              | false
  up_to_order      | true                   | true               | true
}

// The claims assume that two rows which hand a side part the same values agree on these of its
// answers. A real database is only trusted at `exact`. The other strengths describe one in which
// the differences that they ignore never arise.
spec fn is_repeatable(
  answer: Total,
  part: Part,
  variables: [Variable],
  strength: Strength,
) -> Bool {
  is_uncut_value = part.cut is none and answer.aggregate is not :collect | :collect_distinct
  match strength {
    :exact => is_uncut_value and not adds_floats(answer, variables)
    :up_to_rounding => is_uncut_value
    :up_to_order => true
  }
}

pub spec fn adds_floats(answer: Total, variables: [Variable]) -> Bool {
  answer.aggregate is :sum | :average and variables.get(answer.variable)?.kind == :float
}

// Says whether two rows could agree on just these variables, going by the stages before this end.
pub spec fn could_agree(agreed: SpecSet<Int>, plan: Plan, end: Int, strength: Strength) -> Bool {
  every at, stage in plan.stages {
    if at < end {
      fixes_totals(agreed, stage) and every part in stage.parts {
        fixes_answers(agreed, part, stage.scope, plan.variables, strength)
      }
    }
  }
}

spec fn fixes_totals(agreed: SpecSet<Int>, stage: Stage) -> Bool {
  if agrees_on_keys(agreed, stage) {
    every total in totals_of(stage) { agreed.has(total.variable) }
  }
}

pub spec fn fixes_answers(
  agreed: SpecSet<Int>,
  part: Part,
  scope: Set<Int>,
  variables: [Variable],
  strength: Strength,
) -> Bool {
  if agrees_on_inputs(agreed, part, scope, variables) {
    every answer in part.answers {
      if is_repeatable(answer, part, variables, strength) { agreed.has(answer.variable) }
    }
  }
}

// Rows agree on a property if they agree on its owner, or on a variable that holds it.
spec fn agrees_on_inputs(
  agreed: SpecSet<Int>,
  part: Part,
  scope: Set<Int>,
  variables: [Variable],
) -> Bool {
  every reading: Reading {
    if part.uses(reading) and scope.has(reading.variable) {
      agreed.has(reading.variable)
        or any id, variable in variables { variable.property == reading and agreed.has(id) }
    }
  }
}

// Returns what each grouping and side part determines. Each comes after those that its inputs
// depend on.
pub fn dependencies(plan: Plan, strength: Strength) -> List<Dependency> {
  claim every agreed: SpecSet<Int> {
    if finds_properties(plan) and could_agree(agreed, plan, plan.stages.size, strength) {
      is_possible(agreed, result)
    }
  }

  var found = List<Dependency>()
  for stage in plan.stages {
    if stage.grouping is some(grouping) {
      found.push(Dependency {
        inputs: grouping.keys.map(key => key.variable),
        dependents: grouping.totals.map(total => total.variable),
      })
    }

    found.append(stage.parts.filter_map(part => side_dependency(plan, stage, part, strength)))
  }

  found
}

fn side_dependency(plan: Plan, stage: Stage, part: Part, strength: Strength) -> Dependency? {
  claim if result is some(dependency) and finds_properties(plan) {
    every agreed: SpecSet<Int> {
      if fixes_answers(agreed, part, stage.scope, plan.variables, strength)
          and every input in dependency.inputs { agreed.has(input) } {
        every dependent in dependency.dependents { agreed.has(dependent) }
      }
    }
  }

  if part.answers.is_empty() or (part.cut is not none and not strength.ignores_ties) { return none }
  outside = part.readings().filter(reading => stage.scope.has(reading.variable))
  answers = part.answers.filter(answer => {
    (strength.ignores_list_order or not answer.aggregate.is_list)
      and (strength.ignores_rounding or not plan.is_rounded(answer))
  })

  Dependency {
    // Once a property has been grouped by, its owner is gone, and its own variable stands for it.
    inputs: outside.map(reading => plan.grouped_properties.get(reading) else reading.variable),
    dependents: answers.map(answer => answer.variable),
  }
}
