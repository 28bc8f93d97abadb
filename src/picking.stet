// Finds the variables that rounding or a tie at a cut could make differ within a group. One of
// their values has to be picked, since grouping by them would split it.
import ./determining { adds_floats, could_agree, fixes_answers }
import ./plan { Origin, Part, Plan, Stage }
import ./rules { keeps_groups, keys_of, knows_totals, reads_in_order, totals_of }

// Returns the answers that are rounded or follow a cut, and the totals and answers that depend on
// one, however indirectly.
pub fn unsteady_variables(plan: Plan) -> Set<Int> {
  spec is_sound = knows_totals(plan) and reads_in_order(plan)
  claim if is_sound { has_all_unsteady(result, plan) }

  var found = Set<Int>()
  for at, stage in plan.stages {
    invariant if is_sound { covers_stages(found, plan, at) }

    spec before_totals = found
    if stage.grouping is some(grouping) and grouping.keys.any(key => found.has(key.variable)) {
      found.extend(grouping.totals.map(total => total.variable))
    }

    proof stays_covered(before_totals, found, plan, at, 0)
    for number, part in stage.parts {
      invariant if is_sound {
        covers_stages(found, plan, at)
          and covers_totals(found, stage)
          and covers_parts(found, stage, plan, number)
      }

      spec before_answers = found
      add_answers(edit found, part, plan)
      proof stays_covered(before_answers, found, plan, at, number)
    }
  }

  found
}

fn add_answers(edit found: Set<Int>, part: Part, plan: Plan) {
  claim found.has_all(old found)
  claim every id in found {
    (old found).has(id) or any answer in part.answers { answer.variable == id }
  }

  claim every answer in part.answers {
    if adds_floats(answer, plan.variables)
        or part.cut is not none
        or any id in (old found) { part.reads(id) } {
      found.has(answer.variable)
    }
  }

  uses_one = not found.is_empty() and part.variables_read().any(id => found.has(id))
  answers =
    part.answers.filter(answer => uses_one or part.cut is not none or plan.is_rounded(answer))
  found.extend(answers.map(answer => answer.variable))
}

// One pass is enough, since nothing depends on a total or an answer that comes after it.
proof fn stays_covered(before: Set<Int>, after: Set<Int>, plan: Plan, at: Int, number: Int) {
  require 0 <= at < plan.stages.size

  spec only_adds_later = knows_totals(plan)
    and reads_in_order(plan)
    and after.has_all(before)
    and every id in after {
      before.has(id)
        or (plan.variables.get(id) is some(variable)
          and variable.origin == Origin { stage: at, part: number }
          and variable.property is none)
    }

  claim if only_adds_later and covers_stages(before, plan, at) { covers_stages(after, plan, at) }
  claim if only_adds_later and covers_parts(before, plan.stages[at], plan, number) {
    covers_parts(after, plan.stages[at], plan, number)
  }
}

pub spec fn has_all_unsteady(found: Set<Int>, plan: Plan) -> Bool {
  covers_stages(found, plan, plan.stages.size)
}

// The set has no grouped property, and has all that's unsteady in the stages before this end.
spec fn covers_stages(found: Set<Int>, plan: Plan, end: Int) -> Bool {
  (every id in found {
    plan.variables.get(id) is some(variable) and variable.property is none
  })
    and every at, stage in plan.stages {
      if at < end {
        covers_totals(found, stage) and covers_parts(found, stage, plan, stage.parts.size)
      }
    }
}

spec fn covers_parts(found: Set<Int>, stage: Stage, plan: Plan, end: Int) -> Bool {
  every number, part in stage.parts {
    if number < end { covers_answers(found, part, plan) }
  }
}

spec fn covers_totals(found: Set<Int>, stage: Stage) -> Bool {
  if any key in keys_of(stage) { found.has(key.variable) } {
    every total in totals_of(stage) { found.has(total.variable) }
  }
}

spec fn covers_answers(found: Set<Int>, part: Part, plan: Plan) -> Bool {
  every answer in part.answers {
    if adds_floats(answer, plan.variables)
        or part.cut is not none
        or any id in found { part.reads(id) } {
      found.has(answer.variable)
    }
  }
}

// However the answers are rounded and the ties fall, two rows that agree on the keys that aren't
// picked agree on all that can be carried, apart from the unsteady variables, which are picked too.
pub spec fn keeps_groups_by_picking(unsteady: Set<Int>, plan: Plan) -> Bool {
  every agreed: SpecSet<Int> {
    if could_agree(agreed, plan, plan.stages.size, :exact) {
      splits_no_group(agreed, unsteady, plan)
    }
  }
}

spec fn splits_no_group(agreed: SpecSet<Int>, unsteady: Set<Int>, plan: Plan) -> Bool {
  every stage in plan.stages {
    if every key in keys_of(stage) {
      agreed.has(key.variable)
        or (stage.implied_keys.has(key.variable) and unsteady.has(key.variable))
    } {
      every variable in stage.carriable { agreed.has(variable) or unsteady.has(variable) }
    }
  }
}

pub proof fn picking_splits_no_group(unsteady: Set<Int>, plan: Plan) {
  require has_all_unsteady(unsteady, plan)
  require every at in 0..plan.stages.size { keeps_groups(plan, at) }

  claim keeps_groups_by_picking(unsteady, plan)

  // If the rows also agreed on the unsteady variables, it would be as if nothing were rounded.
  prove every agreed: SpecSet<Int> {
    if could_agree(agreed, plan, plan.stages.size, :exact) {
      splits_no_group(agreed, unsteady, plan)
    }
  } by {
    as_if_exact(agreed, unsteady, agreed.union(SpecSet.of(unsteady.keys())), plan)
  }
}

proof fn as_if_exact(agreed: SpecSet<Int>, unsteady: Set<Int>, both: SpecSet<Int>, plan: Plan) {
  require has_all_unsteady(unsteady, plan) and could_agree(agreed, plan, plan.stages.size, :exact)
  require every id: Int { both.has(id) == (agreed.has(id) or unsteady.has(id)) }
  require every at in 0..plan.stages.size { keeps_groups(plan, at) }

  claim splits_no_group(agreed, unsteady, plan)

  prove every stage in plan.stages {
    every part in stage.parts {
      fixes_answers(both, part, stage.scope, plan.variables, :up_to_rounding)
    }
  }
}
