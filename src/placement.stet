// Decides which part of the current stage a link or a filter goes in, and what each part may use.
import ./plan { Origin, Part, Plan, Reading, Variable, main_part }
import ./problem { Problem }
import ./rules { comes_in_time, is_not_optional, reads_nothing_optional }

// Returns the latest part of this stage that matches any of these variables. Answers have no say.
pub fn home(plan: Plan, variables: [Int]) -> Int {
  spec used = variables.map(id => plan.variables[id])
  claim every variable in used {
    if variable.role != :answer and variable.origin.stage == plan.stages.size - 1 {
      variable.origin.part <= result
    }
  }

  claim result == main_part or any variable in used {
    variable.role != :answer
      and variable.origin == Origin { stage: plan.stages.size - 1, part: result }
  }

  variables.map(id => home_of(plan, plan.variables[id])).max() else main_part
}

// Returns the part for something that uses these variables: the one that the caller named, or else
// their home.
pub fn place(plan: Plan, variables: [Int], named: Int?) -> Int fails Problem {
  // Nothing that's optional is ever used in a main part, where it could discard rows.
  claim if succeeds and result == main_part {
    every id in variables { is_not_optional(plan, id) }
  }

  // A side part's own nodes and links are only used in it, and no part uses a later one.
  spec last = plan.stages.size - 1
  claim if succeeds {
    every id in variables {
      plan.variables.get(id) is some(variable)
        and (variable.role != :private or variable.origin == Origin { stage: last, part: result })
        and (variable.origin.stage > last
          or comes_in_time(plan.variables, id, Origin { stage: last, part: result }))
    }
  }

  claim if succeeds and named is some(given) { result == given }

  // Otherwise, what's made from the current stage's variables goes with the latest of their parts.
  spec origins = variables.map(id => plan.variables[id].origin)
  claim if named is none and not variables.is_empty() and every id in variables {
    variable = plan.variables[id]
    variable.role == :ordinary
      and variable.origin.stage == last
      and variable.origin.part >= main_part
  } {
    succeeds
      and (every origin in origins { origin.part <= result })
      and any origin in origins { origin.part == result }
  }

  part = named else home(plan, variables)
  for id in variables { check_use(plan, id, part) }
  part
}

// Refuses a variable that this part of the current stage can't use.
pub fn check_use(plan: Plan, id: Int, part: Int) fails Problem {
  variable = plan.variables[id]
  if variable.role == :private and variable.origin != Origin { stage: plan.last_stage(), part } {
    fail :inside_side_part(variable.name)
  }

  if part != main_part and first_part(plan, variable) > part {
    fail :from_later_part(variable.name)
  }

  // A main part that used it would discard the rows in which an optional part had no match.
  if part == main_part and plan.depends_on_optional(id) {
    if variable.role == :answer { fail :optional_answer(variable.name) }
    fail :needs_optional_part(variable.name)
  }
}

// Returns the side parts that become optional when this one gets an answer that totals the source.
// That's refused if a main part has already filtered on any of their answers.
pub fn newly_optional(plan: Plan, origin: Origin, source: Reading?) -> Set<Origin> fails Problem {
  proved require plan.stages.last() is some(stage) and 0 <= origin.part < stage.parts.size

  spec current = plan.stages[plan.stages.size - 1].parts
  spec asked = current[origin.part]
  claim if succeeds {
    every each in result {
      each == origin
        or (not asked.answers.is_empty() and each.stage == origin.stage and each.part > origin.part)
    }
  }

  claim if succeeds and not result.has(origin) and not plan.optional_sides.has(origin) {
    result.is_empty()
      and (if source is some(reading) { is_not_optional(plan, reading.variable) })
      and if asked.answers.is_empty() { reads_nothing_optional(asked, plan) }
  }

  claim if succeeds and not asked.answers.is_empty() {
    not reads_from(plan, current[main_part], result)
      and every number in origin.part + 1..current.size {
        is_found_if_needed(plan, current, origin.stage, number, result)
      }
  }

  if plan.optional_sides.has(origin) { return Set() }
  parts = plan.current().parts
  is_optional = source is some(reading) and plan.depends_on_optional(reading.variable)

  // Nothing can depend on a side part before its first answer.
  if parts[origin.part].answers.is_empty() {
    uses_optional =
      is_optional or parts[origin.part].variables_read().any(id => plan.depends_on_optional(id))
    return if uses_optional { Set.of([origin]) } else { Set() }
  }

  if not is_optional { return Set() }
  var found = Set.of([origin])
  for number in origin.part + 1..parts.size {
    invariant found.has(origin)
    invariant every done in origin.part + 1..number {
      is_found_if_needed(plan, parts, origin.stage, done, found)
    }

    if parts[number].is_side and first_read_from(plan, parts[number], found) is not none {
      found.add(Origin { stage: origin.stage, part: number })
    }
  }

  if first_read_from(plan, parts[main_part], found) is some(id) {
    fail :optional_answer(plan.variables[id].name)
  }

  found
}

spec fn reads_from(plan: Plan, part: Part, origins: Set<Origin>) -> Bool {
  any id, variable in plan.variables { part.reads(id) and origins.has(variable.origin) }
}

// A side part is one of those that were found, unless it reads nothing from an earlier one of them.
spec fn is_found_if_needed(
  plan: Plan,
  parts: [Part],
  stage: Int,
  number: Int,
  found: Set<Origin>,
) -> Bool {
  if parts.get(number) is some(part)
      and part.is_side
      and not found.has(Origin { stage, part: number }) {
    every id, variable in plan.variables {
      if part.reads(id) and found.has(variable.origin) { variable.origin.part >= number }
    }
  }
}

fn first_read_from(plan: Plan, part: Part, origins: Set<Origin>) -> Int? {
  claim (result is none) == not reads_from(plan, part, origins)

  part.variables_read().first_where(id => origins.has(plan.variables[id].origin))
}

fn home_of(plan: Plan, variable: Variable) -> Int {
  if variable.role == :answer { main_part } else { first_part(plan, variable) }
}

// Returns the first part of the current stage in which a variable has its value.
fn first_part(plan: Plan, variable: Variable) -> Int {
  if variable.origin.stage != plan.last_stage() { return main_part }
  if variable.role == :answer { variable.origin.part + 1 } else { variable.origin.part }
}
