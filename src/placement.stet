// Decides which part of the current stage a link or a filter goes in, and what each part may use.
import ./plan { Origin, Part, Plan, Reading, Variable, main_part }
import ./problem { Problem }

// Returns the latest part of this stage that matches any of these variables. Answers have no say.
pub fn home(plan: Plan, variables: [Int]) -> Int {
  spec origins = variables.map(id => plan.variables[id].origin)
  claim every origin in origins {
    if origin.stage == plan.stages.size - 1 { origin.part <= result }
  }

  claim result == main_part or any origin in origins {
    origin == Origin { stage: plan.stages.size - 1, part: result }
  }

  variables.map(id => home_of(plan, plan.variables[id])).max() else main_part
}

// Returns the part for something that uses these variables: the one that the caller named, or else
// their home.
pub fn place(plan: Plan, variables: [Int], named: Int?) -> Int fails Problem {
  // Nothing that's optional is ever used in a main part, where it could discard rows.
  claim if succeeds and result == main_part {
    every id in variables {
      0 <= id < plan.variables.size and plan.variables[id].origin.part == main_part
    }
  }

  claim if succeeds and named is some(given) { result == given }

  // Otherwise, what's made from the current stage's variables goes with the latest of their parts.
  spec origins = variables.map(id => plan.variables[id].origin)
  claim if named is none and not variables.is_empty() and every origin in origins {
    origin.stage == plan.stages.size - 1 and origin.part >= main_part
  } {
    succeeds
      and (every origin in origins { origin.part <= result })
      and any origin in origins { origin.part == result }
  }

  part = named else home(plan, variables)
  for id in variables {
    variable = plan.variables[id]
    if variable.role == :private and variable.origin != Origin { stage: plan.last_stage(), part } {
      fail :inside_side_part(variable.name)
    }

    if part != main_part and first_part(plan, variable) > part {
      fail :from_later_part(variable.name)
    }

    // A main part that used it would discard the rows in which an optional part had no match.
    if part == main_part and plan.is_optional(id) {
      if variable.role == :answer { fail :optional_answer(variable.name) }
      fail :needs_optional_part(variable.name)
    }
  }

  part
}

// Returns the side parts that become optional when this one gets an answer that totals the source.
// That's refused if a main part has already filtered on any of their answers.
pub fn newly_optional(plan: Plan, origin: Origin, source: Reading?) -> Set<Origin> fails Problem {
  if plan.optional_sides.has(origin) { return Set() }
  parts = plan.current().parts
  is_optional = source is some(reading) and plan.is_optional(reading.variable)

  // Nothing can depend on a side part before its first answer.
  if parts[origin.part].answers.is_empty() {
    uses_optional =
      is_optional or parts[origin.part].variables_read().any(id => plan.is_optional(id))
    return if uses_optional { Set.of([origin]) } else { Set() }
  }

  if not is_optional { return Set() }
  var found = Set.of([origin])
  for number in origin.part + 1..parts.size {
    if parts[number].is_side and first_read_from(plan, parts[number], found) is not none {
      found.add(Origin { stage: origin.stage, part: number })
    }
  }

  if first_read_from(plan, parts[main_part], found) is some(id) {
    fail :optional_answer(plan.variables[id].name)
  }

  found
}

fn first_read_from(plan: Plan, part: Part, origins: Set<Origin>) -> Int? {
  part.variables_read().first_where(id => origins.has(plan.variables[id].origin))
}

fn home_of(plan: Plan, variable: Variable) -> Int {
  if variable.role == :answer { main_part } else { first_part(plan, variable) }
}

// Returns the first part of the current stage in which a variable has its value.
fn first_part(plan: Plan, variable: Variable) -> Int {
  if variable.origin.stage != plan.last_stage() { return main_part }
  if variable.role == :answer { variable.origin.part + 1 } else { variable.origin.part }
}
