// Decides which part a link or a filter goes in.
import ./plan { Plan, main_part }
import ./problem { Problem }

// Returns the first part in which all of these variables have their values.
pub fn home(plan: Plan, variables: [Int]) -> Int {
  variables.map(id => plan.variables[id].origin.part).max() else main_part
}

// Returns the part for something that uses these variables: the one that the caller named, or else
// their home.
pub fn place(plan: Plan, variables: [Int], named: Int?) -> Int fails Problem {
  part = named else home(plan, variables)
  for id in variables {
    variable = plan.variables[id]
    if variable.origin.part > part { fail :from_later_part(variable.name) }
  }

  part
}
