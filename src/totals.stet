// Works out the variable that holds a total, whether it's a group's or a side part's answer.
import ./plan { Aggregate, Origin, Plan, Reading, Variable, main_part }
import ./problem { Problem }
import ./resolving { check_comparable }
import ./rules { suits }
import ./schema { Type }

// A group's total comes from the main part, and an answer from its side part. This refuses a source
// that can't be totaled in that way.
pub fn total_variable(
  plan: Plan,
  name: Str,
  aggregate: Aggregate,
  source: Reading?,
  origin: Origin,
) -> Variable fails Problem {
  claim if not aggregate.is_distinct and source is some(reading) {
    succeeds == suits(aggregate, plan.type_of(reading))
  }

  if aggregate.is_distinct and source is some(reading) { check_comparable(plan, reading.variable) }
  Variable {
    name,
    is_named: true,
    kind: type_of_total(aggregate, source.map(reading => plan.type_of(reading))),
    origin,
    role: if origin.part == main_part { :ordinary } else { :answer },
    collected_levels: if aggregate.is_list and source is some(reading) {
      plan.variables[reading.variable].collected_levels + 1
    } else {
      0
    },
    aggregate,
  }
}

fn type_of_total(aggregate: Aggregate, source: Type?) -> Type fails Problem {
  match (aggregate, source) {
    (:collect | :collect_distinct, some(kind)) => :list(kind)
    (:sum | :average | :least | :greatest, some(kind)) => {
      fits = kind is :integer | :float or (kind is :text and aggregate is :least | :greatest)
      if not fits { fail :cannot_total(aggregate.name, "{kind}") }
      if aggregate == :average { :float } else { kind }
    }
    (:has_match, _) => :boolean
    else => :integer
  }
}
