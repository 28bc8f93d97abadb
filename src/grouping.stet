// Ends one stage and begins the next.
import ./carrying
import ./determining { could_agree, dependencies }
import ./plan { Grouping, Key, Part, Plan, Reading, Stage, Variable }
import ./problem { Problem }
import ./resolving { check_comparable }
import ./rules {
  finds_properties, holds_property, holds_source, is_grouped_by, keeps_groups, keys_hold_properties,
  keys_of, merges_no_groups, reads_in_scope, starts_with, totals_of,
}

// A collected list can only be a key if the other keys determine it. Otherwise it would split a
// group wherever the same items happened to be collected in another order.
pub fn check_keys(plan: Plan, keys: [Reading]) fails Problem {
  if not keys.any(key => plan.is_collected(key)) { return }
  others = keys.filter(key => key.property is none and not plan.is_collected(key))
  fixed = carrying.determined(others.map(key => key.variable), dependencies(plan, :exact))
  for key in keys {
    if not fixed.has(key.variable) { check_comparable(plan, key.variable) }
  }
}

// Begins a stage that has a row for each distinct value of the keys.
pub fn begin_stage(edit plan: Plan, keys: [Reading]) {
  proved require plan.stages.last() is some(ending)
    and every key in keys { ending.scope.has(key.variable) }

  spec at = (old plan).stages.size
  claim plan.stages.size == at + 1
  claim every before, stage in (old plan).stages { identical(plan.stages[before], stage) }
  claim is_grouped_by(plan.stages[at], keys)
  claim keys_hold_properties(keys_of(plan.stages[at]), plan.variables)
  claim keeps_properties(old plan, plan)
  claim identical(plan.stages[at].parts, [Part {}]) and totals_of(plan.stages[at]).is_empty()
  claim identical(plan.optional_sides, (old plan).optional_sides)
  claim every id in plan.stages[at].scope {
    (old plan).stages[at - 1].scope.has(id) or plan.variables.get(id)?.role == :ordinary
  }

  claim if finds_properties(old plan) { keeps_groups(plan, at) }
  claim if finds_properties(old plan) { merges_no_groups(plan, at) }
  claim reads_in_scope(plan.stages, at)

  sources = without_redundant(keys)
  scope = plan.current().scope.keys()
  plan.stages.push(Stage {})
  grouping = Grouping { keys: add_keys(edit plan, sources) }

  // This has to follow the keys, since one of them may be a property that a side part reads.
  earlier = dependencies(plan, :up_to_rounding)
  variables = grouping.keys.map(key => key.variable)
  implied_keys = implied_among(variables, plan)
  edit stage = plan.current()
  stage.carriable = carrying.carriable(scope, variables, earlier)
  stage.implied_keys = implied_keys
  stage.scope.extend(stage.carriable)
  stage.grouping = grouping
}

// Returns the keys that are answers, and that the other keys determine.
fn implied_among(keys: [Int], plan: Plan) -> List<Int> {
  claim every id in result { keys.has(id) and plan.variables.get(id)?.role == :answer }
  claim every agreed: SpecSet<Int> {
    if finds_properties(plan)
        and could_agree(agreed, plan, plan.stages.size, :up_to_order)
        and every key in keys { agreed.has(key) or result.has(key) } {
      every key in keys { agreed.has(key) }
    }
  }

  answers = keys.filter(id => plan.variables[id].role == :answer)
  if answers.is_empty() { return [] }
  deciding = carrying.deciding(keys, dependencies(plan, :up_to_order))
  answers.filter(id => not deciding.has(id))
}

// Leaves out repeats, and the properties of anything that's a key itself. Neither splits a group.
fn without_redundant(keys: [Reading]) -> List<Reading> {
  claim every key in result { keys.has(key) }
  claim every key in keys {
    result.has(key) or result.has(Reading { variable: key.variable })
  }

  unique = Set.of(keys)
  unique.keys()
    .filter(key => key.property is none or not unique.has(Reading { variable: key.variable }))
}

// No stage changes, except for the scope of the last one.
spec fn same_stages(before: [Stage], after: [Stage]) -> Bool {
  last = before.size - 1
  after.size == before.size
    and last >= 0
    and (every at in 0..last { identical(after[at], before[at]) })
    and identical(after[last], Stage { ..before[last], scope: after[last].scope })
}

spec fn keeps_properties(before: Plan, after: Plan) -> Bool {
  starts_with(after.variables, before.variables)
    and (every id, variable in after.variables {
      id < before.variables.size
        or (variable.role == :ordinary
          and variable.property is not none
          and any earlier in before.variables { earlier.origin == variable.origin })
    })
    and (finds_properties(after) or not finds_properties(before))
}

fn add_keys(edit plan: Plan, sources: [Reading]) -> List<Key> {
  proved require not plan.stages.is_empty()

  claim result.map(key => key.source) == sources
  claim every key in result { holds_source(key) }
  claim keys_hold_properties(result, plan.variables)
  claim every key in result {
    key.source.property is none or key.variable >= (old plan).variables.size
  }

  claim keeps_properties(old plan, plan)
  claim same_stages((old plan).stages, plan.stages)
  claim every variable in plan.current().scope {
    (old plan).current().scope.has(variable) or any key in result { key.variable == variable }
  }

  var keys = List<Key>()
  for at, source in sources {
    invariant keys.map(key => key.source) == sources[..at]
    invariant every key in keys { holds_source(key) }
    invariant keys_hold_properties(keys, plan.variables)
    invariant every key in keys {
      key.source.property is none or key.variable >= (old plan).variables.size
    }

    invariant keeps_properties(old plan, plan)
    invariant same_stages((old plan).stages, plan.stages)
    invariant every variable in plan.current().scope {
      (old plan).current().scope.has(variable) or any key in keys { key.variable == variable }
    }

    keys.push(add_key(edit plan, source))
  }

  keys
}

fn add_key(edit plan: Plan, source: Reading) -> Key {
  // A property of something optional is still optional, so a main part can't filter on it.
  claim if source.property is not none { holds_property(plan.variables, result.variable, source) }

  property = source.property else {
    plan.current().scope.add(source.variable)
    return Key { variable: source.variable, source }
  }

  owner = plan.variables[source.variable]
  variable = plan.declare(Variable {
    name: "{owner.name}.{property}",
    is_named: false,
    kind: plan.type_of(source),
    origin: owner.origin,
    property: source,
  })

  plan.grouped_properties[source] = variable
  Key { variable, source }
}
