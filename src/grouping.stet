// Ends one stage and begins the next.
import ./carrying { Dependency, is_possible }
import ./plan { Grouping, Key, Plan, Reading, Stage, Variable }
import ./rules { could_agree, is_grouped_by, keeps_groups }

// Begins a stage that has a row for each distinct value of the keys.
pub fn begin_stage(edit plan: Plan, keys: [Reading]) {
  claim plan.stages.size == (old plan).stages.size + 1
  claim is_grouped_by(plan.stages[plan.stages.size - 1], keys)
  claim keeps_groups(plan.stages, plan.stages.size - 1)
  claim every at, stage in (old plan).stages { identical(plan.stages[at], stage) }

  sources = without_redundant(keys)
  scope = plan.current().scope.keys()
  earlier = dependencies(plan)
  plan.stages.push(Stage {})
  grouping = Grouping { keys: add_keys(edit plan, sources) }
  edit stage = plan.current()
  stage.carriable = carrying.carriable(scope, grouping.keys.map(key => key.variable), earlier)
  stage.scope.extend(stage.carriable)
  stage.grouping = grouping
}

fn dependencies(plan: Plan) -> List<Dependency> {
  claim every agreed: Set<Int> {
    if could_agree(agreed, plan.stages, plan.stages.size) { is_possible(agreed, result) }
  }

  plan.stages.filter_map(stage => {
    grouping = try stage.grouping
    Dependency {
      keys: grouping.keys.map(key => key.variable),
      totals: grouping.totals.map(total => total.variable),
    }
  })
}

// Leaves out repeats, and the properties of anything that's a key itself. Neither splits a group.
fn without_redundant(keys: [Reading]) -> List<Reading> {
  claim every key in result { keys.has(key) }
  claim every key in keys {
    result.has(key) or result.has(Reading { variable: key.variable })
  }

  unique = Set.of(keys)
  unique.keys()
    .filter(key => key.property is none or not unique.has(Reading { variable: key.variable }))
}

fn add_keys(edit plan: Plan, sources: [Reading]) -> List<Key> {
  claim result.map(key => key.source) == sources
  claim plan.stages.size == (old plan).stages.size

  var keys = List<Key>()
  for at, source in sources {
    invariant keys.map(key => key.source) == sources[..at]
    invariant plan.stages.size == (old plan).stages.size

    keys.push(add_key(edit plan, source))
  }

  keys
}

fn add_key(edit plan: Plan, source: Reading) -> Key {
  property = source.property else {
    plan.current().scope.add(source.variable)
    return Key { variable: source.variable, source }
  }

  owner = plan.variables[source.variable]
  variable = plan.declare(Variable {
    name: "{owner.name}.{property}",
    is_named: false,
    kind: plan.type_of(source),
    origin: owner.origin,
    is_property: true,
  })

  plan.grouped_properties[source] = variable
  Key { variable, source }
}
