// Ends one stage and begins the next.
import ./carrying { Dependency }
import ./plan { Grouping, Key, Plan, Reading, Stage, Variable }

// Begins a stage that has a row for each distinct value of the keys.
pub fn begin_stage(edit plan: Plan, keys: [Reading]) {
  sources = without_redundant(keys)
  scope = plan.current().scope.keys()
  earlier = dependencies(plan)
  plan.stages.push(Stage {})
  grouping = Grouping { keys: sources.map(source => add_key(edit plan, source)) }
  edit stage = plan.current()
  stage.carriable = carrying.carriable(scope, grouping.keys.map(key => key.variable), earlier)
  stage.scope.extend(stage.carriable)
  stage.grouping = grouping
}

fn dependencies(plan: Plan) -> List<Dependency> {
  plan.stages.filter_map(stage => {
    grouping = try stage.grouping
    Dependency {
      keys: grouping.keys.map(key => key.variable),
      totals: grouping.totals.map(total => total.variable),
    }
  })
}

// Leaves out repeats, and the properties of anything that's a key itself. Neither splits a group.
fn without_redundant(keys: [Reading]) -> List<Reading> {
  unique = Set.of(keys)
  unique.keys()
    .filter(key => key.property is none or not unique.has(Reading { variable: key.variable }))
}

fn add_key(edit plan: Plan, source: Reading) -> Key {
  property = source.property else {
    plan.current().scope.add(source.variable)
    return Key { variable: source.variable, source }
  }

  owner = plan.variables[source.variable]
  variable = plan.declare(Variable {
    name: "{owner.name}.{property}",
    is_named: false,
    kind: plan.type_of(source),
    origin: owner.origin,
    is_property: true,
  })

  plan.grouped_properties[source] = variable
  Key { variable, source }
}
