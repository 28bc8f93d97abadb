// The terms in which a query's claims describe its plan. None of this runs.
import ./determining { could_agree }
import ./paths { Edge }
import ./plan {
  Aggregate, Filter, Key, Origin, Part, Plan, Reading, Role, Stage, Total, UnnamedLink, Variable,
  grouping_reads, main_part,
}
import ./schema { Type }

// The part's links have variables of its own, and no two have the same one.
pub spec fn holds_own_links(part: Part, origin: Origin, variables: [Variable]) -> Bool {
  every at, edge in part.edges {
    0 <= edge.id < variables.size
      and variables[edge.id].origin == origin
      and every earlier in part.edges[..at] { earlier.id < edge.id }
  }
}

// A side part's nodes and links are private, and no other part's are. Its answers are its own.
pub spec fn holds_own_roles(part: Part, origin: Origin, variables: [Variable]) -> Bool {
  role: Role = if part.is_side { :private } else { :ordinary }
  (every id: Int {
    if matches(part, id) { has_role(variables, id, origin, role) }
  }) and every answer in part.answers { has_role(variables, answer.variable, origin, :answer) }
}

spec fn has_role(variables: [Variable], id: Int, origin: Origin, role: Role) -> Bool {
  variables.get(id) is some(variable) and variable.origin == origin and variable.role == role
}

// Returns the links of a part, which are none if there's no such part yet.
pub spec fn links_in(plan: Plan, stage: Int, part: Int) -> [Edge] {
  if 0 <= stage < plan.stages.size and 0 <= part < plan.stages[stage].parts.size {
    plan.stages[stage].parts[part].edges
  } else {
    []
  }
}

pub spec fn has_link(
  plan: Plan,
  origin: Origin,
  id: Int,
  from: Int,
  relationship: Str,
  to: Int,
) -> Bool {
  0 <= id < plan.variables.size
    and (plan.variables[id].kind is :relationship(kind) and kind == relationship)
    and any edge in links_in(plan, origin.stage, origin.part) {
      edge.id == id and edge.from == from and edge.to == to
    }
}

// The link has the edge's type and part, and the names of its nodes.
pub spec fn describes(link: UnnamedLink, edge: Edge, variables: [Variable]) -> Bool {
  variables.get(edge.id) is some(variable)
    and (variable.kind is :relationship(kind) and kind == link.relationship)
    and variable.origin == link.origin
    and (variables.get(edge.from) is some(from) and from.name == link.from)
    and (variables.get(edge.to) is some(to) and to.name == link.to)
}

pub spec fn keeps_all(before: Plan, after: Plan) -> Bool {
  starts_with(after.variables, before.variables)
    and before.stages.size <= after.stages.size
    and every at, stage in before.stages { keeps_stage(stage, after.stages[at]) }
}

spec fn keeps_stage(before: Stage, after: Stage) -> Bool {
  keys_of(after) == keys_of(before)
    and after.implied_keys == before.implied_keys
    and starts_with(totals_of(after), totals_of(before))
    and before.parts.size <= after.parts.size
    and every number, part in before.parts {
      starts_with(after.parts[number].nodes, part.nodes)
        and starts_with(after.parts[number].edges, part.edges)
        and starts_with(after.parts[number].filters, part.filters)
        and starts_with(after.parts[number].sorts, part.sorts)
        and starts_with(after.parts[number].answers, part.answers)
        and after.parts[number].is_side == part.is_side
        and (part.answers.is_empty() or same_matches(part, after.parts[number]))
    }
}

spec fn same_matches(before: Part, after: Part) -> Bool {
  identical(after, Part { ..before, answers: after.answers })
}

pub spec fn starts_with<T: Exact>(items: [T], first: [T]) -> Bool {
  first.size <= items.size and every at, item in first { identical(items[at], item) }
}

pub spec fn keys_of(stage: Stage) -> [Key] {
  if stage.grouping is some(grouping) { grouping.keys } else { [] }
}

pub spec fn totals_of(stage: Stage) -> [Total] {
  if stage.grouping is some(grouping) { grouping.totals } else { [] }
}

pub spec fn holds_source(key: Key) -> Bool {
  key.source.property is not none or key.variable == key.source.variable
}

// The variable was made for just this property, and is optional if the property's owner is.
pub spec fn holds_property(variables: [Variable], id: Int, source: Reading) -> Bool {
  source.property is not none
    and 0 <= source.variable < id < variables.size
    and variables[id].property == source
    and variables[id].origin == variables[source.variable].origin
}

pub spec fn keys_hold_properties(keys: [Key], variables: [Variable]) -> Bool {
  every key in keys {
    if key.source.property is not none { holds_property(variables, key.variable, key.source) }
  }
}

pub spec fn finds_properties(plan: Plan) -> Bool {
  every source, id in plan.grouped_properties { holds_property(plan.variables, id, source) }
}

// The stage has no key that wasn't asked for. Each that was is a key, or else a property of one.
pub spec fn is_grouped_by(stage: Stage, asked: [Reading]) -> Bool {
  (every key in keys_of(stage) { asked.has(key.source) and holds_source(key) })
    and every reading in asked {
      any key in keys_of(stage) {
        key.source.variable == reading.variable
          and (key.source.property is none or key.source == reading)
      }
    }
}

pub spec fn agrees_on_keys(agreed: SpecSet<Int>, stage: Stage) -> Bool {
  every key in keys_of(stage) { agreed.has(key.variable) }
}

// Only an answer is taken to be implied by the other keys, and only if nothing but rounding or a
// tie could make it differ between rows that agree on those.
pub spec fn merges_no_groups(plan: Plan, at: Int) -> Bool {
  plan.stages.get(at) is some(stage)
    and (every id in stage.implied_keys {
      plan.variables.get(id)?.role == :answer and any key in keys_of(stage) { key.variable == id }
    })
    and every agreed: SpecSet<Int> {
      if could_agree(agreed, plan, at, :up_to_order) and every key in keys_of(stage) {
        agreed.has(key.variable) or stage.implied_keys.has(key.variable)
      } {
        agrees_on_keys(agreed, stage)
      }
    }
}

// Two rows in the same group agree on all that can be carried, so it can't split the group. With no
// keys nothing can be, since it would lose the one row that there is when nothing matched.
pub spec fn keeps_groups(plan: Plan, at: Int) -> Bool {
  plan.stages.get(at) is some(stage)
    and (stage.carriable.is_empty() or not keys_of(stage).is_empty())
    and every agreed: SpecSet<Int> {
      if could_agree(agreed, plan, at, :up_to_rounding) and agrees_on_keys(agreed, stage) {
        every variable in stage.carriable { agreed.has(variable) }
      }
    }
}

// Adding to the last stage, or adding another, has no effect on what can be carried into the old
// ones.
pub proof fn groups_are_kept(before: Plan, after: Plan) {
  require starts_with(after.variables, before.variables)
  require after.stages.size >= before.stages.size
  require every at, stage in before.stages {
    keeps_groups(before, at)
      and keys_of(after.stages[at]) == keys_of(stage)
      and after.stages[at].carriable == stage.carriable
      and (at == before.stages.size - 1 or identical(after.stages[at], stage))
  }

  claim every at in 0..before.stages.size { keeps_groups(after, at) }
}

pub spec fn matches(part: Part, variable: Int) -> Bool {
  part.nodes.has(variable) or any edge in part.edges { edge.id == variable }
}

// Says whether a stage's rows have a variable without carrying it: as a key, a total, an answer, or
// a node or a link that isn't a side part's.
pub spec fn binds(stage: Stage, variable: Int) -> Bool {
  (any key in keys_of(stage) { key.variable == variable })
    or (any total in totals_of(stage) { total.variable == variable })
    or any part in stage.parts {
      if part.is_side {
        any answer in part.answers { answer.variable == variable }
      } else {
        matches(part, variable)
      }
    }
}

// A stage's parts read what's in its scope, and a side part its own nodes and links too. It groups
// and carries what's in the scope of the one before.
pub spec fn reads_in_scope(stages: [Stage], at: Int) -> Bool {
  stages.get(at) is some(stage)
    and (every variable in stage.scope { binds(stage, variable) or stage.carriable.has(variable) })
    and (every part in stage.parts {
      every variable: Int {
        if part.reads(variable) {
          stage.scope.has(variable) or (part.is_side and matches(part, variable))
        }
      }
    })
    and every variable: Int {
      if grouping_reads(stage, variable) or stage.carriable.has(variable) {
        at > 0 and stages[at - 1].scope.has(variable)
      }
    }
}

pub spec fn adds_no_links(before: Plan, after: Plan) -> Bool {
  every at, stage in after.stages {
    every number, part in stage.parts { part.edges == links_in(before, at, number) }
  }
}

// The variable isn't from an optional part, or from a side part that uses anything optional.
pub spec fn is_not_optional(plan: Plan, id: Int) -> Bool {
  plan.variables.get(id) is some(variable) and match variable.role {
    :ordinary => variable.origin.part == main_part
    :private => true
    :answer => not plan.optional_sides.has(variable.origin)
  }
}

pub spec fn reads_nothing_optional(part: Part, plan: Plan) -> Bool {
  every id: Int {
    if part.reads(id) { is_not_optional(plan, id) }
  }
}

// Each variable comes from a stage that there is, and a side part's are in that side part.
pub spec fn knows_origins(plan: Plan) -> Bool {
  every id, variable in plan.variables {
    variable.origin.stage < plan.stages.size
      and (variable.role == :ordinary
        or (plan.stages.get(variable.origin.stage) is some(stage)
          and stage.parts.get(variable.origin.part) is some(part)
          and part.is_side
          and if variable.role == :private {
            matches(part, id)
          } else {
            not part.answers.is_empty()
          }))
  }
}

// A main part can filter on any answer of its stage. Other parts use nothing that comes after them.
// What's private is only used where it's matched.
pub spec fn comes_in_time(variables: [Variable], id: Int, user: Origin) -> Bool {
  variables.get(id) is some(variable)
    and variable.origin.stage <= user.stage
    and (variable.role != :private or variable.origin == user)
    and (variable.origin.stage < user.stage
      or user.part == main_part
      or variable.origin.part < user.part
      or (variable.origin == user and variable.role != :answer))
}

pub spec fn reads_in_order(plan: Plan) -> Bool {
  every at, stage in plan.stages {
    every number, part in stage.parts {
      every id: Int {
        if part.reads(id) {
          comes_in_time(plan.variables, id, Origin { stage: at, part: number })
        }
      }
    }
  }
}

pub spec fn is_answered(stage: Stage) -> Bool {
  every part in stage.parts {
    if part.is_side and part.answers.is_empty() {
      part.nodes.is_empty()
        and part.edges.is_empty()
        and part.filters.is_empty()
        and part.sorts.is_empty()
    }
  }
}

// A sum or an average is of a number, and a least or a greatest may be of a text too.
pub spec fn suits(aggregate: Aggregate, source: Type) -> Bool {
  match aggregate {
    :sum | :average => source is :integer | :float
    :least | :greatest => source is :integer | :float | :text
    else => true
  }
}

// Says whether a total's type and its source's are right, if it's one of those four.
spec fn is_well_typed(aggregate: Aggregate, source: Type, kind: Type) -> Bool {
  suits(aggregate, source) and match aggregate {
    :average => kind is :float
    :sum | :least | :greatest => kind == source
    else => true
  }
}

// A new total or answer has the right type, and may be null just if it can lack a value.
pub spec fn has_right_column(before: Plan, after: Plan, total: Total) -> Bool {
  own = Reading { variable: total.variable }
  after.may_be_null(own) == (total.aggregate is :average | :least | :greatest)
    and if total.source is some(source) {
      is_well_typed(total.aggregate, before.type_of(source), after.type_of(own))
    }
}

// Each total and answer has a variable of its own kind, and a stage's keys come from earlier
// stages.
pub spec fn knows_totals(plan: Plan) -> Bool {
  every at, stage in plan.stages {
    (every key in keys_of(stage) {
      plan.variables.get(key.variable) is some(variable) and variable.origin.stage < at
    })
      and (every total in totals_of(stage) {
        holds_total(plan.variables, total, Origin { stage: at, part: main_part }, :ordinary)
      })
      and every number, part in stage.parts {
        every answer in part.answers {
          number != main_part
            and holds_total(plan.variables, answer, Origin { stage: at, part: number }, :answer)
        }
      }
  }
}

spec fn holds_total(variables: [Variable], total: Total, origin: Origin, role: Role) -> Bool {
  has_role(variables, total.variable, origin, role)
    and variables[total.variable].aggregate == total.aggregate
    and variables[total.variable].property is none
}
