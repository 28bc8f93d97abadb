// The terms in which a query's claims describe its plan. None of this runs.
import ./paths { Edge }
import ./plan {
  Filter, Key, Origin, Part, Plan, Reading, Stage, Total, Variable, grouping_reads, main_part,
  parts_read,
}

// The part's links have variables of its own, and no two have the same one.
pub spec fn holds_own_links(part: Part, origin: Origin, variables: [Variable]) -> Bool {
  every at, edge in part.edges {
    0 <= edge.id < variables.size
      and variables[edge.id].origin == origin
      and every earlier in part.edges[..at] { earlier.id < edge.id }
  }
}

// Returns the links of a part, which are none if there's no such part yet.
pub spec fn links_in(plan: Plan, stage: Int, part: Int) -> [Edge] {
  if 0 <= stage < plan.stages.size and 0 <= part < plan.stages[stage].parts.size {
    plan.stages[stage].parts[part].edges
  } else {
    []
  }
}

pub spec fn has_link(
  plan: Plan,
  origin: Origin,
  id: Int,
  from: Int,
  relationship: Str,
  to: Int,
) -> Bool {
  0 <= id < plan.variables.size
    and (plan.variables[id].kind is :relationship(kind) and kind == relationship)
    and any edge in links_in(plan, origin.stage, origin.part) {
      edge.id == id and edge.from == from and edge.to == to
    }
}

pub spec fn keeps_all(before: Plan, after: Plan) -> Bool {
  starts_with(after.variables, before.variables)
    and before.stages.size <= after.stages.size
    and every at, stage in before.stages { keeps_stage(stage, after.stages[at]) }
}

spec fn keeps_stage(before: Stage, after: Stage) -> Bool {
  keys_of(after) == keys_of(before)
    and starts_with(totals_of(after), totals_of(before))
    and before.parts.size <= after.parts.size
    and every number, part in before.parts {
      starts_with(after.parts[number].nodes, part.nodes)
        and starts_with(after.parts[number].edges, part.edges)
        and starts_with(after.parts[number].filters, part.filters)
    }
}

pub spec fn starts_with<T: Exact>(items: [T], first: [T]) -> Bool {
  first.size <= items.size and every at, item in first { identical(items[at], item) }
}

pub spec fn keys_of(stage: Stage) -> [Key] {
  if stage.grouping is some(grouping) { grouping.keys } else { [] }
}

pub spec fn totals_of(stage: Stage) -> [Total] {
  if stage.grouping is some(grouping) { grouping.totals } else { [] }
}

pub spec fn holds_source(key: Key) -> Bool {
  key.source.property is not none or key.variable == key.source.variable
}

// The variable was made for just this property, and is optional if the property's owner is.
pub spec fn holds_property(variables: [Variable], id: Int, source: Reading) -> Bool {
  source.property is not none
    and 0 <= source.variable < id < variables.size
    and variables[id].property == source
    and variables[id].origin == variables[source.variable].origin
}

pub spec fn keys_hold_properties(keys: [Key], variables: [Variable]) -> Bool {
  every key in keys {
    if key.source.property is not none { holds_property(variables, key.variable, key.source) }
  }
}

pub spec fn finds_properties(plan: Plan) -> Bool {
  every source, id in plan.grouped_properties { holds_property(plan.variables, id, source) }
}

// The stage has no key that wasn't asked for. Each that was is a key, or else a property of one.
pub spec fn is_grouped_by(stage: Stage, asked: [Reading]) -> Bool {
  (every key in keys_of(stage) { asked.has(key.source) and holds_source(key) })
    and every reading in asked {
      any key in keys_of(stage) {
        key.source.variable == reading.variable
          and (key.source.property is none or key.source == reading)
      }
    }
}

// Says whether two rows could agree on just these variables. If they agree on the keys of one of
// these stages, they come from the same group, and so have the same totals.
pub spec fn could_agree(agreed: Set<Int>, stages: [Stage], end: Int) -> Bool {
  every at, stage in stages {
    if at < end and agrees_on_keys(agreed, stage) {
      every total in totals_of(stage) { agreed.has(total.variable) }
    }
  }
}

spec fn agrees_on_keys(agreed: Set<Int>, stage: Stage) -> Bool {
  every key in keys_of(stage) { agreed.has(key.variable) }
}

// Two rows in the same group agree on all that can be carried, so it can't split the group. With no
// keys nothing can be, since it would lose the one row that there is when nothing matched.
pub spec fn keeps_groups(stages: [Stage], at: Int) -> Bool {
  stages.get(at) is some(stage)
    and (stage.carriable.is_empty() or not keys_of(stage).is_empty())
    and every agreed: Set<Int> {
      if could_agree(agreed, stages, at) and agrees_on_keys(agreed, stage) {
        every variable in stage.carriable { agreed.has(variable) }
      }
    }
}

// Says whether a stage has a variable without carrying it: as a key, a total, a node or a link.
pub spec fn binds(stage: Stage, variable: Int) -> Bool {
  (any key in keys_of(stage) { key.variable == variable })
    or (any total in totals_of(stage) { total.variable == variable })
    or any part in stage.parts {
      part.nodes.has(variable) or any edge in part.edges { edge.id == variable }
    }
}

// A stage's parts read what's in its scope, and it groups and carries what's in the one before.
pub spec fn reads_in_scope(stages: [Stage], at: Int) -> Bool {
  stages.get(at) is some(stage)
    and (every variable in stage.scope { binds(stage, variable) or stage.carriable.has(variable) })
    and (every variable: Int {
      if parts_read(stage, variable) { stage.scope.has(variable) }
    })
    and every variable: Int {
      if grouping_reads(stage, variable) or stage.carriable.has(variable) {
        at > 0 and stages[at - 1].scope.has(variable)
      }
    }
}

pub spec fn adds_no_links(before: Plan, after: Plan) -> Bool {
  every at, stage in after.stages {
    every number, part in stage.parts { part.edges == links_in(before, at, number) }
  }
}

pub spec fn reads_only_main_parts(filter: Filter, variables: [Variable]) -> Bool {
  every piece in filter.pieces {
    if piece is :reading(reading) {
      0 <= reading.variable < variables.size
        and variables[reading.variable].origin.part == main_part
    }
  }
}
