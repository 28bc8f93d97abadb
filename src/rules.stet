// The terms in which a query's claims describe its plan. None of this runs.
import ./paths { Edge }
import ./plan { Filter, Origin, Part, Plan, Variable, main_part }

// The part's links have variables of its own, and no two have the same one.
pub spec fn holds_own_links(part: Part, origin: Origin, variables: [Variable]) -> Bool {
  every at, edge in part.edges {
    0 <= edge.id < variables.size
      and variables[edge.id].origin == origin
      and every earlier in part.edges[..at] { earlier.id < edge.id }
  }
}

// Returns the links of a part, which are none if there's no such part yet.
pub spec fn links_in(plan: Plan, stage: Int, part: Int) -> [Edge] {
  if 0 <= stage < plan.stages.size and 0 <= part < plan.stages[stage].parts.size {
    plan.stages[stage].parts[part].edges
  } else {
    []
  }
}

pub spec fn has_link(
  plan: Plan,
  origin: Origin,
  id: Int,
  from: Int,
  relationship: Str,
  to: Int,
) -> Bool {
  0 <= id < plan.variables.size
    and (plan.variables[id].kind is :relationship(kind) and kind == relationship)
    and any edge in links_in(plan, origin.stage, origin.part) {
      edge.id == id and edge.from == from and edge.to == to
    }
}

pub spec fn keeps_all(before: Plan, after: Plan) -> Bool {
  before.variables.size <= after.variables.size
    and (every id, variable in before.variables { identical(after.variables[id], variable) })
    and every at, stage in before.stages {
      every number, part in stage.parts { part.edges.is_prefix_of(links_in(after, at, number)) }
    }
}

pub spec fn adds_no_links(before: Plan, after: Plan) -> Bool {
  every at, stage in after.stages {
    every number, part in stage.parts { part.edges == links_in(before, at, number) }
  }
}

pub spec fn reads_only_main_parts(filter: Filter, variables: [Variable]) -> Bool {
  every piece in filter.pieces {
    if piece is :reading(reading) {
      0 <= reading.variable < variables.size
        and variables[reading.variable].origin.part == main_part
    }
  }
}
