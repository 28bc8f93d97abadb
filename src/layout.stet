// Decides what the text will hold: the paths of each part, and what's carried into each stage.
import ./carrying { Demand }
import ./paths { Edge, Path }
import ./plan { Part, Plan, Reading }

// A stage has a list of paths for each of its parts.
pub data StageLayout { carried: List<Int>, patterns: List<List<Path>> }
pub data Layout { stages: List<StageLayout>, read_variables: Set<Int> }

pub fn lay_out(plan: Plan, outputs: [Reading]) -> Layout {
  demands = demands_of(plan, outputs)
  carried = carrying.carried(demands)
  Layout {
    stages: List.filled_by(plan.stages.size, at => StageLayout {
      carried: carried[at],
      patterns: plan.stages[at].parts.map(part => pattern_of(plan, part)),
    }),
    read_variables: Set.of(demands.flat_map(demand => demand.reads)),
  }
}

fn demands_of(plan: Plan, outputs: [Reading]) -> List<Demand> {
  var demands = List.filled_by(plan.stages.size, at => Demand {
    carriable: plan.stages[at].carriable,
    reads: plan.variables_read(at),
  })

  demands[plan.last_stage()].reads.append(outputs.map(reading => reading.variable))
  demands
}

// A node that has no links in its part is a path by itself.
fn pattern_of(plan: Plan, part: Part) -> List<Path> {
  linked = Set.of(part.edges.flat_map(edge => [edge.from, edge.to].list()))
  lone_nodes =
    part.nodes.filter(node => not linked.has(node)).map(start => Path { start, hops: [] })
  lone_nodes + paths.chain(in_standard_order(plan, part.edges))
}

// Sorts edges so that the text doesn't depend on the order in which they were added.
fn in_standard_order(plan: Plan, edges: [Edge]) -> List<Edge> {
  edges.sorted_by(edge => {
    variable = plan.variables[edge.id]
    (edge.from, edge.to, variable.is_named, variable.name[..])
  })
}
