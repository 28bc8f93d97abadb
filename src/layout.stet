// Decides what the text will hold: the paths of each part, what's handed to each side part, and
// what's carried into each stage or picked for its groups.
import ./carrying { Demand }
import ./paths { Edge, Path, arrows }
import ./picking { has_all_unsteady, unsteady_variables }
import ./plan { Part, Plan, Reading, Stage, Variable, grouping_reads, parts_read }
import ./rules { binds, keys_of, knows_totals, matches, reads_in_order, reads_in_scope }

// For each of its parts, a stage has a list of paths, and what a side part has to be handed.
pub data StageLayout {
  carried: List<Int>,
  picks: Picks,
  patterns: List<List<Path>>,
  imports: List<List<Int>>,
}

// What a grouping takes from one row of each group, and doesn't group by. Those are its implied
// keys and its carried variables that are unsteady.
pub type Picks = nothing | alone(Int) | in_list(PickedList)

// Variables that are picked as one list, and the keys and carried variables that are left.
pub data PickedList { picked: List<Int>, grouped: List<Int> }

// An unnamed link needs a name if it's among the variables that are read. The unsteady variables
// are those that rounding or a tie could change, and are here for the claims on the picks.
pub data Layout { stages: List<StageLayout>, read_variables: Set<Int>, unsteady: Set<Int> }

spec fn Picks.has(self, variable: Int) -> Bool {
  match self {
    :nothing => false
    :alone(picked) => picked == variable
    :in_list(list) => list.picked.has(variable)
  }
}

// A stage picks each implied key or carried variable that's unsteady, and nothing else.
spec fn picks_unsteady(picks: Picks, stage: Stage, carried: [Int], unsteady: Set<Int>) -> Bool {
  every variable: Int {
    picks.has(variable)
      == (unsteady.has(variable) and (stage.implied_keys.has(variable) or carried.has(variable)))
  }
}

// If the picks are in a list, every other key and carried variable is still grouped by.
spec fn groups_by_others(picks: Picks, stage: Stage, carried: [Int]) -> Bool {
  if picks is :in_list(list) {
    every variable: Int {
      is_kept = carried.has(variable) or any key in keys_of(stage) { key.variable == variable }
      list.grouped.has(variable) == (is_kept and not list.picked.has(variable))
    }
  }
}

// The paths hold each of the part's links once and the right way, and no other. No node is left
// out.
pub spec fn draws(pattern: [Path], part: Part) -> Bool {
  is_permutation(pattern.flat_map(path => arrows(path)), part.edges) and every node in part.nodes {
    (any edge in part.edges { edge.from == node or edge.to == node })
      or any path in pattern { path.start == node }
  }
}

// A side part is handed just what it reads of its stage's rows.
pub spec fn is_handed(imports: [Int], part: Part, stage: Stage) -> Bool {
  every variable: Int {
    imports.has(variable) == (part.is_side and part.reads(variable) and stage.scope.has(variable))
  }
}

// Says whether a stage reads a variable: in one of its parts, for the next grouping, or for a
// column.
pub spec fn is_read_in(plan: Plan, outputs: [Reading], at: Int, variable: Int) -> Bool {
  0 <= at < plan.stages.size
    and (parts_read(plan.stages[at], variable)
      or (at + 1 < plan.stages.size and grouping_reads(plan.stages[at + 1], variable))
      or (at + 1 == plan.stages.size and any output in outputs { output.variable == variable }))
}

// Each part is drawn, the right variables are picked, and what can be carried is carried just if
// that stage or a later one reads it.
pub spec fn follows_plan(layout: Layout, plan: Plan, outputs: [Reading]) -> Bool {
  layout.stages.size == plan.stages.size and every at, stage in plan.stages {
    layout.stages[at].patterns.size == stage.parts.size
      and (every number, part in stage.parts { draws(layout.stages[at].patterns[number], part) })
      and layout.stages[at].imports.size == stage.parts.size
      and (every number, part in stage.parts {
        is_handed(layout.stages[at].imports[number], part, stage)
      })
      and picks_unsteady(layout.stages[at].picks, stage, layout.stages[at].carried, layout.unsteady)
      and groups_by_others(layout.stages[at].picks, stage, layout.stages[at].carried)
      and every variable: Int {
        layout.stages[at].carried.has(variable)
          == (stage.carriable.has(variable)
            and any later in at..plan.stages.size { is_read_in(plan, outputs, later, variable) })
      }
  }
}

// Says whether a stage's rows have a variable, as their own or because it was carried.
spec fn rows_have(stage: Stage, layout: StageLayout, variable: Int) -> Bool {
  binds(stage, variable) or layout.carried.has(variable)
}

// A side part can only see its own nodes and links, and what it's handed.
spec fn part_has(stage: Stage, layout: StageLayout, number: Int, variable: Int) -> Bool {
  stage.parts.get(number) is some(part)
    and if part.is_side {
      matches(part, variable)
        or (layout.imports.get(number)?.has(variable) == true
          and rows_have(stage, layout, variable))
    } else {
      rows_have(stage, layout, variable)
    }
}

// Each part has what it reads, and a stage's rows have what it passes to the next one or returns.
pub spec fn lacks_nothing(layout: Layout, plan: Plan, outputs: [Reading]) -> Bool {
  layout.stages.size == plan.stages.size and every at, stage in plan.stages {
    (every number, part in stage.parts {
      every variable: Int {
        if part.reads(variable) { part_has(stage, layout.stages[at], number, variable) }
      }
    })
      and every variable: Int {
        is_passed_on = if at + 1 < plan.stages.size {
          grouping_reads(plan.stages[at + 1], variable)
            or layout.stages[at + 1].carried.has(variable)
        } else {
          any output in outputs { output.variable == variable }
        }

        if is_passed_on { rows_have(stage, layout.stages[at], variable) }
      }
  }
}

pub proof fn nothing_is_lacking(layout: Layout, plan: Plan, outputs: [Reading]) {
  require follows_plan(layout, plan, outputs)
  require every at in 0..plan.stages.size { reads_in_scope(plan.stages, at) }
  require not plan.stages.is_empty()
  require every output in outputs { plan.stages[plan.stages.size - 1].scope.has(output.variable) }

  claim lacks_nothing(layout, plan, outputs)
}

pub fn lay_out(plan: Plan, outputs: [Reading]) -> Layout {
  claim follows_plan(result, plan, outputs)
  claim if knows_totals(plan) and reads_in_order(plan) { has_all_unsteady(result.unsteady, plan) }

  demands = demands_of(plan, outputs)
  carried = carrying.carried(demands)
  unsteady = unsteady_variables(plan)
  Layout {
    stages: List.filled_by(plan.stages.size, at => StageLayout {
      carried: carried[at],
      picks: picks_of(plan.stages[at], carried[at], unsteady),
      patterns: plan.stages[at].parts.map(part => pattern_of(plan, part)),
      imports: plan.stages[at].parts.map(part => imports_of(plan, plan.stages[at], part)),
    }),
    read_variables: Set.of(demands.flat_map(demand => demand.reads)),
    unsteady,
  }
}

fn demands_of(plan: Plan, outputs: [Reading]) -> List<Demand> {
  claim result.size == plan.stages.size
  claim every at, demand in result {
    demand.carriable == plan.stages[at].carriable and every variable: Int {
      demand.reads.has(variable) == is_read_in(plan, outputs, at, variable)
    }
  }

  var demands = List.filled_by(plan.stages.size, at => Demand {
    carriable: plan.stages[at].carriable,
    reads: plan.variables_read(at),
  })

  demands[plan.last_stage()].reads.append(outputs.map(reading => reading.variable))
  demands
}

// Several picks go in one list, since separate ones could come from different rows: `collect` skips
// nulls and has no order. So does a lone pick if nothing is grouped by, since the text then has to
// tell a group from no rows at all, which it can't do by a variable that may be null.
fn picks_of(stage: Stage, carried: [Int], unsteady: Set<Int>) -> Picks {
  claim picks_unsteady(result, stage, carried, unsteady)
  claim groups_by_others(result, stage, carried)

  picked = (stage.implied_keys + carried).filter(variable => unsteady.has(variable))
  if picked.is_empty() { return :nothing }
  grouping = stage.grouping else panic("only a grouping has keys, or carries anything")
  grouped = Set.of(grouping.kept(carried)).difference(Set.of(picked)).keys()
  if picked is [only] and not grouped.is_empty() { return :alone(only) }
  :in_list(PickedList { picked, grouped })
}

// Returns what a side part reads from outside. The links come last, and aren't in the order that
// they were added, which mustn't show in the text.
fn imports_of(plan: Plan, stage: Stage, part: Part) -> List<Int> {
  claim is_handed(result, part, stage)

  if not part.is_side { return [] }
  outside = Set.of(part.variables_read()).keys().filter(id => stage.scope.has(id))
  others = outside.filter(id => plan.variables[id].kind is not :relationship(_))
  var links = outside.filter(id => plan.variables[id].kind is :relationship(_))
  links.sort_with((a, b) => link_precedes(plan.variables[a], plan.variables[b]))
  others.sorted() + links
}

// Links are ordered by their names, and one that has none goes by its type. If a name and a type
// are the same, the named link is first.
fn link_precedes(a: Variable, b: Variable) -> Bool {
  if a.unnamed_link is some(first) and b.unnamed_link is some(second) { return first < second }
  (a.name[..], not a.is_named) < (b.name[..], not b.is_named)
}

// A node that has no links in its part is a path by itself.
fn pattern_of(plan: Plan, part: Part) -> List<Path> {
  claim draws(result, part)

  linked = Set.of(part.edges.flat_map(edge => [edge.from, edge.to].list()))
  lone_nodes =
    part.nodes.filter(node => not linked.has(node)).map(start => Path { start, hops: [] })
  lone_nodes + paths.chain(in_standard_order(plan, part.edges))
}

// Sorts edges so that the text doesn't depend on the order in which they were added.
fn in_standard_order(plan: Plan, edges: [Edge]) -> List<Edge> {
  edges.sorted_by(edge => {
    variable = plan.variables[edge.id]
    (edge.from, edge.to, variable.is_named, variable.name[..])
  })
}
