// Compares the shape of a query's text with what was asked for. The rows can't show all of it: a
// variable that's carried needlessly leaves them the same, and so may a lost link.
import graph_query { Statement, Value }
import ./model { Request, Subject }
import ./parser { Expression, Item, Pattern, parse }

pub data Outline {
  // Each link as "stage: from -type-> to", in sorted order.
  links: List<Text>,

  // For each WITH, the totals that it passes on, and how many other things it groups by.
  groupings: List<(Set<Text>, Int)>,

  // For each WITH, the totals that it passes on by picking a value, and so doesn't group by.
  picks: List<Set<Text>>,

  // For each side part, how many variables it's handed.
  imports: List<Int>,
  sorts: List<(Expression, Bool)>,
  limit: Value?,
}

pub fn of_text(statement: Statement) -> Outline {
  parsed = parse(statement.text)
  var links = List<Text>(), groupings = List<(Set<Text>, Int)>(), totals = Set<Text>()
  var picks = List<Set<Text>>(), imports = List<Int>()
  for clause in parsed.clauses[..parsed.clauses.size - 1] {
    match clause.action {
      :find(patterns) | :find_optional(patterns) =>
        links += patterns.flat_map(pattern => links_in(groupings.size, pattern))
      :pass_all(_) => {}

      // This only takes apart what the clause before it picked.
      :project(items) if items.all(item => item.function is none) => {}
      :call(subquery) => {
        imports.push(subquery.imports.size)
        for inner in subquery.clauses {
          if inner.action is :find(patterns) {
            links += patterns.flat_map(pattern => links_in(groupings.size, pattern))
          }
        }

        totals.extend(subquery.clauses[subquery.clauses.size - 1].scope)
      }
      :project(items) | :project_distinct(items) => {
        passed = Set.of(items.filter(item => item.function is none).map(item => item.name))
        picked = Set.of(items.flat_map(item => picked_by(item)))
        picks.push(picked)
        groupings.push((passed.intersection(totals).union(picked), passed.difference(totals).size))
        totals.extend(items.filter(item => item.function is not none).map(item => item.name))
      }
    }
  }

  limit = parsed.ordering.limit.map(name => statement.parameters[name])
  Outline { links: links.sorted(), groupings, picks, imports, sorts: parsed.ordering.sorts, limit }
}

fn picked_by(item: Item) -> List<Text> {
  if item.outer_function != "head" { return [] }
  some(:list(picks)) = item.expression else return [item.name]
  picks.map(pick => if pick is :variable(name) { name } else { panic("only variables are picked") })
}

fn links_in(stage: Int, pattern: Pattern) -> List<Text> {
  var links = List<Text>(), near = pattern.start.name
  for arrow in pattern.arrows {
    far = arrow.node.name
    (from, to) = if arrow.points_right { (near, far) } else { (far, near) }
    links.push("{stage}: {from} -{arrow.kind}-> {to}")
    near = far
  }

  links
}

pub fn of_request(request: Request) -> Outline {
  var links = List<Text>()
  for at, stage in request.stages {
    for link in stage.parts.flat_map(part => part.links) {
      links.push("{at}: {name_of(request, link.from)} -{link.kind}-> {name_of(request, link.to)}")
    }
  }

  groupings = List.filled_by(request.last_stage(), before => grouping(request, before + 1))
  Outline {
    links: links.sorted(),
    groupings,
    picks: List.filled_by(
      groupings.size,
      before => picks(request, before + 1, groupings[before].0),
    ),
    imports: request.stages
      .flat_map(stage => stage.parts.filter(part => not part.answers.is_empty()))
      .map(part => Set.of(request.used_by(part).map(used => used.id)).size),
    sorts: request.sorts.map(((column, descends)) => (Expression.variable(column), descends)),
    limit: request.limit.map(rows => Value.integer(rows)),
  }
}

fn name_of(request: Request, id: Int) -> Text {
  request.variables[id].name else panic("only a link can lack a name")
}

// A stage has to be passed each earlier total that it or a later stage reads, and no other. A key
// counts as read, and a property of a key is no extra key.
fn grouping(request: Request, stage: Int) -> (Set<Text>, Int) {
  keys = request.stages[stage - 1].keys
  var needed = keys + request.columns.values()
  for later in request.stages[stage..] {
    needed += later.parts.flat_map(part => part.subjects())
    needed += later.keys + later.totals.flat_map(total => total.subjects())
  }

  totals = needed.filter(
    each => request.variables[each.id].is_total() and request.variables[each.id].stage < stage
  )
  others = keys
    .filter(key => not request.variables[key.id].is_total())
    .filter(key => not key.is_x or not keys.has(Subject { id: key.id }))
  (Set.of(totals.map(each => name_of(request, each.id))), Set.of(others).size)
}

// What depends on rounding or ties is only grouped by if it was named as a key, and an answer isn't
// even then if the other keys determine it.
fn picks(request: Request, stage: Int, passed: Set<Text>) -> Set<Text> {
  keys = request.stages[stage - 1].keys
  var picked = Set<Text>()
  for id, variable in request.variables {
    is_implied = variable.is_answer() and request.follows(Subject { id }, keys)
    is_exact = keys.has(Subject { id }) and not is_implied
    if variable.name is some(name)
        and passed.has(name)
        and not is_exact
        and request.is_unsteady(id) {
      picked.add(name)
    }
  }

  picked
}
