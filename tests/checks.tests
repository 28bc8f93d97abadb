// Runs random queries on random graphs, and compares what they give with what was asked for.
import graph_query { Column, Term, Type }
import ./caller { Caller }
import ./database { run }
import ./generators { Generator, add_unsteady_stages, any_statement }
import ./graphs { Cell, Graph, shown }
import ./groups { Group, Groups }
import ./model { Subject, Ties }
import ./outlines
import ./random_graphs { any_graph }
import ./refusals

fn has_type(graph: Graph, cell: Cell, kind: Type) -> Bool {
  match (cell, kind) {
    (:integer(_), :integer) | (:float(_), :float) | (:boolean(_), :boolean) => true
    (:node(id), :node(label)) => graph.nodes[id].label == label
    (:relationship(id), :relationship(name)) => graph.relationships[id].kind == name
    (:list(items), :list(item)) => items.all(each => has_type(graph, each, item))
    else => false
  }
}

fn fits(graph: Graph, cell: Cell, column: Column) -> Bool {
  if cell == :null { column.may_be_null } else { has_type(graph, cell, column.kind) }
}

// Returns the text that was checked, if it gave any rows.
pub fn check_query(seed: u64, generator: Generator) -> Text? {
  var caller = Caller.new(seed), has_rows = false
  statement = try any_statement(edit caller, generator)
  request = caller.request
  if outlines.of_text(statement) != outlines.of_request(request) {
    panic("seed {seed} has the wrong outline")
  }

  columns = request.columns.map((name, subject) => {
    Column { name, kind: request.type_of(subject), may_be_null: request.may_be_null(subject) }
  })

  if statement.columns != columns { panic("seed {seed} has the wrong columns") }
  for _ in 0..3 {
    graph = any_graph(edit caller)
    rows = run(statement, graph, ignores_limit: true, sums: :steady)
    for row in rows {
      for at, column in statement.columns {
        if not fits(graph, row[at], column) { panic("seed {seed} misdescribes {column.name}") }
      }
    }

    // If a cut falls among matches that tie and differ, there are several right results.
    var ties = Ties {}
    expected = request.answer(graph, edit ties)
    if ties.change_cut { continue }
    if shown(rows) != shown(expected) { panic("seed {seed} gives the wrong rows") }
    if not ties.reorder and request.sorted_lists(rows) != request.sorted_lists(expected) {
      panic("seed {seed} has a list in the wrong order")
    }

    result = if request.limit is none { rows } else { run(statement, graph, sums: :steady) }
    if not request.is_sorted_and_cut(result, expected) { panic("seed {seed} is wrongly sorted") }
    has_rows = has_rows or not rows.is_empty()
  }

  if has_rows { statement.text } else { none }
}

// Checks the queries of this many seeds, and returns the texts of those that gave any rows.
pub fn check_queries(seeds: Int, generator: Generator) -> List<Text> {
  List.filled_by(seeds, seed => u64(seed)).filter_map(seed => check_query(seed, generator))
}

// Returns the rows of the query so far, with a column for each term.
fn Caller.rows(self, terms: [Term], graph: Graph, luck: u64) -> List<List<Cell>> {
  var query = copy @query
  for at, term in terms { query.output("c{at}", term) }
  run(query.build(), graph, sums: :blurred, luck: luck)
}

fn labeled(subjects: [Subject], cells: [Cell]) -> groups.Row {
  Map.of_pairs(List.filled_by(subjects.size, at => (subjects[at], cells[at])))
}

// Runs a random query just before and just after its last grouping, with the same luck.
pub fn any_groups(seed: u64) -> Groups? {
  var caller = Caller.new(seed)
  add_unsteady_stages(edit caller)
  (graph, luck) = (any_graph(edit caller), u64(caller.rng.below(Int.max_value())))
  (subjects, keys) = (caller.readable(), caller.any_keys())
  if keys.is_empty() or not refusals.of_grouping(caller.request, keys).is_empty() { return none }
  before = caller.rows(caller.terms_of(subjects), graph, luck).map(row => labeled(subjects, row))
  _ = caller.group_by(keys)

  // These read all that the first run did, so that the text is the same up to the grouping.
  for at, subject in subjects { _ = caller.query.count("seen{at}", caller.term(subject)) }
  (kept, size) = (caller.readable(), caller.query.count_rows("size"))
  after = caller.rows(caller.terms_of(kept) + [size], graph, luck)
    .map(row => Group { kept: labeled(kept, row), size: row[kept.size] })
  Groups { before, after, deciding_keys: keys.filter(key => not caller.request.follows(key, keys)) }
}
