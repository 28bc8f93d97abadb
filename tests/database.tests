// Runs a statement's text on a graph, by Cypher's rules. It knows nothing of how the text was made.
import graph_query { Column, Statement, Value }
import ./graphs { Cell, Graph, Node, Relationship, with_number }
import ./parser { Clause, Expression, Item, NodePattern, Ordering, Pattern, Subquery, parse }

type Row = Map<Text, Cell>

// How floats are added: smallest first, and so always with the same rounding, or else in the order
// that they're seen. Small whole numbers come out the same in any order, so `blurred` also changes
// the last digit of a subquery's sum or average on its odd turns.
pub type Sums = steady | as_seen | blurred

type Database {
  graph: read Graph,
  parameters: read Map<Text, Value>,
  sums: Sums,

  // Each row that a subquery is run for takes the next bit of this as its turn, which decides the
  // order in which it sees its matches.
  luck: u64,
  turn: Int = 0,
}

const every_other_row: u64 = 0xAAAA_AAAA_AAAA_AAAA

// Returns the rows. It panics unless the statement's parameters and columns are those of its text.
pub fn run(
  statement: Statement,
  graph: Graph,
  ignores_limit: Bool = false,
  sums: Sums = :as_seen,
  luck: u64 = every_other_row,
) -> List<List<Cell>> {
  parsed = parse(statement.text)
  database = Database { graph, parameters: statement.parameters, sums, luck }
  rows = database.run_clauses(parsed.clauses, Row())
  columns = parsed.clauses[parsed.clauses.size - 1].scope
  if columns != statement.columns.map(column => column.name) { panic("the columns are wrong") }
  if parsed.parameters != statement.parameters.keys() { panic("the parameters are wrong") }
  ordering = if ignores_limit {
    Ordering { ..parsed.ordering, limit: none }
  } else {
    parsed.ordering
  }

  database.arrange(rows, ordering).map(row => columns.map(name => row[name]))
}

fn Database.run_clauses(self, clauses: [Clause], start: Row) -> List<Row> {
  var rows: List<Row> = [start], is_sorted = false
  for clause in clauses {
    condition = clause.condition
    rows = match clause.action {
      :find(patterns) => @passing(rows.flat_map(row => @find(row, patterns)), condition)
      :find_optional(patterns) => rows.flat_map(row => {
        var found = @passing(@find(row, patterns), condition)
        if found.is_empty() {
          found.push(Map.of(clause.scope, name => (name, row.get(name) else :null)))
        }

        found
      })
      :project(items) => @passing(@project(rows, items, false, is_sorted), condition)
      :project_distinct(items) => @passing(@project(rows, items, true, is_sorted), condition)
      :pass_all(ordering) => @passing(@arrange(rows, ordering), condition)
      :call(subquery) => List.filled_by(rows.size, at => at).flat_map(at => {
        Database { ..self, turn: Int((@luck >> (at % 64)) & 1) }.call(rows[at], subquery)
      })
    }

    // An order only lasts until the next clause.
    is_sorted = clause.action is :pass_all(ordering) and not ordering.sorts.is_empty()
  }

  rows
}

// A row is repeated for each row that the subquery gives, and so is lost if it gives none.
fn Database.call(self, row: Row, subquery: Subquery) -> List<Row> {
  @run_clauses(subquery.clauses, Map.of(subquery.imports, name => (name, row[name]))).map(found => {
    var joined = copy row
    for name, cell in found { joined[name] = cell }
    joined
  })
}

// A database may leave ties in any order, and a subquery's may fall another way for each row.
fn Database.arrange(self, rows: [Row], ordering: Ordering) -> List<Row> {
  var sorted = if @turn == 1 { rows.list() } else { rows.reversed() }
  for (expression, descends) in ordering.sorts.reversed() {
    sorted.sort_with((a, b) => {
      (left, right) = (@evaluate(expression, a), @evaluate(expression, b))
      if descends { precedes(right, left) } else { precedes(left, right) }
    })
  }

  if ordering.limit is some(name) {
    :integer(count) = @parameters[name] else panic("a limit has to be an integer")
    sorted.truncate(count)
  }

  sorted
}

// Cypher sorts null after everything else.
fn precedes(left: Cell, right: Cell) -> Bool {
  match (left, right) {
    (:null, _) => false
    (_, :null) => true
    (:boolean(a), :boolean(b)) => b and not a
    (:text(a), :text(b)) => a < b
    (:integer(a), :integer(b)) | (:node(a), :node(b)) | (:relationship(a), :relationship(b)) =>
      a < b
    (:float(a), :float(b)) => a < b
    else => panic("the tests don't sort {left} and {right}")
  }
}

fn Database.passing(self, rows: [Row], condition: Expression?) -> List<Row> {
  rows.filter(
    row => condition.map(expression => @evaluate(expression, row) == :boolean(true)) else true
  )
}

// One clause never matches a relationship twice.
fn Database.find(self, row: Row, patterns: [Pattern]) -> List<Row> {
  var rows: List<Row> = [row], used = List<Text>()
  for pattern in patterns {
    rows = rows.flat_map(
      partial => List
        .filled_by(@graph.nodes.size, id => id)
        .filter_map(id => @bind(partial, pattern.start, id))
    )
    var at = pattern.start.name
    for arrow in pattern.arrows {
      var longer = List<Row>()
      for partial in rows {
        for id, link in @graph.relationships {
          (near, far) = if arrow.points_right { (link.from, link.to) } else { (link.to, link.from) }
          if link.kind != arrow.kind or partial[at] != :node(near) { continue }
          if used.any(name => partial[name] == :relationship(id)) { continue }
          var next = @bind(partial, arrow.node, far) else continue
          next[arrow.name] = :relationship(id)
          longer.push(next)
        }
      }

      rows = longer
      used.push(arrow.name)
      at = arrow.node.name
    }
  }

  rows
}

fn Database.bind(self, row: Row, node: NodePattern, id: Int) -> Row? {
  if node.label is some(label) and label != @graph.nodes[id].label { return none }
  if row.get(node.name) is some(cell) and cell != :node(id) { return none }
  var bound = copy row
  bound[node.name] = :node(id)
  bound
}

// If there's an aggregate, every other item is a key.
fn Database.project(
  self,
  rows: [Row],
  items: [Item],
  is_distinct: Bool,
  is_sorted: Bool,
) -> List<Row> {
  keys = items.filter(item => item.function is none)
  var groups = Map<Text, List<Row>>()
  if keys.is_empty() { groups["[]"] = [] }
  for at, row in rows {
    values = keys.map(key => @item(key, [row]))
    groups.get_or_insert(
      if is_distinct or keys.size < items.size { "{values}" } else { "{at}" },
      [],
    ).push(row)
  }

  // A database may see unsorted rows in any order, so neighboring totals get opposite ones.
  var projected = List<Row>()
  for _, group in groups {
    var row = Row()
    for at, item in items {
      is_reversed = not is_sorted and (@turn + projected.size + at) % 2 == 1
      cell = @item(item, if is_reversed { group.reversed() } else { group })
      row[item.name] = match (item.outer_function, cell) {
        (some("toFloat"), _) => :float(as_float(cell))
        (some("head"), :list(cells)) => cells.first() else :null
        else => if item.tests_count { :boolean(cell != :integer(0)) } else { cell }
      }
    }

    projected.push(row)
  }

  projected
}

// A list is collected in the order of the rows, and lists are only equal in the same order.
fn Database.item(self, item: Item, group: [Row]) -> Cell {
  expression = item.expression else return :integer(group.size)
  function = item.function else return @evaluate(expression, group[0])
  var cells = List<Cell>()
  for row in group {
    cell = @evaluate(expression, row)
    if cell != :null and not (item.is_distinct and cells.has(cell)) { cells.push(cell) }
  }

  if @sums == :steady and function is "sum" | "avg" { cells.sort_with(precedes) }
  match function {
    "count" => :integer(cells.size)
    "collect" => :list(cells)
    "sum" => @rounded(added(cells))
    _ if cells.is_empty() => :null
    "avg" => @rounded(:float(as_float(added(cells)) / F64(cells.size)))
    else => {
      cells.sort_with(precedes)
      if function == "min" { cells[0] } else { cells[cells.size - 1] }
    }
  }
}

fn Database.rounded(self, cell: Cell) -> Cell {
  (:blurred, 1, :float(number)) = (@sums, @turn, cell) else return cell
  :float(number * (1.0 - F64.epsilon()))
}

// Cypher starts from the integer 0, so that's the sum of no floats too.
fn added(cells: [Cell]) -> Cell {
  var sum = Cell.integer(0)
  for cell in cells {
    sum = match (sum, cell) {
      (:integer(a), :integer(b)) => :integer(a + b)
      else => :float(as_float(sum) + as_float(cell))
    }
  }

  sum
}

fn as_float(cell: Cell) -> F64 {
  match cell {
    :integer(number) => F64(number)
    :float(number) => number
    else => panic("{cell} isn't a number")
  }
}

fn Database.evaluate(self, expression: Expression, row: Row) -> Cell {
  match expression {
    :variable(name) => row[name]
    :property(name, property) => @graph.property(row[name], property)
    :parameter(name) => match @parameters[name] {
      :boolean(truth) => :boolean(truth)
      :integer(n) => :integer(n)
      :text(text) => :text(text)
      else => panic("the tests don't send {@parameters[name]}")
    }
    :list(items) => :list(items.map(item => @evaluate(item, row)))
    :item_of(name, position) => if row[name] is :list(cells) { cells[position] } else { :null }
    :is_null(inner) => :boolean(@evaluate(inner, row) == :null)
    :negation(inner) => if @evaluate(inner, row) is :boolean(truth) {
      :boolean(not truth)
    } else {
      :null
    }
    :binary(left, operator, right) => apply(@evaluate(left, row), operator, @evaluate(right, row))
  }
}

fn apply(left: Cell, operator: Str, right: Cell) -> Cell {
  match (operator, left, right) {
    ("AND", :boolean(false), _) | ("AND", _, :boolean(false)) => :boolean(false)
    ("OR", :boolean(true), _) | ("OR", _, :boolean(true)) => :boolean(true)
    ("IN", _, :list(items)) if items.is_empty() => :boolean(false)
    (_, :null, _) | (_, _, :null) => :null
    ("AND", _, _) => :boolean(true)
    ("OR", _, _) => :boolean(false)
    (_, :integer(a), :float(_)) => apply(:float(F64(a)), operator, right)
    (_, :float(_), :integer(b)) => apply(left, operator, :float(F64(b)))
    ("=", _, _) => :boolean(left == right)
    ("<>", _, _) => :boolean(left != right)
    ("IN", _, :list(items)) => :boolean(items.has(left))
    ("<", _, _) => :boolean(precedes(left, right))
    (">", _, _) => :boolean(precedes(right, left))
    (">=", _, _) => :boolean(not precedes(left, right))
    else => panic("the tests don't use {left} {operator} {right}")
  }
}

// The rest of this file checks that the database shows the mistakes that the package has to avoid.
fn answer(text: Str) -> List<Int> {
  graph = Graph {
    nodes: [
      Node { label: "A", properties: with_number("x", 1) },
      Node { label: "A" },
      Node { label: "B", properties: with_number("x", 1) },
      Node { label: "B", properties: with_number("x", 2) },
    ],
    relationships: [
      Relationship { from: 0, kind: "R", to: 2 },
      Relationship { from: 0, kind: "R", to: 3 },
    ],
  }

  columns = [Column { name: "n", kind: :integer, may_be_null: false }].list()
  rows = run(Statement { text: "{text} RETURN n", parameters: Map(), columns }, graph)
  rows.filter_map(row => if row[0] is :integer(n) { n } else { none }).sorted()
}

test answer {
  "MATCH (a:A)-[:R]->(b:B) WITH count(*) AS n"                                        => [2]
  "MATCH (a:A)<-[:R]-(b:B) WITH count(*) AS n"                                        => [0]
  "MATCH (a:A)-[:R]->(b:B), (a)-[:R]->(b) WITH count(*) AS n"                         => [0]
  "MATCH (a:A)-[:R]->(b:B) WITH a, count(b) AS n"                                     => [2]
  "MATCH (a:A)-[:R]->(b:B) WITH a, b, count(b) AS n"                                  => [1, 1]
  "MATCH (a:A)<-[:R]-(b:B) WITH a, count(b) AS n"                                     => []
  "MATCH (a:A) OPTIONAL MATCH (a)-[:R]->(b:B) WHERE a.x < b.x WITH a, count(b) AS n"  => [0, 1]
  "MATCH (a:A) OPTIONAL MATCH (a)-[:R]->(b:B) WITH a, b WHERE a.x < b.x WITH a, count(b) AS n" => [1]
  "MATCH (a:A) CALL \{ WITH a MATCH (a)-[:R]->(b:B) RETURN count(*) AS n }"           => [0, 2]
  "MATCH (a:A) CALL \{ WITH a MATCH (a)-[:R]->(b:B) RETURN b.x AS y, count(*) AS n }" => [1, 1]
  "MATCH (a:A)<-[:R]-(b:B) WITH sum(b.x) AS n"                                        => [0]
  "MATCH (a:A)<-[:R]-(b:B) WITH toFloat(sum(b.x)) AS n"                               => []
}
