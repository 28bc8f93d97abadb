// Works out what a caller asked for by brute force, with no paths, no text and no carrying. It
// never forgets a variable: after a grouping, each one has the value from its group's first row.
import graph_query { Type }
import ./graphs { Cell, Graph, shown, sorted_list }

// A node, a link or a total, by the order in which they were added, or else its property x.
pub data Subject { id: Int, is_x: Bool = false }

pub type Rule =
  | below(Subject, Int)
  | same(Subject, Subject)
  | missing(Subject)
  | both(Rule, Rule)
  | either(Rule, Rule)
  | negated(Rule)

// Returns the comparisons that a rule is made of.
pub fn Rule.comparisons(self) -> List<Rule> {
  match self {
    :both(a, b) | :either(a, b) => a.comparisons() + b.comparisons()
    :negated(a) => a.comparisons()
    else => [self]
  }
}

pub fn Rule.subjects(self) -> List<Subject> {
  match self {
    :below(subject, _) | :missing(subject) => [subject]
    :same(a, b) => [a, b]
    else => @comparisons().flat_map(each => each.subjects())
  }
}

// A node, a link or a total. Only a link can lack a name.
pub data Variable { name: Text?, kind: Type, stage: Int, part: Int }

pub fn Variable.is_total(self) -> Bool { @kind is :integer | :list(_) }

pub data Link { id: Int, from: Int, kind: Text, to: Int }
pub data Part { labels: Map<Int, Text> = Map(), links: List<Link> = [], rules: List<Rule> = [] }
pub type Summary = count_rows | count | count_distinct | collect | collect_distinct
pub data Total { id: Int, summary: Summary, subject: Subject }

pub fn Total.subjects(self) -> List<Subject> {
  if @summary == :count_rows { [] } else { [@subject] }
}

// The first part is the main one. The keys and totals end the stage, unless it's the last.
pub data Stage { parts: List<Part> = [Part {}], keys: List<Subject> = [], totals: List<Total> = [] }

// The schema, and the calls that have been accepted.
pub data Request {
  labels: List<Text>,
  signatures: List<(Text, Text, Text)>,
  variables: List<Variable> = [],
  stages: List<Stage> = [Stage {}],
  columns: Map<Text, Subject> = Map(),

  // Each sort is a column, and whether it descends.
  sorts: List<(Text, Bool)> = [],
  limit: Int? = none,
}

pub fn Request.last_stage(self) -> Int { @stages.size - 1 }

pub fn Request.type_of(self, subject: Subject) -> Type {
  if subject.is_x { :integer } else { @variables[subject.id].kind }
}

pub fn Request.may_be_null(self, subject: Subject) -> Bool {
  subject.is_x or @variables[subject.id].part > 0
}

// Returns the latest part of the current stage that any of these variables comes from.
pub fn Request.home(self, ids: [Int]) -> Int {
  current = ids.map(id => @variables[id]).filter(each => each.stage == @last_stage())
  current.map(each => each.part).max() else 0
}

// A stage can read its own variables, and whatever the stage before could that its keys determine.
pub fn Request.can_read(self, stage: Int, subject: Subject) -> Bool {
  born = @variables[subject.id].stage
  if born >= stage { return born == stage }
  keys = @stages[stage - 1].keys
  not keys.is_empty() and @determines(keys, subject) and @can_read(stage - 1, subject)
}

pub fn Request.determines(self, keys: [Subject], subject: Subject) -> Bool {
  variable = @variables[subject.id]
  keys.has(subject)
    or keys.has(Subject { id: subject.id })
    or (variable.is_total() and @stages[variable.stage - 1].keys.all(key => @determines(keys, key)))
}

type Row = Map<Int, Cell>

// Returns all of the rows, in any order.
pub fn Request.answer(self, graph: Graph) -> List<List<Cell>> {
  var rows: List<Row> = [Row()]
  for at, stage in @stages {
    for number, part in stage.parts {
      rows = rows.flat_map(row => {
        var found = matches(graph, part, row)
        if found.is_empty() and number > 0 { found.push(row) }
        found
      })
    }

    if at + 1 < @stages.size { rows = grouped(graph, stage, rows) }
  }

  rows.map(row => @columns.map((_, column) => cell(graph, row, column)))
}

// Says whether these could be the result, given all of its rows. Rows that tie may come in any
// order, and the limit may keep any of them.
pub fn Request.is_sorted_and_cut(self, result: [List<Cell>], all: [List<Cell>]) -> Bool {
  wanted = all.map(row => @standing(row)).sorted().first_items(@limit else all.size).list()
  (kept, offered) = (shown(result), shown(all))
  result.map(row => @standing(row)) == wanted
    and kept.all(row => kept.count(each => each == row) <= offered.count(each => each == row))
}

fn Request.standing(self, row: [Cell]) -> List<Int> {
  cells = Map.of_pairs(List.filled_by(row.size, at => (@columns.keys()[at], row[at])))
  @sorts.map(((column, descends)) => rank(cells[column], descends))
}

// A cell with a lower rank comes first. A missing value counts as the largest.
fn rank(value: Cell, descends: Bool) -> Int {
  size = match value {
    :integer(n) | :node(n) | :relationship(n) => n
    :boolean(is_true) => if is_true { 1 } else { 0 }
    :null => Int.max_value()
    else => panic("the model doesn't sort by {value}")
  }

  if descends { -size } else { size }
}

fn cell(graph: Graph, row: Row, subject: Subject) -> Cell {
  whole = row.get(subject.id) else :null
  if subject.is_x { graph.property(whole, graph.x_name) } else { whole }
}

// Tries every node for each of the part's nodes, and then a different relationship for each link.
fn matches(graph: Graph, part: Part, start: Row) -> List<Row> {
  var rows: List<Row> = [start]
  for id, label in part.labels {
    rows = with_each(rows, id, graph.nodes.size, (_, n) => {
      if graph.nodes[n].label == label { :node(n) } else { none }
    })
  }

  for link in part.links {
    rows = with_each(rows, link.id, graph.relationships.size, (row, n) => {
      found = graph.relationships[n]
      is_free = part.links.all(other => row.get(other.id) != :relationship(n))
      joins = row.get(link.from) == :node(found.from) and row.get(link.to) == :node(found.to)
      if found.kind == link.kind and joins and is_free { :relationship(n) } else { none }
    })
  }

  rows.filter(row => part.rules.all(rule => truth(graph, row, rule) == 2))
}

fn with_each(rows: [Row], id: Int, choices: Int, choose: fn(Row, Int) -> Cell?) -> List<Row> {
  var longer = List<Row>()
  for row in rows {
    for n in 0..choices {
      chosen = choose(row, n) else continue
      var next = copy row
      next[id] = chosen
      longer.push(next)
    }
  }

  longer
}

// Returns 0 for false, 1 for unknown and 2 for true.
fn truth(graph: Graph, row: Row, rule: Rule) -> Int {
  match rule {
    :below(subject, limit) => {
      :integer(n) = cell(graph, row, subject) else return 1
      if n < limit { 2 } else { 0 }
    }
    :same(a, b) => {
      (left, right) = (cell(graph, row, a), cell(graph, row, b))
      if left == :null or right == :null { 1 } else if left == right { 2 } else { 0 }
    }
    :missing(subject) => if cell(graph, row, subject) == :null { 2 } else { 0 }
    :both(a, b) => min(truth(graph, row, a), truth(graph, row, b))
    :either(a, b) => max(truth(graph, row, a), truth(graph, row, b))
    :negated(a) => 2 - truth(graph, row, a)
  }
}

fn grouped(graph: Graph, stage: Stage, rows: [Row]) -> List<Row> {
  var groups = Map<Text, List<Row>>()
  if stage.keys.is_empty() { groups["[]"] = [] }
  for row in rows {
    groups.get_or_insert("{stage.keys.map(key => cell(graph, row, key))}", []).push(row)
  }

  groups.map((_, group) => {
    var summed = group.first() else Row()
    for total in stage.totals {
      cells = group
        .flat_map(row => total.subjects().map(subject => cell(graph, row, subject)))
        .filter(found => found != :null)
      unique = Map.of(cells, found => ("{found}", found)).values()
      summed[total.id] = match total.summary {
        :count_rows => :integer(group.size)
        :count => :integer(cells.size)
        :count_distinct => :integer(unique.size)
        :collect => sorted_list(cells)
        :collect_distinct => sorted_list(unique)
      }
    }

    summed
  })
}
