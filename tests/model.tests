// Works out what a caller asked for by brute force, with no paths, no text and no carrying. It
// never forgets a variable: after a grouping, each one has the value from its group's first row.
import graph_query { Type }
import ./graphs { Cell, Graph, shown }

// A variable, by the order in which they were added, or else its property x.
pub data Subject { id: Int, is_x: Bool = false }

pub type Rule =
  | below(Subject, Int)
  | same(Subject, Subject)
  | missing(Subject)
  | equals(Subject, Bool)
  | both(Rule, Rule)
  | either(Rule, Rule)
  | negated(Rule)

// Returns the comparisons that a rule is made of.
pub fn Rule.comparisons(self) -> List<Rule> {
  match self {
    :both(a, b) | :either(a, b) => a.comparisons() + b.comparisons()
    :negated(a) => a.comparisons()
    else => [self]
  }
}

pub fn Rule.subjects(self) -> List<Subject> {
  match self {
    :below(subject, _) | :missing(subject) | :equals(subject, _) => [subject]
    :same(a, b) => [a, b]
    else => @comparisons().flat_map(each => each.subjects())
  }
}

// A node, a link or a total, which is an answer if it isn't in the main part. Only a link can lack
// a name.
pub data Variable { name: Text?, kind: Type, stage: Int, part: Int, summary: Summary? }

pub fn Variable.is_total(self) -> Bool { @summary is not none }
pub fn Variable.is_answer(self) -> Bool { @is_total() and @part > 0 }
pub fn Variable.may_be_missing(self) -> Bool { @summary is some(:average | :least | :greatest) }

// Says whether it's a side part's answer that depends on the order in which it adds things up.
fn Variable.is_rounded(self) -> Bool {
  @is_answer() and (@summary == :average or (@summary == :sum and @kind == :float))
}

pub data Link { id: Int, from: Int, kind: Text, to: Int }

pub data Part {
  labels: Map<Int, Text> = Map(),
  links: List<Link> = [],
  rules: List<Rule> = [],
  is_side: Bool = false,
  sorts: List<(Subject, Bool)> = [],
  cut: Int? = none,
  answers: List<Total> = [],
}

pub fn Part.subjects(self) -> List<Subject> {
  @links.flat_map(link => [Subject { id: link.from }, Subject { id: link.to }].list())
    + @rules.flat_map(rule => rule.subjects())
    + @sorts.map(sort => sort.0)
    + @answers.flat_map(answer => answer.subjects())
}

pub type Summary =
  | count_rows
  | count
  | count_distinct
  | collect
  | collect_distinct
  | sum
  | average
  | least
  | greatest
  | has_match

pub data Total { id: Int, summary: Summary, subject: Subject, of_floats: Bool }

pub fn Total.subjects(self) -> List<Subject> {
  if @summary is :count_rows | :has_match { [] } else { [@subject] }
}

// The first part is the main one. The keys and totals end the stage, unless it's the last.
pub data Stage { parts: List<Part> = [Part {}], keys: List<Subject> = [], totals: List<Total> = [] }

// The schema, and the calls that have been accepted.
pub data Request {
  labels: List<Text>,
  signatures: List<(Text, Text, Text)>,
  variables: List<Variable> = [],
  stages: List<Stage> = [Stage {}],
  columns: Map<Text, Subject> = Map(),

  // Each sort is a column, and whether it descends.
  sorts: List<(Text, Bool)> = [],
  limit: Int? = none,
}

pub fn Request.last_stage(self) -> Int { @stages.size - 1 }

pub fn Request.type_of(self, subject: Subject) -> Type {
  if subject.is_x { :integer } else { @variables[subject.id].kind }
}

pub fn Request.may_be_null(self, subject: Subject) -> Bool {
  variable = @variables[subject.id]
  subject.is_x or variable.may_be_missing() or (variable.part > 0 and not variable.is_answer())
}

pub fn Request.part_of(self, id: Int) -> Part {
  @stages[@variables[id].stage].parts[@variables[id].part]
}

// Says whether it's one of a side part's own nodes or links.
pub fn Request.is_private(self, id: Int) -> Bool {
  @part_of(id).is_side and not @variables[id].is_total()
}

// Returns what a side part uses from outside.
pub fn Request.used_by(self, part: Part) -> List<Subject> {
  part.subjects().filter(subject => not @is_private(subject.id))
}

pub fn Request.is_optional(self, id: Int) -> Bool {
  if @variables[id].is_answer() {
    return @used_by(@part_of(id)).any(used => @is_optional(used.id))
  }

  @variables[id].part > 0 and not @is_private(id)
}

// Returns the latest part of the current stage that any of these nodes and links comes from.
pub fn Request.home(self, ids: [Int]) -> Int {
  current = ids.map(id => @variables[id]).filter(each => each.stage == @last_stage())
  current.filter(each => not each.is_total()).map(each => each.part).max() else 0
}

// A stage can read its own variables, and whatever the stage before could that its keys determine.
pub fn Request.can_read(self, stage: Int, subject: Subject) -> Bool {
  born = @variables[subject.id].stage
  if born >= stage { return born == stage }
  keys = @stages[stage - 1].keys
  not keys.is_empty() and @determines(keys, subject) and @can_read(stage - 1, subject)
}

// Unless it's asked for exactly, this disregards rounding.
pub fn Request.determines(self, keys: [Subject], subject: Subject, exactly: Bool = false) -> Bool {
  variable = @variables[subject.id]
  if keys.has(subject) or keys.has(Subject { id: subject.id }) { return true }
  if not variable.is_answer() {
    return variable.is_total()
      and @stages[variable.stage - 1].keys.all(key => @determines(keys, key, exactly))
  }

  part = @part_of(subject.id)
  variable.kind is not :list(_)
    and not (exactly and variable.is_rounded())
    and part.cut is none
    and @used_by(part).all(used => @determines(keys, used, exactly))
}

// Returns what a total was grouped by, or what an answer's side part uses from outside.
fn Request.inputs_of(self, id: Int) -> List<Subject> {
  variable = @variables[id]
  if variable.is_answer() { @used_by(@part_of(id)) } else { @stages[variable.stage - 1].keys }
}

// Says whether it's a total or an answer whose inputs the keys determine, be it a list or cut.
pub fn Request.follows(self, subject: Subject, keys: [Subject]) -> Bool {
  @variables[subject.id].is_total() and @inputs_of(subject.id).all(input => {
    keys.has(input) or keys.has(Subject { id: input.id }) or @follows(input, keys)
  })
}

// Says whether it depends on how a side part's floats are added, or on the ties at a cut.
pub fn Request.is_unsteady(self, id: Int) -> Bool {
  variable = @variables[id]
  variable.is_total()
    and (variable.is_rounded()
      or @part_of(id).cut is not none
      or @inputs_of(id).any(input => @is_unsteady(input.id)))
}

type Row = Map<Int, Cell>

// Ties in a side part may fall in any order. These say whether that could change a list's order,
// and whether it could change what a cut keeps.
pub data Ties { reorder: Bool = false, change_cut: Bool = false }

// Returns all of the rows, in any order.
pub fn Request.answer(self, graph: Graph, edit ties: Ties) -> List<List<Cell>> {
  var rows: List<Row> = [Row()]
  for at, stage in @stages {
    main = stage.parts[0]
    on_answers =
      main.rules.filter(rule => rule.subjects().any(each => @variables[each.id].is_answer()))
    others = main.rules.filter(rule => not on_answers.has(rule))
    rows = rows.flat_map(row => matches(graph, Part { ..main, rules: others }, row))
    for part in stage.parts[1..] {
      if part.is_side {
        rows = rows.map(row => with_answers(graph, part, row, edit ties))
      } else {
        rows = rows.flat_map(row => {
          var found = matches(graph, part, row)
          if found.is_empty() { found.push(row) }
          found
        })
      }
    }

    rows.retain(row => on_answers.all(rule => truth(graph, row, rule) == 2))
    if at + 1 < @stages.size { rows = grouped(graph, stage, rows) }
  }

  rows.map(row => @columns.map((_, column) => cell(graph, row, column)))
}

fn with_answers(graph: Graph, part: Part, row: Row, edit ties: Ties) -> Row {
  sources = part.answers.flat_map(answer => answer.subjects())
  found = matches(graph, part, row).sorted_by(each => ranks(graph, part, each))
  kept = found.first_items(part.cut else found.size)
  for at, first in kept {
    for later in at + 1..found.size {
      second = found[later]
      if part.sorts.is_empty() or ranks(graph, part, first) != ranks(graph, part, second) { break }
      if sources.all(source => cell(graph, first, source) == cell(graph, second, source)) {
        continue
      }

      if later < kept.size { ties.reorder = true } else { ties.change_cut = true }
    }
  }

  var answered = copy row
  for answer in part.answers { answered[answer.id] = summed(graph, answer, kept) }
  answered
}

fn ranks(graph: Graph, part: Part, row: Row) -> List<Int> {
  part.sorts.map(((subject, descends)) => rank(cell(graph, row, subject), descends))
}

// Returns the rows of just the columns that a side part has sorted, with their lists as they are.
pub fn Request.sorted_lists(self, rows: [List<Cell>]) -> List<Text> {
  subjects = @columns.values()
  positions = List.filled_by(subjects.size, at => at).filter(at => {
    id = subjects[at].id
    @variables[id].kind is :list(item)
      and item is not :list(_)
      and not @part_of(id).sorts.is_empty()
  })

  rows.map(row => "{positions.map(at => row[at])}").sorted()
}

// Says whether these could be the result, given all of its rows. Rows that tie may come in any
// order, and the limit may keep any of them.
pub fn Request.is_sorted_and_cut(self, result: [List<Cell>], all: [List<Cell>]) -> Bool {
  wanted = all.map(row => @standing(row)).sorted().first_items(@limit else all.size).list()
  (kept, offered) = (shown(result), shown(all))
  result.map(row => @standing(row)) == wanted
    and kept.all(row => kept.count(each => each == row) <= offered.count(each => each == row))
}

fn Request.standing(self, row: [Cell]) -> List<Int> {
  cells = Map.of_pairs(List.filled_by(row.size, at => (@columns.keys()[at], row[at])))
  @sorts.map(((column, descends)) => rank(cells[column], descends))
}

// A cell with a lower rank comes first. A missing value counts as the largest.
fn rank(value: Cell, descends: Bool) -> Int {
  size = match value {
    :integer(n) | :node(n) | :relationship(n) => n
    :float(number) => Int(number.bits())  // None is negative, so they sort as their bits do.
    :boolean(is_true) => if is_true { 1 } else { 0 }
    :null => Int.max_value()
    else => panic("the model doesn't sort by {value}")
  }

  if descends { -size } else { size }
}

fn cell(graph: Graph, row: Row, subject: Subject) -> Cell {
  whole = row.get(subject.id) else :null
  if subject.is_x { graph.property(whole, graph.x_name) } else { whole }
}

// Tries every node for each of the part's nodes, and then a different relationship for each link.
fn matches(graph: Graph, part: Part, start: Row) -> List<Row> {
  var rows: List<Row> = [start]
  for id, label in part.labels {
    rows = with_each(rows, id, graph.nodes.size, (_, n) => {
      if graph.nodes[n].label == label { :node(n) } else { none }
    })
  }

  for link in part.links {
    rows = with_each(rows, link.id, graph.relationships.size, (row, n) => {
      found = graph.relationships[n]
      is_free = part.links.all(other => row.get(other.id) != :relationship(n))
      joins = row.get(link.from) == :node(found.from) and row.get(link.to) == :node(found.to)
      if found.kind == link.kind and joins and is_free { :relationship(n) } else { none }
    })
  }

  rows.filter(row => part.rules.all(rule => truth(graph, row, rule) == 2))
}

fn with_each(rows: [Row], id: Int, choices: Int, choose: fn(Row, Int) -> Cell?) -> List<Row> {
  var longer = List<Row>()
  for row in rows {
    for n in 0..choices {
      chosen = choose(row, n) else continue
      var next = copy row
      next[id] = chosen
      longer.push(next)
    }
  }

  longer
}

fn number_in(value: Cell) -> F64? {
  match value {
    :integer(n) => F64(n)
    :float(n) => n
    else => none
  }
}

// Returns 0 for false, 1 for unknown and 2 for true.
fn truth(graph: Graph, row: Row, rule: Rule) -> Int {
  match rule {
    :below(subject, limit) => {
      n = number_in(cell(graph, row, subject)) else return 1
      if n < F64(limit) { 2 } else { 0 }
    }
    :same(a, b) => {
      (left, right) = (cell(graph, row, a), cell(graph, row, b))
      is_same = left == right or (number_in(left) is some(n) and number_in(right) == n)
      if left == :null or right == :null { 1 } else if is_same { 2 } else { 0 }
    }
    :missing(subject) => if cell(graph, row, subject) == :null { 2 } else { 0 }
    :equals(subject, value) => if cell(graph, row, subject) == :boolean(value) { 2 } else { 0 }
    :both(a, b) => min(truth(graph, row, a), truth(graph, row, b))
    :either(a, b) => max(truth(graph, row, a), truth(graph, row, b))
    :negated(a) => 2 - truth(graph, row, a)
  }
}

fn grouped(graph: Graph, stage: Stage, rows: [Row]) -> List<Row> {
  var groups = Map<Text, List<Row>>()
  if stage.keys.is_empty() { groups["[]"] = [] }
  for row in rows {
    groups.get_or_insert("{stage.keys.map(key => cell(graph, row, key))}", []).push(row)
  }

  groups.map((_, group) => {
    var first = group.first() else Row()
    for total in stage.totals { first[total.id] = summed(graph, total, group) }
    first
  })
}

fn summed(graph: Graph, total: Total, rows: [Row]) -> Cell {
  cells = rows
    .flat_map(row => total.subjects().map(subject => cell(graph, row, subject)))
    .filter(found => found != :null)
  unique = Map.of(cells, found => ("{found}", found)).values()
  match total.summary {
    :has_match => :boolean(not rows.is_empty())
    :count_rows => :integer(rows.size)
    :count => :integer(cells.size)
    :count_distinct => :integer(unique.size)
    :collect => :list(cells)
    :collect_distinct => :list(unique)
    :sum if total.of_floats => :float(float_sum(cells))
    :sum =>
      :integer(cells.sum(found => if found is :integer(n) { n } else { panic("it's no integer") }))
    :average => if cells.is_empty() { :null } else { :float(float_sum(cells) / F64(cells.size)) }
    :least => cells.min_by(found => rank(found, descends: false)) else :null
    :greatest => cells.max_by(found => rank(found, descends: false)) else :null
  }
}

// Adds the smallest first, so that the rounding doesn't depend on the order of the rows.
fn float_sum(cells: [Cell]) -> F64 {
  var sum = 0.0
  for number in cells.filter_map(number_in).sorted_by(number => number) { sum += number }
  sum
}
