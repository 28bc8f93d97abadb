// Makes random calls, and notes the ones that are accepted in a model's request. Running the text
// on a random graph then has to give the model's answer.
import graph_query {
  Column, Condition, OptionalPart, Problem, Query, Schema, Statement, Term, Type,
}
import random { Rng }
import ./database { run }
import ./graphs { Cell, Graph, Node, Relationship, shown }
import ./model { Link, Part, Request, Rule, Stage, Subject, Summary, Total }

const signatures = [
  ("A", "R", "A"),
  ("A", "R", "B"),
  ("B", "R", "A"),
  ("A", "S", "B"),
  ("B", "S", "B"),
]

// A node, a link or a total that has been added. Only a node has a label.
type Added { term: Term, label: Text?, has_x: Bool, stage: Int, part: Int }

type Caller {
  rng: Rng,
  query: Query,
  request: Request = Request {},
  added: List<Added> = [],
  optional_parts: List<OptionalPart> = [],
}

fn Caller.new(seed: u64) -> Caller {
  var schema = Schema.new()
  for label in ["A", "B"] { schema.add_label(label, [("x", :integer)]) }
  for (from, kind, to) in signatures { schema.add_relationship(from, kind, to, [("x", :integer)]) }
  Caller { rng: random.new(seed), query: Query.new(schema) }
}

fn Caller.one_in(edit self, n: Int) -> Bool { @rng.below(n) == 0 }
fn Caller.stage(self) -> Int { @request.stages.size - 1 }
fn Caller.part(self, number: Int) -> edit Part { @request.stages[@stage()].parts[number] }

fn Caller.any_subject(edit self) -> Subject {
  id = @rng.below(@added.size)
  Subject { id, is_x: @added[id].has_x and @one_in(2) }
}

fn Caller.term(self, subject: Subject) -> Term {
  term = @added[subject.id].term
  if subject.is_x { term.property("x") } else { term }
}

// Returns an optional part's number, or 0 to name no part.
fn Caller.any_part(edit self) -> Int { @rng.below(@optional_parts.size + 1) }
fn Caller.handle(self, number: Int) -> OptionalPart? { @optional_parts.get(number - 1) }

// Returns the part that an accepted call belongs in, as README.md describes it.
fn Caller.owner(self, ids: [Int], named: Int) -> Int {
  used = ids.map(id => @added[id])
  latest = used.filter(each => each.stage == @stage()).map(each => each.part).max() else 0
  owner = if named > 0 { named } else { latest }
  if owner == 0 and used.any(each => each.part > 0) { panic("a main part uses an optional one") }
  owner
}

fn Caller.add_node(edit self, part: Int) {
  (id, label) = (@added.size, if @one_in(2) { "A" } else { "B" })
  term = @query.node("n{id}", label, @handle(part))
  @added.push(Added { term, label, has_x: true, stage: @stage(), part })
  @part(part).labels[id] = label
}

fn Caller.add_link(edit self, from: Int, to: Int) {
  (id, kind) = (@added.size, if @one_in(3) { "S" } else { "R" })
  named = if @one_in(3) { @any_part() } else { 0 }
  name = if @one_in(6) { "e{id}" } else { none }
  term = @query.link(@added[from].term, kind, @added[to].term, @handle(named), name)
  if @added.any(each => each.term == term) { return }
  part = @owner([from, to], named)
  @added.push(Added { term, label: none, has_x: true, stage: @stage(), part })
  @part(part).links.push(Link { id, from, kind, to })
}

// Returns a rule and the same as a condition, and adds what they read to `ids`.
fn Caller.any_rule(edit self, edit ids: List<Int>, depth: Int) -> (Rule, Condition) {
  if depth > 0 and @one_in(2) {
    (a, first) = @any_rule(edit ids, depth - 1)
    if @one_in(3) { return (:negated(a), first.negated()) }
    (b, second) = @any_rule(edit ids, depth - 1)
    return if @one_in(2) {
      (:both(a, b), first.and_also(second))
    } else {
      (:either(a, b), first.or_else(second))
    }
  }

  (subject, other, limit) = (@any_subject(), @any_subject(), 1 + @rng.below(2))
  ids.push(subject.id)
  if @one_in(6) { return (:missing(subject), @term(subject).is_missing()) }
  if not @one_in(4) {
    return (:below(subject, limit), @term(subject).less_than(limit))
  }

  ids.push(other.id)
  (:same(subject, other), @term(subject).equals(@term(other)))
}

fn Caller.add_filter(edit self) {
  var ids = List<Int>()
  (rule, condition) = @any_rule(edit ids, 2)
  named = if @one_in(3) { @any_part() } else { 0 }
  @query.filter(condition, @handle(named))
  @part(@owner(ids, named)).rules.push(rule)
}

fn Caller.add_total(edit self) {
  (id, subject, summary) = (@added.size, @any_subject(), Summary.all[@rng.below(5)])
  (name, source) = ("t{id}", @term(subject))
  term = match summary {
    :count_rows => @query.count_rows(name)
    :count => @query.count(name, source)
    :count_distinct => @query.count_distinct(name, source)
    :collect => @query.collect(name, source)
    :collect_distinct => @query.collect_distinct(name, source)
  }

  @added.push(Added { term, label: none, has_x: false, stage: @stage(), part: 0 })
  @request.stages[@stage() - 1].totals.push(Total { id, summary, subject })
}

// Often keeps the last keys, since that's when totals are carried.
fn Caller.add_grouping(edit self) {
  var keys = List.filled_by(@rng.below(3), _ => @any_subject())
  if @stage() > 0 and @one_in(2) { keys.extend(@request.stages[@stage() - 1].keys) }
  @query.group_by(keys.map(key => @term(key)))
  @request.stages[@stage()].keys = keys
  @request.stages.push(Stage {})
  @optional_parts.clear()
}

fn Caller.any_node(edit self) -> Int {
  nodes = List.filled_by(@added.size, id => id).filter(id => @added[id].label is not none)
  nodes[@rng.below(nodes.size)]
}

// Makes a call that the query may rightly refuse, and returns whether it was accepted.
fn Caller.attempt(edit self, call: fn(edit Caller) fails Problem) -> Bool {
  before = @query
  call(edit self) catch _ {
    if @query != before { panic("a refused call changed the query") }
    return false
  }

  true
}

fn Caller.fill_stage(edit self) {
  for _ in 0..@rng.below(3) {
    @optional_parts.push(@query.optional_part())
    @request.stages[@stage()].parts.push(Part {})
  }

  for _ in 0..@rng.below(if @stage() == 0 { 4 } else { 2 }) { @add_node(@any_part()) }

  // Most pairs of nodes can't be linked, so links get more tries than filters.
  for _ in 0..@rng.below(14) {
    if @one_in(4) {
      _ = @attempt(caller => caller.add_filter())
    } else {
      (from, to) = (@any_node(), @any_node())
      if from != to or @one_in(5) { _ = @attempt(caller => caller.add_link(from, to)) }
    }
  }
}

fn Caller.any_statement(edit self) -> Statement? {
  @add_node(0)
  @fill_stage()
  for _ in 0..@rng.below(5) {
    if not @attempt(caller => caller.add_grouping()) { continue }
    for _ in 0..@rng.below(4) { _ = @attempt(caller => caller.add_total()) }
    @fill_stage()
  }

  for column in 0..@added.size {
    subject = @any_subject()
    if @attempt(caller => caller.query.output("c{column}", caller.term(subject))) {
      @request.columns.push(subject)
    }
  }

  @query.build() catch e {
    if e is not :no_columns | :empty_grouping | :filter_on_empty_part { fail e }
    return none
  }
}

fn Caller.any_x(edit self) -> Int? {
  if @one_in(5) { none } else { @rng.below(3) }
}

// Some graphs lack a label altogether, so that a stage has no rows.
fn Caller.any_graph(edit self) -> Graph {
  nodes = List.filled_by(2 + @rng.below(4), _ => Node {
    label: if @one_in(2) { "A" } else { "B" },
    x: @any_x(),
  })

  relationships = List.filled_by(@rng.below(5 * nodes.size), _ => Relationship {
    from: @rng.below(nodes.size),
    kind: if @one_in(3) { "S" } else { "R" },
    to: @rng.below(nodes.size),
    x: @any_x(),
  })

  Graph { nodes, relationships }
}

fn has_type(graph: Graph, cell: Cell, kind: Type) -> Bool {
  match (cell, kind) {
    (:integer(_), :integer) => true
    (:node(id), :node(label)) => graph.nodes[id].label == label
    (:relationship(id), :relationship(name)) => graph.relationships[id].kind == name
    (:list(items), :list(item)) => items.all(each => has_type(graph, each, item))
    else => false
  }
}

fn fits(graph: Graph, cell: Cell, column: Column) -> Bool {
  if cell == :null { column.may_be_null } else { has_type(graph, cell, column.kind) }
}

// Returns the text that was checked, if it gave any rows.
fn check_query(seed: u64) -> Text? {
  var caller = Caller.new(seed), has_rows = false
  statement = try caller.any_statement()
  for _ in 0..3 {
    graph = caller.any_graph()
    rows = run(statement, graph)
    if shown(rows) != shown(caller.request.answer(graph)) {
      panic("seed {seed} gives the wrong rows")
    }

    for row in rows {
      for at, column in statement.columns {
        if not fits(graph, row[at], column) { panic("seed {seed} misdescribes {column.name}") }
      }
    }

    has_rows = has_rows or not rows.is_empty()
  }

  if has_rows { statement.text } else { none }
}

test "a random query's text means what was asked for" (seed: u64) {
  expect check_query(seed) succeeds
}

test "many queries agree with the model, and between them use every feature" {
  set_time_limit(120s)
  texts = List.filled_by(8000, seed => u64(seed)).filter_map(seed => check_query(seed))
  features = [
    "OPTIONAL MATCH", "<-[", ")-[:R]->(", " OR ", "NOT (", "WITH DISTINCT", "collect(", "_x",
    "count(*)", ", t",
  ]
  expect features.filter(feature => texts.count(text => text.contains(feature)) < 100).is_empty()
}
