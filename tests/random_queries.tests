// Makes random calls, and notes the valid ones in a model's request. The package has to accept just
// those, and running its text on a random graph then has to give the model's answer.
import graph_query {
  Column, Condition, OptionalPart, Order, Problem, Query, Schema, SidePart, Statement, Term, Type,
}
import random { Rng }
import ./database { run }
import ./graphs { Cell, Graph, Node, Relationship, shown, with_number }
import ./groups { Group, Groups }
import ./model { Link, Part, Request, Rule, Stage, Subject, Summary, Ties, Total, Variable }
import ./outlines
import ./refusals { Fault, Place, fault_of }
import ./replays { shuffled_text, summarize }

// What the schema calls its two labels, its two types of relationship and its one property.
data Words { a: Text, b: Text, r: Text, s: Text, x: Text }

const plain_words = Words { a: "A", b: "B", r: "R", s: "S", x: "x" }
const odd_words = Words { a: "A`) DELETE (b", b: "1st", r: "IS-A", s: "IN", x: "unit.price $p1" }

// These need quotes, or are names that the package would otherwise make up.
const odd_names = [
  "Order", "null", "DISTINCT", "count", "2nd", "a b", "`", "a``b`", "año", "$p1", "// n", "n0.x",
  "r", "r_2", "s", "n0_x", "r_x", "is-a", "in",
]

type Caller {
  rng: Rng,
  words: Words,
  query: Query,
  request: Request,

  // The handles of the request's variables, and of its optional parts and side parts.
  terms: List<Term> = [],
  handles: Map<Place, OptionalPart> = Map(),

  // Whether it mostly picks variables that the latest part can read.
  is_careful: Bool = false,

  // The reasons that the package has given for refusing calls.
  reported: Set<Fault> = Set(),
}

fn Caller.new(seed: u64) -> Caller {
  words = if seed % 3 == 0 { odd_words } else { plain_words }
  Words { a, b, r, s, x } = words
  request = Request {
    labels: [a, b],
    signatures: [(a, r, a), (a, r, b), (b, r, a), (a, s, b), (b, s, b)],
  }

  var schema = Schema.new()
  for label in request.labels { schema.add_label(label, [(x, :integer)]) }
  for (from, kind, to) in request.signatures {
    schema.add_relationship(from, kind, to, [(x, :integer)])
  }

  Caller { rng: random.new(seed), words, query: Query.new(schema), request }
}

// Makes a call, which has to be accepted if it has no faults, and otherwise refused for one of
// them.
fn Caller.attempt<T: Owned>(
  edit self,
  faults: [Fault],
  call: fn(edit Query) -> T fails Problem,
) -> T? {
  before = @query
  answer = call(edit @query) catch problem {
    fault = faults.first_where(each => each == fault_of(problem))
      else panic("a call with the faults {faults} was refused, because {problem}")
    if @query != before { panic("a refused call changed the query") }
    @reported.add(fault)
    return none
  }

  if not faults.is_empty() { panic("a call with the faults {faults} was accepted") }
  answer
}

fn Caller.one_in(edit self, n: Int) -> Bool { @rng.below(n) == 0 }
fn Caller.stage(self) -> Int { @request.last_stage() }
fn Caller.part(self, number: Int) -> edit Part { @request.stages[@stage()].parts[number] }
fn Caller.handle(self, place: Place?) -> OptionalPart? { @handles[try place] }

fn Caller.any_id(edit self) -> Int {
  if not @is_careful or @one_in(10) { return @rng.below(@terms.size) }
  latest = @request.stages[@stage()].parts.size - 1
  readable = List.filled_by(@terms.size, id => id).filter(id => {
    @request.can_read(@stage(), Subject { id })
      and (not @request.is_private(id) or @request.variables[id].part == latest)
  })

  @rng.choice(readable) else 0
}

fn Caller.any_subject(edit self) -> Subject {
  id = @any_id()
  Subject { id, is_x: @one_in(if @request.variables[id].is_total() { 50 } else { 2 }) }
}

fn Caller.term(self, subject: Subject) -> Term {
  term = @terms[subject.id]
  if subject.is_x { term.property(@words.x) } else { term }
}

// Returns a part, which is seldom one of an earlier stage, or else none to name no part.
fn Caller.any_place(edit self) -> Place? {
  is_careless = @one_in(30)
  places = @handles.keys().filter(place => is_careless or place.stage == @stage())
  places.get(@rng.below(places.size + 1))
}

fn Caller.any_label(edit self) -> Text {
  if @one_in(2) { @words.a } else { @words.b }
}

fn Caller.any_kind(edit self) -> Text {
  if @one_in(3) { @words.s } else { @words.r }
}

// Returns the usual name, an odd one, or now and then one that's invalid or may be taken.
fn Caller.any_name(edit self, prefix: Str, number: Int) -> Text {
  if @one_in(5) { return odd_names[@rng.below(odd_names.size)] }
  if not @one_in(30) { return "{prefix}{number}" }
  ["", "a\\b", "n0", "t3", "e4", "c0"][@rng.below(6)]
}

fn Caller.declare(
  edit self,
  take term: Term,
  take name: Text?,
  take kind: Type,
  part: Int,
  summary: Summary? = none,
) {
  if @terms.has(term) { panic("{term} stands for two things") }
  @terms.push(term)
  @request.variables.push(Variable { name, kind, stage: @stage(), part, summary })
}

fn Caller.add_node(edit self, place: Place?) {
  (id, handle) = (@terms.size, @handle(place))
  (name, label) = (@any_name("n", id), if @one_in(50) { "C" } else { @any_label() })
  faults = refusals.of_node(@request, name, label, place)
  term = @attempt(faults, query => query.node(name, label, handle)) else return
  part = place?.part else 0
  @declare(term, name, :node(label), part)
  @part(part).labels[id] = label
}

fn Caller.add_link(edit self, from: Int, to: Int, wanted: Place? = none) {
  (id, kind) = (@terms.size, @any_kind())
  place = wanted else (if @one_in(3) { @any_place() } else { none })
  name: Text? = if @one_in(6) { @any_name("e", id) } else { none }
  (tail, head, handle) = (@terms[from], @terms[to], @handle(place))
  faults = refusals.of_link(@request, from, kind, to, place, name)
  term = @attempt(faults, query => query.link(tail, kind, head, handle, name)) else return

  // The model decides whether this is a repeat, and the package has to agree.
  part = place?.part else @request.home([from, to])
  earlier = @part(part).links.first_where(link => {
    link == Link { id: link.id, from, kind, to } and @request.variables[link.id].name is none
  })

  if name is none and earlier is some(link) {
    if term != @terms[link.id] { panic("a repeated link is a new one") }
    return
  }

  @declare(term, name, :relationship(kind), part)
  @part(part).links.push(Link { id, from, kind, to })
}

// Returns a rule, and the same as a condition.
fn Caller.any_rule(edit self, depth: Int) -> (Rule, Condition) {
  if depth > 0 and @one_in(2) {
    (a, first) = @any_rule(depth - 1)
    if @one_in(3) { return (:negated(a), first.negated()) }
    (b, second) = @any_rule(depth - 1)
    return if @one_in(2) {
      (:both(a, b), first.and_also(second))
    } else {
      (:either(a, b), first.or_else(second))
    }
  }

  (subject, other, limit) = (@any_subject(), @any_subject(), 1 + @rng.below(2))
  if @request.type_of(subject) == :boolean or (@is_careful and @one_in(50)) {
    return (:equals(subject, limit == 1), @term(subject).equals(limit == 1))
  }

  if @one_in(6) { return (:missing(subject), @term(subject).is_missing()) }
  if not @one_in(4) {
    return (:below(subject, limit), @term(subject).less_than(limit))
  }

  (:same(subject, other), @term(subject).equals(@term(other)))
}

fn Caller.add_filter(edit self, wanted: Place? = none) {
  (rule, condition) = @any_rule(if @is_careful { 1 } else { 2 })
  place = wanted else (if @one_in(3) { @any_place() } else { none })
  @add_rule(rule, condition, place)
}

fn Caller.add_rule(edit self, rule: Rule, condition: Condition, place: Place?) {
  (faults, handle) = (refusals.of_filter(@request, rule, place), @handle(place))
  _ = @attempt(faults, query => query.filter(condition, handle)) else return
  part = place?.part else @request.home(rule.subjects().map(subject => subject.id))
  @part(part).rules.push(rule)
}

fn Caller.type_of(self, total: Total) -> Type {
  match total.summary {
    :count_rows | :count | :count_distinct => :integer
    :collect | :collect_distinct => :list(@request.type_of(total.subject))
    :sum | :least | :greatest => @request.type_of(total.subject)
    :average => :float
    :has_match => :boolean
  }
}

// Returns the next total, which is any of the first few kinds.
fn Caller.any_total(edit self, kinds: Int) -> Total {
  (subject, summary) = (@any_subject(), Summary.all[@rng.below(kinds)])
  Total { id: @terms.size, summary, subject, of_floats: @request.type_of(subject) == :float }
}

fn Caller.add_total(edit self) {
  total = @any_total(Summary.all.size - 1)
  (name, summary, source) = (@any_name("t", total.id), total.summary, @term(total.subject))
  faults = refusals.of_total(@request, name, total)
  term = @attempt(faults, query => summarize(edit query, name, summary, source, none)) else return
  @declare(term, name, @type_of(total), 0, summary)
  @request.stages[@stage() - 1].totals.push(total)
}

fn Caller.add_answer(edit self, place: Place) { @ask(@any_total(Summary.all.size), place) }

fn Caller.ask(edit self, answer: Total, place: Place) {
  handle = @handle(place)
  (name, summary, source) = (@any_name("a", answer.id), answer.summary, @term(answer.subject))
  faults = refusals.of_answer(@request, name, answer, place)
  term = @attempt(faults, query => summarize(edit query, name, summary, source, handle)) else return
  @declare(term, name, @type_of(answer), place.part, summary)
  @part(place.part).answers.push(answer)
}

fn Caller.add_side_sort(edit self, place: Place) { @sort_side_by(@any_subject(), place) }

fn Caller.sort_side_by(edit self, subject: Subject, place: Place) {
  (descends, handle) = (@one_in(2), @handles[place])
  (faults, term) = (refusals.of_side_sort(@request, subject, place), @term(subject))
  order: Order = if descends { :descending } else { :ascending }
  _ = @attempt(faults, query => query.sort_matches(term, handle, order)) else return
  @part(place.part).sorts.push((subject, descends))
}

fn Caller.add_cut(edit self, place: Place) {
  (matches, handle) = (@rng.below(4), @handles[place])
  _ = @attempt(refusals.of_cut(@request, place), query => query.cut_matches(matches, handle))
    else return
  @part(place.part).cut = matches
}

// Often keeps the last keys, since that's when totals are carried. Returns whether it was accepted.
fn Caller.add_grouping(edit self) -> Bool {
  var keys = List.filled_by(@rng.below(3), _ => @any_subject())
  if @stage() > 0 and @one_in(2) { keys.extend(@request.stages[@stage() - 1].keys) }
  @group_by(keys)
}

fn Caller.group_by(edit self, keys: [Subject]) -> Bool {
  terms = @terms_of(keys)
  _ = @attempt(refusals.of_grouping(@request, keys), query => query.group_by(terms))
    else return false
  @request.stages[@stage()].keys = keys
  @request.stages.push(Stage {})
  true
}

fn Caller.add_output(edit self) {
  (name, subject) = (@any_name("c", @request.columns.size), @any_subject())
  (faults, term) = (refusals.of_output(@request, name, subject), @term(subject))
  _ = @attempt(faults, query => query.output(name, term)) else return
  @request.columns[name] = subject
}

fn Caller.add_sort(edit self) {
  columns = @request.columns.keys()
  column = columns.get(@rng.below(columns.size + 1)) else "n0"
  descends = @one_in(2)
  order: Order = if descends { :descending } else { :ascending }
  _ = @attempt(refusals.of_sort(@request, column), query => query.sort_by(column, order))
    else return
  @request.sorts.push((column, descends))
}

fn Caller.add_limit(edit self) {
  rows = @rng.below(3)
  @query.set_limit(rows)
  @request.limit = rows
}

// Now and then it returns something that isn't a node.
fn Caller.any_node(edit self) -> Int {
  is_careless = @one_in(50)
  nodes = List
    .filled_by(@terms.size, id => id)
    .filter(id => is_careless or @request.variables[id].kind is :node(_))
  nodes[@rng.below(nodes.size)]
}

fn Caller.start_part(edit self, is_side: Bool) -> Place {
  place = Place { stage: @stage(), part: @request.stages[@stage()].parts.size }
  @handles[place] = if is_side { @query.side_part() } else { @query.optional_part() }
  @request.stages[@stage()].parts.push(Part { is_side })
  place
}

fn Caller.fill_stage(edit self) {
  for _ in 0..@rng.below(3) { _ = @start_part(is_side: false) }

  for _ in 0..@rng.below(if @stage() == 0 { 4 } else { 2 }) { @add_node(@any_place()) }

  // Most pairs of nodes can't be linked, so links get more tries than filters.
  for _ in 0..@rng.below(14) {
    if @one_in(4) {
      @add_filter()
    } else {
      (from, to) = (@any_node(), @any_node())
      if from != to or @one_in(5) { @add_link(from, to) }
    }

    // A total may now be too late, and a column may be dropped by a later stage.
    if @one_in(10) { @add_total() }
    if @one_in(100) { @add_output() }
  }
}

fn Caller.any_statement(edit self) -> Statement? {
  while @terms.is_empty() { @add_node(none) }
  @fill_stage()
  for _ in 0..@rng.below(5) {
    if not @add_grouping() { continue }
    for _ in 0..@rng.below(4) { @add_total() }
    @fill_stage()
  }

  for _ in 0..@terms.size { @add_output() }
  for _ in 0..@rng.below(3) { @add_sort() }
  if @one_in(3) { @add_limit() }
  @attempt(refusals.of_build(@request), query => query.build())
}

// Other queries seldom get as far as using a list that has several items. These match little else,
// and then group, total and filter over and over.
fn Caller.any_statement_of_totals(edit self) -> Statement? {
  while @terms.size < 2 { @add_node(none) }
  @add_link(0, 1)
  for _ in 0..2 + @rng.below(3) {
    if not @add_grouping() { continue }
    for _ in 0..6 { @add_total() }
    for _ in 0..@rng.below(4) { @add_filter() }
  }

  for _ in 0..2 * @terms.size { @add_output() }
  for _ in 0..@rng.below(3) { @add_sort() }
  @attempt(refusals.of_build(@request), query => query.build())
}

// Adds a node and some links and filters to a new part. It's now and then left empty.
fn Caller.fill_part(edit self, is_side: Bool) -> Place {
  place = @start_part(is_side)
  if @one_in(15) { return place }
  if not @one_in(5) { @add_node(place) }
  for _ in 0..@rng.below(5) {
    (near, far) = (@any_id(), if @one_in(2) { @terms.size - 1 } else { @any_id() })
    if near == far { continue }
    if @one_in(2) { @add_link(near, far, place) } else { @add_link(far, near, place) }
  }

  for _ in 0..@rng.below(3) {
    @add_filter(if @one_in(4) { none } else { place })
  }

  place
}

fn Caller.add_side_part(edit self) {
  place = @fill_part(is_side: true)
  if @one_in(2) {
    for _ in 0..@rng.below(4) { @add_side_sort(place) }
    if @one_in(2) { @add_cut(place) }
  }

  if @one_in(20) { return }
  for _ in 0..2 + @rng.below(3) { @add_answer(place) }
}

// Makes any call on any of the parts, which may be closed by now, or may have been filtered on.
fn Caller.revisit_part(edit self) {
  place = @any_place() else return
  match @rng.below(8) {
    0 => @add_node(place)
    1 => @add_link(@any_node(), @any_node())
    2 => @add_side_sort(place)
    3 => @add_cut(place)
    else => @add_answer(place)
  }
}

fn Caller.any_statement_with_side_parts(edit self) -> Statement? {
  @is_careful = true
  while @terms.size < 1 + @rng.below(2) { @add_node(none) }
  if @terms.size > 1 { @add_link(0, 1) }
  for round in 0..1 + @rng.below(3) {
    if round > 0 and @add_grouping() {
      for _ in 0..@rng.below(4) { @add_total() }
    }

    for _ in 0..@rng.below(4) {
      if @one_in(4) { _ = @fill_part(is_side: false) } else { @add_side_part() }
    }

    for _ in 0..@rng.below(6) {
      if @one_in(2) { @add_filter() } else { @revisit_part() }
    }
  }

  for _ in 0..@terms.size { @add_output() }
  for _ in 0..@rng.below(3) { @add_sort() }
  if @one_in(5) { @add_limit() }
  @attempt(refusals.of_build(@request), query => query.build())
}

// Other queries seldom total a float, or carry what depends on one. These ask side questions, group
// and total over and over.
fn Caller.any_statement_of_floats(edit self) -> Statement? {
  @is_careful = true
  while @terms.size < 2 { @add_node(none) }
  for _ in 0..2 + @rng.below(2) {
    for _ in 0..2 {
      place = @start_part(is_side: true)
      while @part(place.part).labels.is_empty() { @add_node(place) }
      if @one_in(2) { @add_filter(place) }
      while @part(place.part).answers.size < 3 { @add_answer(place) }
    }

    if @one_in(3) { @add_filter() }
    if not @add_grouping() { continue }
    for _ in 0..@rng.below(6) { @add_total() }
  }

  for _ in 0..@terms.size { @add_output() }
  for _ in 0..@rng.below(3) { @add_sort() }
  @attempt(refusals.of_build(@request), query => query.build())
}

// Other queries' side parts seldom read several links. These have many, some of them as keys.
fn Caller.any_statement_of_links(edit self) -> Statement? {
  @is_careful = true
  while @terms.size < 2 { @add_node(none) }
  for round in 0..1 + @rng.below(3) {
    if round > 0 and @group_by(@any_keys() + @any_keys()) { @add_total() }
    @fill_stage()
    for _ in 0..@rng.below(3) { @add_side_part() }
  }

  for _ in 0..@terms.size { @add_output() }
  @attempt(refusals.of_build(@request), query => query.build())
}

// Returns all that a column or a key could be.
fn Caller.readable(self) -> List<Subject> {
  List
    .filled_by(2 * @terms.size, n => Subject { id: n / 2, is_x: n % 2 == 1 })
    .filter(subject => refusals.of_output(@request, "any", subject).is_empty())
}

// Adds a side part whose matches often depend on an earlier answer, and which often has an average
// or a cut.
fn Caller.add_unsteady_part(edit self) {
  readable = @readable()
  numbers = readable.filter(subject => @request.type_of(subject) is :integer | :float)
  answers = numbers.filter(subject => @request.variables[subject.id].is_answer())
  place = @start_part(is_side: true)
  own = @add_own_node(place)
  if @one_in(3) { @add_link(@any_node(), own.id, place) }
  if @rng.choice(if @one_in(2) { answers } else { numbers }) is some(other) and not @one_in(3) {
    @add_rule(:same(own, other), @term(own).equals(@term(other)), place)
  }

  // Sorting by another node leaves the first one's matches tied.
  if @one_in(3) {
    @sort_side_by(@add_own_node(place), place)
    @add_cut(place)
  }

  while @part(place.part).answers.size < 2 {
    summary = if @one_in(3) { Summary.average } else { Summary.all[@rng.below(Summary.all.size)] }
    subject = if @one_in(6) { @rng.choice(readable) else own } else { own }
    of_floats = @request.type_of(subject) == :float
    @ask(Total { id: @terms.size, summary, subject, of_floats }, place)
  }
}

// Tries until a node is accepted, and returns its property.
fn Caller.add_own_node(edit self, place: Place) -> Subject {
  id = @terms.size
  while @terms.size == id { @add_node(place) }
  Subject { id, is_x: true }
}

// Returns a few keys, of which about half are totals or answers.
fn Caller.any_keys(edit self) -> List<Subject> {
  readable = @readable()
  totals = readable.filter(subject => @request.variables[subject.id].is_total())
  List
    .filled_by(1 + @rng.below(4), _ => @rng.choice(if @one_in(2) { totals } else { readable }))
    .filter_map(key => key)
}

// Adds stages whose answers may differ between rows that hand their side parts the same values.
fn Caller.add_unsteady_stages(edit self) {
  @is_careful = true
  while @terms.size < 2 { @add_node(none) }
  for round in 0..1 + @rng.below(3) {
    if round > 0 and @group_by(@any_keys()) {
      for _ in 0..1 + @rng.below(3) { @add_total() }
      if @one_in(5) { @add_filter() }
      @add_node(none)
    }

    for _ in 0..1 + @rng.below(2) { @add_unsteady_part() }
  }
}

fn Caller.any_statement_of_unsteady_answers(edit self) -> Statement? {
  @add_unsteady_stages()
  if @group_by(@any_keys()) { @add_total() }
  for _ in 0..@terms.size { @add_output() }
  @attempt(refusals.of_build(@request), query => query.build())
}

// Returns the rows of the query so far, with a column for each term.
fn Caller.rows(self, terms: [Term], graph: Graph, luck: u64) -> List<List<Cell>> {
  var query = copy @query
  for at, term in terms { query.output("c{at}", term) }
  run(query.build(), graph, sums: :blurred, luck: luck)
}

fn Caller.terms_of(self, subjects: [Subject]) -> List<Term> {
  subjects.map(subject => @term(subject))
}

fn labeled(subjects: [Subject], cells: [Cell]) -> groups.Row {
  Map.of_pairs(List.filled_by(subjects.size, at => (subjects[at], cells[at])))
}

// Runs a random query just before and just after its last grouping, with the same luck.
fn any_groups(seed: u64) -> Groups? {
  var caller = Caller.new(seed)
  caller.add_unsteady_stages()
  (graph, luck) = (caller.any_graph(), u64(caller.rng.below(Int.max_value())))
  (subjects, keys) = (caller.readable(), caller.any_keys())
  if keys.is_empty() or not refusals.of_grouping(caller.request, keys).is_empty() { return none }
  before = caller.rows(caller.terms_of(subjects), graph, luck).map(row => labeled(subjects, row))
  _ = caller.group_by(keys)

  // These read all that the first run did, so that the text is the same up to the grouping.
  for at, subject in subjects { _ = caller.query.count("seen{at}", caller.term(subject)) }
  (kept, size) = (caller.readable(), caller.query.count_rows("size"))
  after = caller.rows(caller.terms_of(kept) + [size], graph, luck)
    .map(row => Group { kept: labeled(kept, row), size: row[kept.size] })
  Groups { before, after, deciding_keys: keys.filter(key => not caller.request.follows(key, keys)) }
}

fn Caller.any_x(edit self) -> Map<Text, Cell> {
  if @one_in(5) { Map() } else { with_number(@words.x, @rng.below(3)) }
}

// Some graphs lack a label altogether, so that a stage has no rows.
fn Caller.any_graph(edit self) -> Graph {
  nodes = List.filled_by(2 + @rng.below(4), _ => Node { label: @any_label(), properties: @any_x() })

  relationships = List.filled_by(@rng.below(5 * nodes.size), _ => Relationship {
    from: @rng.below(nodes.size),
    kind: @any_kind(),
    to: @rng.below(nodes.size),
    properties: @any_x(),
  })

  Graph { nodes, relationships, x_name: @words.x }
}

fn has_type(graph: Graph, cell: Cell, kind: Type) -> Bool {
  match (cell, kind) {
    (:integer(_), :integer) | (:float(_), :float) | (:boolean(_), :boolean) => true
    (:node(id), :node(label)) => graph.nodes[id].label == label
    (:relationship(id), :relationship(name)) => graph.relationships[id].kind == name
    (:list(items), :list(item)) => items.all(each => has_type(graph, each, item))
    else => false
  }
}

fn fits(graph: Graph, cell: Cell, column: Column) -> Bool {
  if cell == :null { column.may_be_null } else { has_type(graph, cell, column.kind) }
}

// Returns the text that was checked, if it gave any rows.
fn check_query(seed: u64, ask: fn(edit Caller) -> Statement?) -> Text? {
  var caller = Caller.new(seed), has_rows = false
  statement = try ask(edit caller)
  request = caller.request
  if outlines.of_text(statement) != outlines.of_request(request) {
    panic("seed {seed} has the wrong outline")
  }

  columns = request.columns.map((name, subject) => {
    Column { name, kind: request.type_of(subject), may_be_null: request.may_be_null(subject) }
  })

  if statement.columns != columns { panic("seed {seed} has the wrong columns") }
  for _ in 0..3 {
    graph = caller.any_graph()
    rows = run(statement, graph, ignores_limit: true, sums: :steady)
    for row in rows {
      for at, column in statement.columns {
        if not fits(graph, row[at], column) { panic("seed {seed} misdescribes {column.name}") }
      }
    }

    // If a cut falls among matches that tie and differ, there are several right results.
    var ties = Ties {}
    expected = request.answer(graph, edit ties)
    if ties.change_cut { continue }
    if shown(rows) != shown(expected) { panic("seed {seed} gives the wrong rows") }
    if not ties.reorder and request.sorted_lists(rows) != request.sorted_lists(expected) {
      panic("seed {seed} has a list in the wrong order")
    }

    result = if request.limit is none { rows } else { run(statement, graph, sums: :steady) }
    if not request.is_sorted_and_cut(result, expected) { panic("seed {seed} is wrongly sorted") }
    has_rows = has_rows or not rows.is_empty()
  }

  if has_rows { statement.text } else { none }
}

test "a random query's text means what was asked for" (seed: u64) {
  expect check_query(seed, caller => caller.any_statement()) succeeds
}

test "many queries agree with the model, and between them use every feature" {
  set_time_limit(120s)
  texts = List
    .filled_by(12_000, seed => u64(seed))
    .filter_map(seed => { check_query(seed, caller => caller.any_statement()) })

  features = [
    "OPTIONAL MATCH", "<-[", ")-[:R]->(", " OR ", "NOT (", "WITH DISTINCT", "collect(", "_x",
    "count(*)", ", t", "`is-a`", "`in`", "_unit_price $p1`", "r_2", "``", " DESC", "LIMIT",
    "sum(", "avg(", "min(", "max(",
  ]
  expect features.filter(feature => texts.count(text => text.contains(feature)) < 100).is_empty()
}

test "a random query's side parts mean what was asked for" (seed: u64) {
  expect check_query(seed, caller => caller.any_statement_with_side_parts()) succeeds
}

test "many queries with side parts agree with the model, and between them use every feature" {
  set_time_limit(120s)
  texts = List.filled_by(6000, seed => u64(seed)).filter_map(seed => {
    check_query(seed, caller => caller.any_statement_with_side_parts())
  })

  features = [
    "CALL \{\n  WITH",
    "CALL \{\n  MATCH",
    "> 0 AS",
    "\n  WHERE",
    "\n  ORDER BY",
    "\n  LIMIT",
    "}\nWITH *\nWHERE",
    "}\nOPTIONAL MATCH",
    "}\nCALL",
    "}\nWITH DISTINCT",
    "  RETURN collect(",
    "  RETURN sum(",
    "  RETURN avg(",
    "  RETURN min(",
    "  RETURN max(",
  ]
  expect features.filter(feature => texts.count(text => text.contains(feature)) < 100).is_empty()
}

test "no answer depends on the order in which a list was collected" {
  set_time_limit(120s)
  texts = List.filled_by(6000, seed => u64(seed)).filter_map(seed => {
    check_query(seed, caller => caller.any_statement_of_totals())
  })

  expect texts.count(text => text.count("collect(") > 1) > 1000
}

test "floats keep their type, and what depends on their rounding is never made a key" {
  set_time_limit(120s)
  texts = List.filled_by(3000, seed => u64(seed)).filter_map(seed => {
    check_query(seed, caller => caller.any_statement_of_floats())
  })

  features = ["toFloat(sum(", "head(collect(a", "] AS a", "avg(a", "min(a", "max(t"]
  expect features.filter(feature => texts.count(text => text.contains(feature)) < 25).is_empty()
  expect texts.count(text => text.contains("head(collect(t") or text.contains("] AS t")) >= 25
}

test "queries that keep many unsteady answers agree with the model" {
  set_time_limit(120s)
  texts = List.filled_by(2000, seed => u64(seed)).filter_map(seed => {
    check_query(seed, caller => caller.any_statement_of_unsteady_answers())
  })

  expect texts.count(text => text.contains("head(collect(")) > 500
}

test "a group is whole and keeps one row's values, however its side parts fall out" {
  set_time_limit(120s)
  var with_choice = 0, without_deciding_key = 0, without_rows = 0
  for seed in 0..6000 {
    found = any_groups(u64(seed)) else continue
    if not found.keep_real_rows() { panic("seed {seed} has a group that mixes its rows") }
    if not found.are_whole() { panic("seed {seed} has the wrong groups") }
    if found.had_choice() { with_choice += 1 }
    if found.deciding_keys.is_empty() {
      if found.before.is_empty() { without_rows += 1 } else { without_deciding_key += 1 }
    }
  }

  expect with_choice > 400 and without_deciding_key > 100 and without_rows > 25
}

test "no query's text depends on the order of its links" {
  set_time_limit(120s)
  var with_two_links = 0
  for seed in 0..3000 {
    var caller = Caller.new(u64(seed))
    empty = caller.query
    _ = caller.any_statement_of_links() else continue
    request = caller.request
    texts = List.filled_by(4, order => shuffled_text(request, empty, caller.words.x, u64(order)))
    if Set.of(texts).size > 1 { panic("seed {seed} has several texts") }
    for part in request.stages.flat_map(stage => stage.parts.filter(each => each.is_side)) {
      used = Set.of(request.used_by(part).map(subject => subject.id))
      if used.count(id => request.variables[id].kind is :relationship(_)) > 1 {
        with_two_links += 1
      }
    }
  }

  expect with_two_links > 100
}

test "calls are refused for every reason, and only when they should be" {
  var counts = Map.of(Fault.all, fault => (fault, 0))
  for seed in 0..3000 {
    var caller = Caller.new(u64(seed)), asker = Caller.new(u64(seed))
    _ = caller.any_statement()
    _ = asker.any_statement_with_side_parts()
    for fault in caller.reported.union(asker.reported) { counts.increment(fault) }
  }

  expect Fault.all.filter(fault => counts[fault] < 20).is_empty()
}
