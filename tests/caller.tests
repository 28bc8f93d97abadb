// Makes random calls, and notes the valid ones in a model's request. The package has to accept just
// those.
import graph_query { Condition, OptionalPart, Order, Problem, Query, Schema, Statement, Term, Type }
import random { Rng }
import ./model { Link, Part, Request, Rule, Stage, Subject, Summary, Total, Variable }
import ./refusals { Fault, Place, fault_of }
import ./summaries { group_summaries, summarize }

// What the schema calls its two labels, its two types of relationship and its one property.
pub data Words { a: Text, b: Text, r: Text, s: Text, x: Text }

const plain_words = Words { a: "A", b: "B", r: "R", s: "S", x: "x" }
const odd_words = Words { a: "A`) DELETE (b", b: "1st", r: "IS-A", s: "IN", x: "unit.price $p1" }

// These need quotes, or are names that the package would otherwise make up.
const odd_names = [
  "Order", "null", "DISTINCT", "count", "2nd", "a b", "`", "a``b`", "año", "$p1", "// n", "n0.x",
  "r", "r_2", "s", "n0_x", "r_x", "is-a", "in",
]

pub data Caller {
  rng: Rng,
  words: Words,
  query: Query,
  request: Request,

  // The handles of the request's variables, and of its optional parts and side parts.
  terms: List<Term> = [],
  handles: Map<Place, OptionalPart> = Map(),

  // Whether it mostly picks variables that the latest part can read.
  is_careful: Bool = false,

  // The reasons that the package has given for refusing calls.
  reported: Set<Fault> = Set(),
}

pub fn Caller.new(seed: u64) -> Caller {
  words = if seed % 3 == 0 { odd_words } else { plain_words }
  Words { a, b, r, s, x } = words
  request = Request {
    labels: [a, b],
    signatures: [(a, r, a), (a, r, b), (b, r, a), (a, s, b), (b, s, b)],
  }

  var schema = Schema.new()
  for label in request.labels { schema.add_label(label, [(x, :integer)]) }
  for (from, kind, to) in request.signatures {
    schema.add_relationship(from, kind, to, [(x, :integer)])
  }

  Caller { rng: random.new(seed), words, query: Query.new(schema), request }
}

// Makes a call, which has to be accepted if it has no faults, and otherwise refused for one of
// them.
fn Caller.attempt<T: Owned>(
  edit self,
  faults: [Fault],
  call: fn(edit Query) -> T fails Problem,
) -> T? {
  before = @query
  answer = call(edit @query) catch problem {
    fault = faults.first_where(each => each == fault_of(problem))
      else panic("a call with the faults {faults} was refused, because {problem}")
    if @query != before { panic("a refused call changed the query") }
    @reported.add(fault)
    return none
  }

  if not faults.is_empty() { panic("a call with the faults {faults} was accepted") }
  answer
}

pub fn Caller.one_in(edit self, n: Int) -> Bool { @rng.below(n) == 0 }
pub fn Caller.stage(self) -> Int { @request.last_stage() }
pub fn Caller.part(self, number: Int) -> edit Part { @request.stages[@stage()].parts[number] }
fn Caller.handle(self, place: Place?) -> OptionalPart? { @handles[try place] }

pub fn Caller.any_id(edit self) -> Int {
  if not @is_careful or @one_in(10) { return @rng.below(@terms.size) }
  latest = @request.stages[@stage()].parts.size - 1
  readable = List.filled_by(@terms.size, id => id).filter(id => {
    @request.can_read(@stage(), Subject { id })
      and (not @request.is_private(id) or @request.variables[id].part == latest)
  })

  @rng.choice(readable) else 0
}

fn Caller.any_subject(edit self) -> Subject {
  id = @any_id()
  Subject { id, is_x: @one_in(if @request.variables[id].is_total() { 50 } else { 2 }) }
}

pub fn Caller.term(self, subject: Subject) -> Term {
  term = @terms[subject.id]
  if subject.is_x { term.property(@words.x) } else { term }
}

pub fn Caller.terms_of(self, subjects: [Subject]) -> List<Term> {
  subjects.map(subject => @term(subject))
}

// Returns all that a column or a key could be.
pub fn Caller.readable(self) -> List<Subject> {
  List
    .filled_by(2 * @terms.size, n => Subject { id: n / 2, is_x: n % 2 == 1 })
    .filter(subject => refusals.of_output(@request, "any", subject).is_empty())
}

// Returns a few keys, of which about half are totals or answers.
pub fn Caller.any_keys(edit self) -> List<Subject> {
  readable = @readable()
  totals = readable.filter(subject => @request.variables[subject.id].is_total())
  List
    .filled_by(1 + @rng.below(4), _ => @rng.choice(if @one_in(2) { totals } else { readable }))
    .filter_map(key => key)
}

// Returns a part, which is seldom one of an earlier stage, or else none to name no part.
pub fn Caller.any_place(edit self) -> Place? {
  is_careless = @one_in(30)
  places = @handles.keys().filter(place => is_careless or place.stage == @stage())
  places.get(@rng.below(places.size + 1))
}

pub fn Caller.any_label(edit self) -> Text {
  if @one_in(2) { @words.a } else { @words.b }
}

pub fn Caller.any_kind(edit self) -> Text {
  if @one_in(3) { @words.s } else { @words.r }
}

// Returns the usual name, an odd one, or now and then one that's invalid or may be taken.
fn Caller.any_name(edit self, prefix: Str, number: Int) -> Text {
  if @one_in(5) { return odd_names[@rng.below(odd_names.size)] }
  if not @one_in(30) { return "{prefix}{number}" }
  ["", "a\\b", "n0", "t3", "e4", "c0"][@rng.below(6)]
}

fn Caller.declare(
  edit self,
  take term: Term,
  take name: Text?,
  take kind: Type,
  part: Int,
  summary: Summary? = none,
) {
  if @terms.has(term) { panic("{term} stands for two things") }
  @terms.push(term)
  @request.variables.push(Variable { name, kind, stage: @stage(), part, summary })
}

pub fn Caller.add_node(edit self, place: Place?) {
  (id, handle) = (@terms.size, @handle(place))
  (name, label) = (@any_name("n", id), if @one_in(50) { "C" } else { @any_label() })
  faults = refusals.of_node(@request, name, label, place)
  term = @attempt(faults, query => query.node(name, label, handle)) else return
  part = place?.part else 0
  @declare(term, name, :node(label), part)
  @part(part).labels[id] = label
}

pub fn Caller.add_link(edit self, from: Int, to: Int, wanted: Place? = none) {
  (id, kind) = (@terms.size, @any_kind())
  place = wanted else (if @one_in(3) { @any_place() } else { none })
  name: Text? = if @one_in(6) { @any_name("e", id) } else { none }
  (tail, head, handle) = (@terms[from], @terms[to], @handle(place))
  faults = refusals.of_link(@request, from, kind, to, place, name)
  term = @attempt(faults, query => query.link(tail, kind, head, handle, name)) else return

  // The model decides whether this is a repeat, and the package has to agree.
  part = place?.part else @request.home([from, to])
  earlier = @part(part).links.first_where(link => {
    link == Link { id: link.id, from, kind, to } and @request.variables[link.id].name is none
  })

  if name is none and earlier is some(link) {
    if term != @terms[link.id] { panic("a repeated link is a new one") }
    return
  }

  @declare(term, name, :relationship(kind), part)
  @part(part).links.push(Link { id, from, kind, to })
}

// Returns a rule, and the same as a condition.
fn Caller.any_rule(edit self, depth: Int) -> (Rule, Condition) {
  if depth > 0 and @one_in(2) {
    (a, first) = @any_rule(depth - 1)
    if @one_in(3) { return (:negated(a), first.negated()) }
    (b, second) = @any_rule(depth - 1)
    return if @one_in(2) {
      (:both(a, b), first.and_also(second))
    } else {
      (:either(a, b), first.or_else(second))
    }
  }

  (subject, other, limit) = (@any_subject(), @any_subject(), 1 + @rng.below(2))
  if @request.type_of(subject) == :boolean or (@is_careful and @one_in(50)) {
    return (:equals(subject, limit == 1), @term(subject).equals(limit == 1))
  }

  if @one_in(6) { return (:missing(subject), @term(subject).is_missing()) }
  if not @one_in(4) {
    return (:below(subject, limit), @term(subject).less_than(limit))
  }

  (:same(subject, other), @term(subject).equals(@term(other)))
}

pub fn Caller.add_filter(edit self, wanted: Place? = none) {
  (rule, condition) = @any_rule(if @is_careful { 1 } else { 2 })
  place = wanted else (if @one_in(3) { @any_place() } else { none })
  @add_rule(rule, condition, place)
}

pub fn Caller.add_rule(edit self, rule: Rule, condition: Condition, place: Place?) {
  (faults, handle) = (refusals.of_filter(@request, rule, place), @handle(place))
  _ = @attempt(faults, query => query.filter(condition, handle)) else return
  part = place?.part else @request.home(rule.subjects().map(subject => subject.id))
  @part(part).rules.push(rule)
}

fn Caller.type_of(self, total: Total) -> Type {
  match total.summary {
    :count_rows | :count | :count_distinct => :integer
    :collect | :collect_distinct => :list(@request.type_of(total.subject))
    :sum | :least | :greatest => @request.type_of(total.subject)
    :average => :float
    :has_match => :boolean
  }
}

pub fn Caller.any_summary(edit self, kinds: [Summary]) -> Summary { kinds[@rng.below(kinds.size)] }

// Returns the next total, which is of any of these kinds.
fn Caller.any_total(edit self, kinds: [Summary]) -> Total {
  (subject, summary) = (@any_subject(), @any_summary(kinds))
  Total { id: @terms.size, summary, subject, of_floats: @request.type_of(subject) == :float }
}

pub fn Caller.add_total(edit self) {
  total = @any_total(group_summaries)
  (name, summary, source) = (@any_name("t", total.id), total.summary, @term(total.subject))
  faults = refusals.of_total(@request, name, total)
  term = @attempt(faults, query => summarize(edit query, name, summary, source, none)) else return
  @declare(term, name, @type_of(total), 0, summary)
  @request.stages[@stage() - 1].totals.push(total)
}

pub fn Caller.add_answer(edit self, place: Place) { @ask(@any_total(Summary.all), place) }

pub fn Caller.ask(edit self, answer: Total, place: Place) {
  handle = @handle(place)
  (name, summary, source) = (@any_name("a", answer.id), answer.summary, @term(answer.subject))
  faults = refusals.of_answer(@request, name, answer, place)
  term = @attempt(faults, query => summarize(edit query, name, summary, source, handle)) else return
  @declare(term, name, @type_of(answer), place.part, summary)
  @part(place.part).answers.push(answer)
}

pub fn Caller.add_side_sort(edit self, place: Place) { @sort_side_by(@any_subject(), place) }

pub fn Caller.sort_side_by(edit self, subject: Subject, place: Place) {
  (descends, handle) = (@one_in(2), @handles[place])
  (faults, term) = (refusals.of_side_sort(@request, subject, place), @term(subject))
  order: Order = if descends { :descending } else { :ascending }
  _ = @attempt(faults, query => query.sort_matches(term, handle, order)) else return
  @part(place.part).sorts.push((subject, descends))
}

pub fn Caller.add_cut(edit self, place: Place) {
  (matches, handle) = (@rng.below(4), @handles[place])
  _ = @attempt(refusals.of_cut(@request, place), query => query.cut_matches(matches, handle))
    else return
  @part(place.part).cut = matches
}

// Often keeps the last keys, since that's when totals are carried. Returns whether it was accepted.
pub fn Caller.add_grouping(edit self) -> Bool {
  var keys = List.filled_by(@rng.below(3), _ => @any_subject())
  if @stage() > 0 and @one_in(2) { keys.extend(@request.stages[@stage() - 1].keys) }
  @group_by(keys)
}

pub fn Caller.group_by(edit self, keys: [Subject]) -> Bool {
  terms = @terms_of(keys)
  _ = @attempt(refusals.of_grouping(@request, keys), query => query.group_by(terms))
    else return false
  @request.stages[@stage()].keys = keys
  @request.stages.push(Stage {})
  true
}

pub fn Caller.add_output(edit self) {
  (name, subject) = (@any_name("c", @request.columns.size), @any_subject())
  (faults, term) = (refusals.of_output(@request, name, subject), @term(subject))
  _ = @attempt(faults, query => query.output(name, term)) else return
  @request.columns[name] = subject
}

pub fn Caller.add_sort(edit self) {
  columns = @request.columns.keys()
  column = columns.get(@rng.below(columns.size + 1)) else "n0"
  descends = @one_in(2)
  order: Order = if descends { :descending } else { :ascending }
  _ = @attempt(refusals.of_sort(@request, column), query => query.sort_by(column, order))
    else return
  @request.sorts.push((column, descends))
}

pub fn Caller.add_limit(edit self) {
  rows = @rng.below(3)
  @query.set_limit(rows)
  @request.limit = rows
}

pub fn Caller.build(edit self) -> Statement? {
  @attempt(refusals.of_build(@request), query => query.build())
}

// Now and then it returns something that isn't a node.
pub fn Caller.any_node(edit self) -> Int {
  is_careless = @one_in(50)
  nodes = List
    .filled_by(@terms.size, id => id)
    .filter(id => is_careless or @request.variables[id].kind is :node(_))
  nodes[@rng.below(nodes.size)]
}

pub fn Caller.start_part(edit self, is_side: Bool) -> Place {
  place = Place { stage: @stage(), part: @request.stages[@stage()].parts.size }
  @handles[place] = if is_side { @query.side_part() } else { @query.optional_part() }
  @request.stages[@stage()].parts.push(Part { is_side })
  place
}
