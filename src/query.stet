// The calls that build a query. Each one checks all that it's given before it changes anything.
import ./conditions { Condition }
import ./cypher { Statement }
import ./grouping { begin_stage, check_keys }
import ./layout { lay_out, nothing_is_lacking }
import ./names { check_name }
import ./paths { Edge }
import ./picking { picking_splits_no_group }
import ./placement
import ./plan {
  Aggregate, Order, Origin, Part, Plan, Reading, Role, Sort, Total, UnnamedLink, Variable,
  main_part,
}
import ./problem { Problem, Signature }
import ./resolving {
  check_comparable, is_readable, resolve_condition, resolve_for_part, resolve_in_stage,
  resolve_term,
}
import ./rules {
  adds_no_links, comes_in_time, describes, finds_properties, groups_are_kept, has_link,
  has_right_column, holds_own_links, holds_own_roles, is_answered, is_grouped_by, is_not_optional,
  keeps_all, keeps_groups, keys_hold_properties, keys_of, knows_origins, knows_totals, links_in,
  matches, merges_no_groups, reads_in_order, reads_in_scope, reads_nothing_optional, totals_of,
}
import ./schema { Schema }
import ./terms { Term }
import ./totals { total_variable }

pub type Query {
  schema: Schema,
  plan: Plan = Plan {},

  // Each variable that a caller has a handle for is in one of these.
  given_names: Map<Text, Size> = Map(),
  unnamed_links: Map<UnnamedLink, Size> = Map(),

  outputs: Map<Text, Term> = Map(),
}
  claim not @plan.stages.is_empty()

  // Only a main part's filter can discard a row, and none of those reads anything that's optional.
  claim every stage in @plan.stages {
    stage.parts.size > main_part
      and not stage.parts[main_part].is_side
      and reads_nothing_optional(stage.parts[main_part], @plan)
  }

  // That includes an answer whose side part uses something optional, however indirectly.
  claim every at, stage in @plan.stages {
    every number, part in stage.parts {
      if not part.answers.is_empty() {
        part.is_side
          and (@plan.optional_sides.has(Origin { stage: at, part: number })
            or reads_nothing_optional(part, @plan))
      }
    }
  }

  // No part uses a later one, or another's private nodes and links.
  claim knows_origins(@plan)
  claim reads_in_order(@plan)

  // Nor can a key, a total or a column use those, since they only read what's in scope.
  claim every at, stage in @plan.stages {
    (every id in stage.scope {
      @plan.variables.get(id) is some(variable) and variable.role != :private
    })
      and every number, part in stage.parts {
        holds_own_roles(part, Origin { stage: at, part: number }, @plan.variables)
      }
  }

  // A side part is only cut if it's sorted, and only answers if it has something to match.
  claim every stage in @plan.stages {
    every part in stage.parts {
      (part.cut is none or not part.sorts.is_empty())
        and (part.answers.is_empty() or not part.is_empty())
    }
  }

  // Every link is stored once, in the part that its variable says.
  claim every at, stage in @plan.stages {
    every number, part in stage.parts {
      holds_own_links(part, Origin { stage: at, part: number }, @plan.variables)
    }
  }

  // A node is known by its name, so links whose nodes have the same names join the same nodes.
  claim every id, variable in @plan.variables {
    if variable.kind is :node(_) and variable.property is none {
      @given_names.get(variable.name) == id
    }
  }

  // A link is only taken for a repeat of one that's stored, has no name, and is otherwise the same.
  claim every link, id in @unnamed_links {
    @given_names.get(link.from) is some(from)
      and @given_names.get(link.to) is some(to)
      and has_link(@plan, link.origin, id, from, link.relationship, to)
      and not @plan.variables[id].is_named
  }

  // Every link that has no name is known, so a repeat of it is never stored.
  claim every stage in @plan.stages {
    every part in stage.parts {
      every edge in part.edges {
        variable = @plan.variables[edge.id]
        if not variable.is_named {
          variable.unnamed_link is some(link)
            and describes(link, edge, @plan.variables)
            and @unnamed_links.get(link) == edge.id
        }
      }
    }
  }

  // A property that's grouped by has its own variable, so it's never taken for its owner or for
  // another property, whether as a key or where it's read later.
  claim every stage in @plan.stages { keys_hold_properties(keys_of(stage), @plan.variables) }
  claim finds_properties(@plan)

  // A stage only ends once each side part that has anything in it has an answer.
  claim every at, stage in @plan.stages { at == @plan.stages.size - 1 or is_answered(stage) }

  // Nothing that can be carried into a stage changes its groups.
  claim every at in 0..@plan.stages.size { keeps_groups(@plan, at) }

  // That disregards rounding and implied keys, which `build` allows for by knowing what each total
  // depends on.
  claim knows_totals(@plan)

  // A stage only reads what it has, or what can be carried to it.
  claim every at in 0..@plan.stages.size { reads_in_scope(@plan.stages, at) }

  // No call removes or alters a node, link, filter, key, total, answer or side part's sort, or
  // changes what a side part matches once it has an answer. Only `link` adds a link.
  claim every pub method { keeps_all(old @plan, @plan) }
  claim every pub method except [link] { adds_no_links(old @plan, @plan) }

  // A call that's refused changes nothing.
  claim every pub method {
    if fails { identical(self, old self) }
  }

// Stands for an optional or side part. Like a Term, it's only for the query that returned it.
pub type PartHandle { stage: Int, number: Size, is_side: Bool }

pub fn Query.new(take schema: Schema) -> Query { Query { schema } }

// Starts an optional part. It matches as a whole or not at all, and where it doesn't, the row is
// kept with nulls for its nodes and links. It can use the nodes of the parts that came before it.
pub fn Query.optional_part(edit self) -> PartHandle { @start_part(is_side: false) }

// Starts a side part, which is matched by itself for each row, and gives answers and no rows. Add
// its nodes, links and filters, and then pass it to `has_match` or to a total for each answer.
pub fn Query.side_part(edit self) -> PartHandle { @start_part(is_side: true) }

// Adds a node that has this label, to the main part or to the one that's given. The name is its
// variable in the text.
pub fn Query.node(edit self, name: Str, label: Str, part: PartHandle? = none) -> ignorable Term
    fails Problem {
  claim if succeeds {
    origin = Origin { stage: @plan.stages.size - 1, part: part?.number else main_part }
    @plan.variables[result.variable].origin == origin
      and @plan.stages[origin.stage].parts[origin.part].nodes.has(result.variable)
  }

  @check_new_name(name)
  properties = @schema.node_properties(label)
  origin = @place([], part)
  node = declare(edit @plan, edit @given_names, Variable {
    name,
    is_named: true,
    kind: :node(label),
    properties,
    origin,
    role: @role_in(origin),
  })

  @plan.current().parts[origin.part].nodes.push(node.variable)
  node
}

// Adds a relationship that points from one node to another, and returns it. Adding the same link
// again returns the same relationship. To ask for two between the same nodes, give them names.
//
// Unless a part is named, the link goes in the later of its nodes' parts.
pub fn Query.link(
  edit self,
  from: Term,
  relationship: Str,
  to: Term,
  part: PartHandle? = none,
  name: Str? = none,
) -> ignorable Term fails Problem {
  // The current stage then has this link, in the part that was named or else its nodes' later one.
  claim if succeeds {
    origin = Origin {
      stage: @plan.last_stage(),
      part: part?.number else placement.home(old @plan, [from.variable, to.variable]),
    }

    has_link(@plan, origin, result.variable, from.variable, relationship, to.variable)
      and @plan.variables[result.variable].is_named == (name is not none)
  }

  // A link that has a name is always a new one, and no other link is added.
  claim if succeeds and name is some(given) {
    result.variable == (old @plan).variables.size and @plan.variables[result.variable].name == given
  }

  claim every at, stage in @plan.stages {
    every number, each in stage.parts {
      every edge in each.edges {
        links_in(old @plan, at, number).has(edge) or (succeeds and edge.id == result.variable)
      }
    }
  }

  if name is some(given) { @check_new_name(given) }
  signature = Signature { from: @label_of(from), relationship, to: @label_of(to) }
  properties = @schema.link_properties(signature)
  origin = @place([from.variable, to.variable], part)

  // This step spares the proof that the part can read both nodes a much longer search.
  prove every id in [from.variable, to.variable] {
    home = @plan.current().parts[origin.part]
    @plan.current().scope.has(id) or (home.is_side and matches(home, id))
  }

  unnamed_link: UnnamedLink? = if name is none {
    UnnamedLink { relationship, origin, from: from.name, to: to.name }
  } else {
    none
  }

  if unnamed_link is some(wanted) and @unnamed_links.get(wanted) is some(earlier) {
    return term_for(@plan, earlier)
  }

  link = declare(edit @plan, edit @given_names, Variable {
    name: name else relationship,
    is_named: name is not none,
    unnamed_link,
    kind: :relationship(relationship),
    properties,
    origin,
    role: @role_in(origin),
  })

  @plan.current().parts[origin.part].edges
    .push(Edge { id: link.variable, from: from.variable, to: to.variable })

  if unnamed_link is some(added) { @unnamed_links[added] = link.variable }

  // The prover can find this for itself, but only at the edge of its limits.
  proof groups_are_kept(old @plan, @plan)
  link
}

// Keeps only the matches that pass a condition. Unless a part is named, the filter goes with the
// latest part that it reads. On an optional part or a side part, it only decides what that part
// matches. An answer doesn't count as reading its side part, so a filter on one discards rows.
pub fn Query.filter(edit self, take condition: Condition, part: PartHandle? = none) fails Problem {
  // The filter is added to the part that was named, or else to the latest one that it reads.
  spec last = (old @plan).stages.size - 1
  claim if succeeds {
    any resolve_condition returned (wanted, _) {
      number = part?.number else placement.home(old @plan, wanted.variables())
      identical(
        @plan.stages[last].parts[number].filters,
        (old @plan).stages[last].parts[number].filters + [wanted],
      )
    }
  }

  (filter, homes) = resolve_condition(@plan, condition)

  // Moving a test of the main part into an optional one would let through the rows that it was
  // meant to stop, so the caller has to ask for that.
  if part is none and homes.size > 1 { fail :ambiguous_filter }
  origin = @place(filter.variables(), part)
  @plan.current().parts[origin.part].filters.push(filter)
}

// Sorts a side part's matches, and so its lists. Each further call breaks the ties that are left.
pub fn Query.sort_matches(edit self, term: Term, side_part: PartHandle, order: Order = :ascending)
    fails Problem {
  if not side_part.is_side { fail :not_a_side_part }
  source = resolve_for_part(@plan, term)
  check_comparable(@plan, source.variable)
  origin = @place([source.variable], side_part)
  @plan.current().parts[origin.part].sorts.push(Sort { source, order })
}

// Keeps only the first matches of a side part that's been sorted. Its answers are all of those.
pub fn Query.cut_matches(edit self, matches: Size, side_part: PartHandle) fails Problem {
  if not side_part.is_side { fail :not_a_side_part }
  origin = @place([], side_part)
  edit part = @plan.current().parts[origin.part]
  if part.sorts.is_empty() { fail :cut_without_sort }
  part.cut = matches
}

// Ends the current stage, and begins one that has a row for each distinct value of the keys. With
// no keys, it has exactly one row. The totals that follow are of these groups.
//
// The new stage can read the keys, any earlier total whose own keys are among them, and an uncut
// side part's answers, other than lists, if they determine all that it uses. Anything else could
// change the groups, and is refused where it's read.
//
// A key that's an answer never splits a group if the other keys determine all that its side part
// uses, however its floats are added and its ties fall. The group has one of its rows' values.
pub fn Query.group_by(edit self, keys: [Term]) fails Problem {
  claim if succeeds {
    @plan.stages.size == (old @plan).stages.size + 1
      and is_grouped_by(
        @plan.stages[@plan.stages.size - 1],
        keys.map(key => resolve_term(old @plan, key)),
      )
  }

  claim if succeeds { merges_no_groups(@plan, @plan.stages.size - 1) }

  @check_stage_is_complete()
  sources = keys.map(key => resolve_term(@plan, key))
  check_keys(@plan, sources)
  prove every source in sources {
    @plan.stages[@plan.stages.size - 1].scope.has(source.variable)
  }

  begin_stage(edit @plan, sources)
  proof groups_are_kept(old @plan, @plan)
}

// Says whether a side part has a match. Its first answer closes it to all but more answers.
pub fn Query.has_match(edit self, name: Str, side_part: PartHandle) -> Term fails Problem {
  @answer(name, :has_match, none, side_part)
}

// Counts the rows in each group. Given a side part, this and the other totals are of its matches
// instead, and are among its answers.
pub fn Query.count_rows(edit self, name: Str, side_part: PartHandle? = none) -> Term fails Problem {
  @summarize(name, :count, none, side_part)
}

// Counts the rows in each group in which the term isn't null.
pub fn Query.count(edit self, name: Str, term: Term, side_part: PartHandle? = none) -> Term
    fails Problem {
  @summarize(name, :count, term, side_part)
}

// Counts the term's different values in each group. Use this when other links repeat its rows.
pub fn Query.count_distinct(edit self, name: Str, term: Term, side_part: PartHandle? = none) -> Term
    fails Problem {
  @summarize(name, :count_distinct, term, side_part)
}

// Lists the term's values in each group, without the nulls. They're in no particular order, unless
// a side part sorts them, and even then ties aren't. So the list can be returned and searched, but
// a use whose answer would depend on its order is refused.
pub fn Query.collect(edit self, name: Str, term: Term, side_part: PartHandle? = none) -> Term
    fails Problem {
  @summarize(name, :collect, term, side_part)
}

// The same, without repeats.
pub fn Query.collect_distinct(
  edit self,
  name: Str,
  term: Term,
  side_part: PartHandle? = none,
) -> Term fails Problem {
  @summarize(name, :collect_distinct, term, side_part)
}

// Adds up an integer's or a float's values in each group, without the nulls. A value that's
// repeated is added each time. The sum has the term's type, and is zero if there are no values.
pub fn Query.sum(edit self, name: Str, term: Term, side_part: PartHandle? = none) -> Term
    fails Problem {
  @summarize(name, :sum, term, side_part)
}

// Averages those values. The average is a float, and is null if there are none.
pub fn Query.average(edit self, name: Str, term: Term, side_part: PartHandle? = none) -> Term
    fails Problem {
  @summarize(name, :average, term, side_part)
}

// Finds the least of an integer's, a float's or a text's values in each group, without the nulls.
// It has the term's type, and is null if there are no values.
pub fn Query.least(edit self, name: Str, term: Term, side_part: PartHandle? = none) -> Term
    fails Problem {
  @summarize(name, :least, term, side_part)
}

// The same, for the greatest.
pub fn Query.greatest(edit self, name: Str, term: Term, side_part: PartHandle? = none) -> Term
    fails Problem {
  @summarize(name, :greatest, term, side_part)
}

// Adds a column to the result. It's read at the end of the query, whenever it's added.
pub fn Query.output(edit self, column: Str, term: Term) fails Problem {
  check_name(column)
  if @outputs.has(column) { fail :duplicate_name(column) }
  _ = resolve_term(@plan, term)
  @outputs[column] = term
}

// Sorts the result by a column that's been added. Each further call breaks the ties that are left.
pub fn Query.sort_by(edit self, column: Str, order: Order = :ascending) fails Problem {
  term = @outputs.get(column) else fail :unknown_column(column)
  check_comparable(@plan, term.variable)
  @plan.sorts.push((column, order))
}

// Sets the most rows that the result may have. It applies last, after any sorting.
pub fn Query.set_limit(edit self, rows: Size) { @plan.limit = rows }

// Writes the query. It can still be added to, and built again.
pub fn Query.build(self) -> Statement fails Problem {
  // What's written is this query's plan and columns, in a layout that has to follow them.
  claim if succeeds {
    last cypher.write returned written and identical(written, result)
  }

  claim before cypher.write(plan, _, outputs) {
    identical(plan, @plan)
      and (every column, _ in outputs { @outputs.has(column) })
      and every column, term in @outputs {
        resolve_term(@plan, term) returns reading and outputs.get(column) == reading
      }
  }

  // The text leaves out a side part that has no answer, which is only right if it has no links.
  claim if succeeds {
    every stage in @plan.stages { is_answered(stage) }
  }

  if @outputs.is_empty() { fail :no_columns }
  @check_stage_is_complete()
  var outputs = Map<Text, Reading>()
  for column, term in @outputs {
    invariant every _, reading in outputs {
      @plan.stages[@plan.stages.size - 1].scope.has(reading.variable)
    }

    invariant every done, _ in outputs { @outputs.has(done) }
    invariant every done, given in @outputs {
      _rest.has(done)
        or (resolve_term(@plan, given) returns reading and outputs.get(done) == reading)
    }

    outputs[column] = resolve_term(@plan, term)
  }

  layout = lay_out(@plan, outputs.values())
  proof nothing_is_lacking(layout, @plan, outputs.values())
  proof picking_splits_no_group(layout.unsteady, @plan)
  cypher.write(@plan, layout, outputs)
}

fn Query.start_part(edit self, is_side: Bool) -> PartHandle {
  part = PartHandle { stage: @plan.last_stage(), number: @plan.current().parts.size, is_side }
  @plan.current().parts.push(Part { is_side })
  part
}

fn Query.check_stage_is_complete(self) fails Problem {
  stage = @plan.current()
  if stage.grouping is some(grouping) and grouping.keys.is_empty() and grouping.totals.is_empty() {
    fail :empty_grouping
  }

  if stage.parts.any(part => part.awaits_answer()) { fail :unanswered_side_part }
  if stage.parts[main_part + 1..].any(part => part.is_empty() and not part.filters.is_empty()) {
    fail :filter_on_empty_part
  }
}

fn Query.summarize(
  edit self,
  name: Str,
  aggregate: Aggregate,
  term: Term?,
  part: PartHandle?,
) -> Term fails Problem {
  if part is some(side) {
    @answer(name, aggregate, term, side)
  } else {
    @total(name, aggregate, term)
  }
}

fn Query.total(edit self, name: Str, aggregate: Aggregate, term: Term?) -> Term fails Problem {
  spec last = (old @plan).stages.size - 1

  // A total is never accepted where it would miss the rows of a node or a link, in any part.
  claim if succeeds {
    every part in @plan.stages[last].parts { part.nodes.is_empty() and part.edges.is_empty() }
  }

  // The grouping gets this total, of the term that was given.
  claim if succeeds {
    totals_of(@plan.stages[last]).last() is some(added)
      and added.variable == result.variable
      and added.aggregate == aggregate
      and has_right_column(old @plan, @plan, added)
      and if term is some(given) {
        added.source == resolve_in_stage(old @plan, last - 1, given)
      } else {
        added.source is none
      }
  }

  @check_new_name(name)

  // A total wouldn't see the rows of newer links, so the caller has probably left out a group_by.
  if @plan.current().grouping is none or not @plan.current().parts.all(part => part.is_empty()) {
    fail :no_grouping
  }

  stage = @plan.last_stage()
  source = term.map(given => resolve_in_stage(@plan, stage - 1, given))
  variable = total_variable(@plan, name, aggregate, source, Origin { stage, part: main_part })
  total = declare(edit @plan, edit @given_names, variable)
  edit grouping = @plan.current().grouping else panic("that was checked above")
  grouping.totals.push(Total { variable: total.variable, aggregate, source })
  total
}

fn Query.answer(edit self, name: Str, aggregate: Aggregate, term: Term?, part: PartHandle) -> Term
    fails Problem {
  // The side part gets this one answer, of the term that was given.
  spec before = (old @plan).stages[part.stage].parts[part.number]
  claim if succeeds {
    after = @plan.stages[part.stage].parts[part.number]
    after.answers.size == before.answers.size + 1
      and after.answers.last() is some(added)
      and added.variable == result.variable
      and added.aggregate == aggregate
      and has_right_column(old @plan, @plan, added)
      and if term is some(given) {
        added.source == resolve_for_part(old @plan, given)
      } else {
        added.source is none
      }
  }

  @check_new_name(name)
  if not part.is_side { fail :not_a_side_part }
  @check_handle(part)
  origin = Origin { stage: part.stage, part: part.number }
  if @plan.current().parts[origin.part].is_empty() { fail :empty_side_part }
  source = term.map(given => resolve_for_part(@plan, given))

  // `Query.place` would refuse a side part that has an answer, but it's still open to more of them.
  if source is some(reading) { placement.check_use(@plan, reading.variable, origin.part) }
  variable = total_variable(@plan, name, aggregate, source, origin)
  optional_sides = placement.newly_optional(@plan, origin, source)
  @plan.optional_sides.add_all(optional_sides)
  answer = declare(edit @plan, edit @given_names, variable)
  @plan.current().parts[origin.part].answers
    .push(Total { variable: answer.variable, aggregate, source })

  proof groups_are_kept(old @plan, @plan)
  answer
}

fn Query.check_new_name(self, name: Str) fails Problem {
  check_name(name)
  if @given_names.has(name) { fail :duplicate_name(name) }
}

// This isn't a method, since a query's claims don't hold until the variable has its place.
fn declare(edit plan: Plan, edit given_names: Map<Text, Size>, take variable: Variable) -> Term {
  if variable.is_named { given_names[variable.name] = plan.variables.size }
  id = plan.declare(variable)
  term_for(plan, id)
}

fn term_for(plan: Plan, id: Size) -> Term {
  variable = plan.variables[id]
  Term { variable: id, name: variable.name, unnamed_link: variable.unnamed_link }
}

// Returns the place for something that uses these variables.
fn Query.place(self, variables: [Int], part: PartHandle?) -> Origin fails Problem {
  claim if succeeds {
    result.stage == @plan.stages.size - 1
      and result.part == (part?.number else placement.home(@plan, variables))
      and @plan.stages[result.stage].parts.get(result.part) is some(found)
      and found.answers.is_empty()
  }

  claim if succeeds {
    every id in variables { comes_in_time(@plan.variables, id, result) }
  }

  claim if succeeds and result.part == main_part {
    every id in variables { is_not_optional(@plan, id) }
  }

  if part is some(named) { @check_handle(named) }
  number = placement.place(@plan, variables, part?.number)
  if not @plan.current().parts[number].answers.is_empty() { fail :closed_side_part }
  Origin { stage: @plan.last_stage(), part: number }
}

fn Query.check_handle(self, part: PartHandle) fails Problem {
  stage = @plan.last_stage()
  if part.stage < stage { fail :from_earlier_stage }
  if part.stage > stage or @plan.current().parts.get(part.number)?.is_side != part.is_side {
    fail :from_another_query(if part.is_side { "the side part" } else { "the optional part" })
  }
}

// Returns the role of a node or a link that's matched there.
fn Query.role_in(self, origin: Origin) -> Role {
  if @plan.stages[origin.stage].parts[origin.part].is_side { :private } else { :ordinary }
}

fn Query.label_of(self, term: Term) -> Text fails Problem {
  claim if succeeds { is_readable(@plan, term.variable) }
  claim if succeeds {
    @given_names.get(term.name) == term.variable
      and @plan.variables.get(term.variable) is some(variable)
      and variable.name == term.name
  }

  kind = @plan.type_of(resolve_for_part(@plan, term))
  ([], :node(label)) = (term.properties, kind) else fail :not_a_node("{term}")
  label
}
