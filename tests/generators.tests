// Puts a random caller's calls together into whole queries.
import graph_query { Statement }
import ./caller { Caller }
import ./model { Subject, Summary, Total }
import ./refusals { Place }

fn Caller.fill_stage(edit self) {
  for _ in 0..@rng.below(3) { _ = @start_part(is_side: false) }

  for _ in 0..@rng.below(if @stage() == 0 { 4 } else { 2 }) { @add_node(@any_place()) }

  // Most pairs of nodes can't be linked, so links get more tries than filters.
  for _ in 0..@rng.below(14) {
    if @one_in(4) {
      @add_filter()
    } else {
      (from, to) = (@any_node(), @any_node())
      if from != to or @one_in(5) { @add_link(from, to) }
    }

    // A total may now be too late, and a column may be dropped by a later stage.
    if @one_in(10) { @add_total() }
    if @one_in(100) { @add_output() }
  }
}

pub fn any_statement(edit caller: Caller) -> Statement? {
  while caller.terms.is_empty() { caller.add_node(none) }
  caller.fill_stage()
  for _ in 0..caller.rng.below(5) {
    if not caller.add_grouping() { continue }
    for _ in 0..caller.rng.below(4) { caller.add_total() }
    caller.fill_stage()
  }

  for _ in 0..caller.terms.size { caller.add_output() }
  for _ in 0..caller.rng.below(3) { caller.add_sort() }
  if caller.one_in(3) { caller.add_limit() }
  caller.attempt(refusals.of_build(caller.request), query => query.build())
}

// Other queries seldom get as far as using a list that has several items. These match little else,
// and then group, total and filter over and over.
pub fn any_statement_of_totals(edit caller: Caller) -> Statement? {
  while caller.terms.size < 2 { caller.add_node(none) }
  caller.add_link(0, 1)
  for _ in 0..2 + caller.rng.below(3) {
    if not caller.add_grouping() { continue }
    for _ in 0..6 { caller.add_total() }
    for _ in 0..caller.rng.below(4) { caller.add_filter() }
  }

  for _ in 0..2 * caller.terms.size { caller.add_output() }
  for _ in 0..caller.rng.below(3) { caller.add_sort() }
  caller.attempt(refusals.of_build(caller.request), query => query.build())
}

// Adds a node and some links and filters to a new part. It's now and then left empty.
fn Caller.fill_part(edit self, is_side: Bool) -> Place {
  place = @start_part(is_side)
  if @one_in(15) { return place }
  if not @one_in(5) { @add_node(place) }
  for _ in 0..@rng.below(5) {
    (near, far) = (@any_id(), if @one_in(2) { @terms.size - 1 } else { @any_id() })
    if near == far { continue }
    if @one_in(2) { @add_link(near, far, place) } else { @add_link(far, near, place) }
  }

  for _ in 0..@rng.below(3) {
    @add_filter(if @one_in(4) { none } else { place })
  }

  place
}

fn Caller.add_side_part(edit self) {
  place = @fill_part(is_side: true)
  if @one_in(2) {
    for _ in 0..@rng.below(4) { @add_side_sort(place) }
    if @one_in(2) { @add_cut(place) }
  }

  if @one_in(20) { return }
  for _ in 0..2 + @rng.below(3) { @add_answer(place) }
}

// Makes any call on any of the parts, which may be closed by now, or may have been filtered on.
fn Caller.revisit_part(edit self) {
  place = @any_place() else return
  match @rng.below(8) {
    0 => @add_node(place)
    1 => @add_link(@any_node(), @any_node())
    2 => @add_side_sort(place)
    3 => @add_cut(place)
    else => @add_answer(place)
  }
}

pub fn any_statement_with_side_parts(edit caller: Caller) -> Statement? {
  caller.is_careful = true
  while caller.terms.size < 1 + caller.rng.below(2) { caller.add_node(none) }
  if caller.terms.size > 1 { caller.add_link(0, 1) }
  for round in 0..1 + caller.rng.below(3) {
    if round > 0 and caller.add_grouping() {
      for _ in 0..caller.rng.below(4) { caller.add_total() }
    }

    for _ in 0..caller.rng.below(4) {
      if caller.one_in(4) { _ = caller.fill_part(is_side: false) } else { caller.add_side_part() }
    }

    for _ in 0..caller.rng.below(6) {
      if caller.one_in(2) { caller.add_filter() } else { caller.revisit_part() }
    }
  }

  for _ in 0..caller.terms.size { caller.add_output() }
  for _ in 0..caller.rng.below(3) { caller.add_sort() }
  if caller.one_in(5) { caller.add_limit() }
  caller.attempt(refusals.of_build(caller.request), query => query.build())
}

// Other queries seldom total a float, or carry what depends on one. These ask side questions, group
// and total over and over.
pub fn any_statement_of_floats(edit caller: Caller) -> Statement? {
  caller.is_careful = true
  while caller.terms.size < 2 { caller.add_node(none) }
  for _ in 0..2 + caller.rng.below(2) {
    for _ in 0..2 {
      place = caller.start_part(is_side: true)
      while caller.part(place.part).labels.is_empty() { caller.add_node(place) }
      if caller.one_in(2) { caller.add_filter(place) }
      while caller.part(place.part).answers.size < 3 { caller.add_answer(place) }
    }

    if caller.one_in(3) { caller.add_filter() }
    if not caller.add_grouping() { continue }
    for _ in 0..caller.rng.below(6) { caller.add_total() }
  }

  for _ in 0..caller.terms.size { caller.add_output() }
  for _ in 0..caller.rng.below(3) { caller.add_sort() }
  caller.attempt(refusals.of_build(caller.request), query => query.build())
}

// Other queries' side parts seldom read several links. These have many, some of them as keys.
pub fn any_statement_of_links(edit caller: Caller) -> Statement? {
  caller.is_careful = true
  while caller.terms.size < 2 { caller.add_node(none) }
  for round in 0..1 + caller.rng.below(3) {
    if round > 0 and caller.group_by(caller.any_keys() + caller.any_keys()) { caller.add_total() }
    caller.fill_stage()
    for _ in 0..caller.rng.below(3) { caller.add_side_part() }
  }

  for _ in 0..caller.terms.size { caller.add_output() }
  caller.attempt(refusals.of_build(caller.request), query => query.build())
}

// Adds a side part whose matches often depend on an earlier answer, and which often has an average
// or a cut.
fn Caller.add_unsteady_part(edit self) {
  readable = @readable()
  numbers = readable.filter(subject => @request.type_of(subject) is :integer | :float)
  answers = numbers.filter(subject => @request.variables[subject.id].is_answer())
  place = @start_part(is_side: true)
  own = @add_own_node(place)
  if @one_in(3) { @add_link(@any_node(), own.id, place) }
  if @rng.choice(if @one_in(2) { answers } else { numbers }) is some(other) and not @one_in(3) {
    @add_rule(:same(own, other), @term(own).equals(@term(other)), place)
  }

  // Sorting by another node leaves the first one's matches tied.
  if @one_in(3) {
    @sort_side_by(@add_own_node(place), place)
    @add_cut(place)
  }

  while @part(place.part).answers.size < 2 {
    summary = if @one_in(3) { Summary.average } else { Summary.all[@rng.below(Summary.all.size)] }
    subject = if @one_in(6) { @rng.choice(readable) else own } else { own }
    of_floats = @request.type_of(subject) == :float
    @ask(Total { id: @terms.size, summary, subject, of_floats }, place)
  }
}

// Tries until a node is accepted, and returns its property.
fn Caller.add_own_node(edit self, place: Place) -> Subject {
  id = @terms.size
  while @terms.size == id { @add_node(place) }
  Subject { id, is_x: true }
}

// Adds stages whose answers may differ between rows that hand their side parts the same values.
pub fn add_unsteady_stages(edit caller: Caller) {
  caller.is_careful = true
  while caller.terms.size < 2 { caller.add_node(none) }
  for round in 0..1 + caller.rng.below(3) {
    if round > 0 and caller.group_by(caller.any_keys()) {
      for _ in 0..1 + caller.rng.below(3) { caller.add_total() }
      if caller.one_in(5) { caller.add_filter() }
      caller.add_node(none)
    }

    for _ in 0..1 + caller.rng.below(2) { caller.add_unsteady_part() }
  }
}

pub fn any_statement_of_unsteady_answers(edit caller: Caller) -> Statement? {
  add_unsteady_stages(edit caller)
  if caller.group_by(caller.any_keys()) { caller.add_total() }
  for _ in 0..caller.terms.size { caller.add_output() }
  caller.attempt(refusals.of_build(caller.request), query => query.build())
}
