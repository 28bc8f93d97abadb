// Puts a random caller's calls together into whole queries.
import graph_query { Statement }
import ./caller { Caller }
import ./model { Subject, Summary, Total }
import ./refusals { Place }

// Each generator has its own way of filling the stages, and they all end alike. They try to add so
// many columns for each term, may sort the result, and may set a limit on one query in so many.
pub table Generator | columns_per_term: Int | is_sorted: Bool | limits_one_in: Int? {
  anything          | 1                     | true            | 3
  totals            | 2                     | true            | none
  side_parts        | 1                     | true            | 5
  floats            | 1                     | true            | none
  links             | 1                     | false           | none
  unsteady_answers  | 1                     | false           | none
}

// Returns none if `build` refuses the query, as it should.
pub fn any_statement(edit caller: Caller, generator: Generator) -> Statement? {
  match generator {
    :anything => caller.add_anything()
    :totals => caller.add_many_totals()
    :side_parts => caller.add_many_side_parts()
    :floats => caller.add_many_floats()
    :links => caller.add_many_links()
    :unsteady_answers => caller.add_unsteady_groups()
  }

  for _ in 0..generator.columns_per_term * caller.terms.size { caller.add_output() }
  if generator.is_sorted {
    for _ in 0..caller.rng.below(3) { caller.add_sort() }
  }

  if generator.limits_one_in is some(n) and caller.one_in(n) { caller.add_limit() }
  caller.build()
}

fn Caller.fill_stage(edit self) {
  for _ in 0..@rng.below(3) { _ = @start_part(is_side: false) }

  for _ in 0..@rng.below(if @stage() == 0 { 4 } else { 2 }) { @add_node(@any_place()) }

  // Most pairs of nodes can't be linked, so links get more tries than filters.
  for _ in 0..@rng.below(14) {
    if @one_in(4) {
      @add_filter()
    } else {
      (from, to) = (@any_node(), @any_node())
      if from != to or @one_in(5) { @add_link(from, to) }
    }

    // A total may now be too late, and a column may be dropped by a later stage.
    if @one_in(10) { @add_total() }
    if @one_in(100) { @add_output() }
  }
}

fn Caller.add_anything(edit self) {
  while @terms.is_empty() { @add_node(none) }
  @fill_stage()
  for _ in 0..@rng.below(5) {
    if not @add_grouping() { continue }
    for _ in 0..@rng.below(4) { @add_total() }
    @fill_stage()
  }
}

// Other queries seldom get as far as using a list that has several items. These match little else,
// and then group, total and filter over and over.
fn Caller.add_many_totals(edit self) {
  while @terms.size < 2 { @add_node(none) }
  @add_link(0, 1)
  for _ in 0..2 + @rng.below(3) {
    if not @add_grouping() { continue }
    for _ in 0..6 { @add_total() }
    for _ in 0..@rng.below(4) { @add_filter() }
  }
}

// Adds a node and some links and filters to a new part. It's now and then left empty.
fn Caller.fill_part(edit self, is_side: Bool) -> Place {
  place = @start_part(is_side)
  if @one_in(15) { return place }
  if not @one_in(5) { @add_node(place) }
  for _ in 0..@rng.below(5) {
    (near, far) = (@any_id(), if @one_in(2) { @terms.size - 1 } else { @any_id() })
    if near == far { continue }
    if @one_in(2) { @add_link(near, far, place) } else { @add_link(far, near, place) }
  }

  for _ in 0..@rng.below(3) {
    @add_filter(if @one_in(4) { none } else { place })
  }

  place
}

fn Caller.add_side_part(edit self) {
  place = @fill_part(is_side: true)
  if @one_in(2) {
    for _ in 0..@rng.below(4) { @add_side_sort(place) }
    if @one_in(2) { @add_cut(place) }
  }

  if @one_in(20) { return }
  for _ in 0..2 + @rng.below(3) { @add_answer(place) }
}

// Makes any call on any of the parts, which may be closed by now, or may have been filtered on.
fn Caller.revisit_part(edit self) {
  place = @any_place() else return
  match @rng.below(8) {
    0 => @add_node(place)
    1 => @add_link(@any_node(), @any_node())
    2 => @add_side_sort(place)
    3 => @add_cut(place)
    else => @add_answer(place)
  }
}

fn Caller.add_many_side_parts(edit self) {
  @is_careful = true
  while @terms.size < 1 + @rng.below(2) { @add_node(none) }
  if @terms.size > 1 { @add_link(0, 1) }
  for round in 0..1 + @rng.below(3) {
    if round > 0 and @add_grouping() {
      for _ in 0..@rng.below(4) { @add_total() }
    }

    for _ in 0..@rng.below(4) {
      if @one_in(4) { _ = @fill_part(is_side: false) } else { @add_side_part() }
    }

    for _ in 0..@rng.below(6) {
      if @one_in(2) { @add_filter() } else { @revisit_part() }
    }
  }
}

// Other queries seldom total a float, or carry what depends on one. These ask side questions, group
// and total over and over.
fn Caller.add_many_floats(edit self) {
  @is_careful = true
  while @terms.size < 2 { @add_node(none) }
  for _ in 0..2 + @rng.below(2) {
    for _ in 0..2 {
      place = @start_part(is_side: true)
      while @part(place.part).labels.is_empty() { @add_node(place) }
      if @one_in(2) { @add_filter(place) }
      while @part(place.part).answers.size < 3 { @add_answer(place) }
    }

    if @one_in(3) { @add_filter() }
    if not @add_grouping() { continue }
    for _ in 0..@rng.below(6) { @add_total() }
  }
}

// Other queries' side parts seldom read several links. These have many, some of them as keys.
fn Caller.add_many_links(edit self) {
  @is_careful = true
  while @terms.size < 2 { @add_node(none) }
  for round in 0..1 + @rng.below(3) {
    if round > 0 and @group_by(@any_keys() + @any_keys()) { @add_total() }
    @fill_stage()
    for _ in 0..@rng.below(3) { @add_side_part() }
  }
}

// Adds a side part whose matches often depend on an earlier answer, and which often has an average
// or a cut.
fn Caller.add_unsteady_part(edit self) {
  readable = @readable()
  numbers = readable.filter(subject => @request.type_of(subject) is :integer | :float)
  answers = numbers.filter(subject => @request.variables[subject.id].is_answer())
  place = @start_part(is_side: true)
  own = @add_own_node(place)
  if @one_in(3) { @add_link(@any_node(), own.id, place) }
  if @rng.choice(if @one_in(2) { answers } else { numbers }) is some(other) and not @one_in(3) {
    @add_rule(:same(own, other), @term(own).equals(@term(other)), place)
  }

  // Sorting by another node leaves the first one's matches tied.
  if @one_in(3) {
    @sort_side_by(@add_own_node(place), place)
    @add_cut(place)
  }

  while @part(place.part).answers.size < 2 {
    summary = if @one_in(3) { Summary.average } else { @any_summary(Summary.all) }
    subject = if @one_in(6) { @rng.choice(readable) else own } else { own }
    of_floats = @request.type_of(subject) == :float
    @ask(Total { id: @terms.size, summary, subject, of_floats }, place)
  }
}

// Tries until a node is accepted, and returns its property.
fn Caller.add_own_node(edit self, place: Place) -> Subject {
  id = @terms.size
  while @terms.size == id { @add_node(place) }
  Subject { id, is_x: true }
}

// Adds stages whose answers may differ between rows that hand their side parts the same values.
pub fn add_unsteady_stages(edit caller: Caller) {
  caller.is_careful = true
  while caller.terms.size < 2 { caller.add_node(none) }
  for round in 0..1 + caller.rng.below(3) {
    if round > 0 and caller.group_by(caller.any_keys()) {
      for _ in 0..1 + caller.rng.below(3) { caller.add_total() }
      if caller.one_in(5) { caller.add_filter() }
      caller.add_node(none)
    }

    for _ in 0..1 + caller.rng.below(2) { caller.add_unsteady_part() }
  }
}

fn Caller.add_unsteady_groups(edit self) {
  add_unsteady_stages(edit self)
  if @group_by(@any_keys()) { @add_total() }
}
