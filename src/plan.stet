// What a caller has asked for, once it has been checked. Variables are known by their positions.
import ./paths { Edge }
import ./schema { Properties, Type }
import ./values { Value }

// A stage's parts are numbered in the order that they're matched. The main part is first, and the
// rest are optional parts and side parts.
pub const main_part = 0

// Where a variable gets its value. A property that's grouped by keeps the origin of its owner.
pub data Origin { stage: Int, part: Int }

Origin is Ordered

// What tells a link that has no name from every other. It has its nodes' names and not their
// positions, since it's also compared with handles that may come from another query.
pub data UnnamedLink { relationship: Text, origin: Origin, from: Text, to: Text }

UnnamedLink is Ordered

// A stage's rows have its ordinary variables and its answers. A side part's own nodes and links are
// private to it.
pub type Role = ordinary | private | answer

pub data Variable {
  // If the caller gave no name, this is only a hint for making one up.
  name: Text,
  is_named: Bool,
  unnamed_link: UnnamedLink? = none,
  kind: Type,
  properties: Properties = Map(),
  origin: Origin,
  role: Role = :ordinary,

  // The property that it holds, if it was made to group by one.
  property: Reading? = none,

  // How many levels of its list were collected, and so are in no particular order.
  collected_levels: Int = 0,

  // Which kind of total or answer it is, if it's one.
  aggregate: Aggregate? = none,
}

// Says whether it's a node or a link of an optional part, or a grouped property of one.
fn Variable.is_from_optional_part(self) -> Bool { @role == :ordinary and @origin.part != main_part }

// These totals are null when they have no values.
pub fn Variable.may_be_missing(self) -> Bool { @aggregate is some(:average | :least | :greatest) }

// A variable, or a property of one, where the query reads it.
pub data Reading { variable: Int, property: Text? = none }

// A condition, in the order that it's written. Its syntax never comes from the caller.
pub data Filter { pieces: List<Piece> }
pub type Piece = syntax(Text) | reading(Reading) | value(Value)

pub spec fn Filter.reads(self, variable: Int) -> Bool {
  any piece in @pieces { piece is :reading(reading) and reading.variable == variable }
}

pub fn Filter.variables(self) -> List<Int> {
  claim every variable: Int { result.has(variable) == @reads(variable) }
  claim every piece in @pieces {
    if piece is :reading(reading) { result.has(reading.variable) }
  }

  @readings().map(reading => reading.variable)
}

fn Filter.readings(self) -> List<Reading> {
  @pieces.filter_map(piece => if piece is :reading(reading) { reading } else { none })
}

// What one MATCH clause finds. An edge's id is the variable of its relationship.
pub data Part {
  nodes: List<Int> = [],
  edges: List<Edge> = [],
  filters: List<Filter> = [],

  // A side part is matched by itself for each row, and only adds its answers to that row.
  is_side: Bool = false,

  // How its matches are sorted, most important first, and how many of them it then keeps.
  sorts: List<Sort> = [],
  cut: Size? = none,
  answers: List<Total> = [],
}

pub data Sort { source: Reading, order: Order }

pub fn Part.is_empty(self) -> Bool { @nodes.is_empty() and @edges.is_empty() }

pub fn Part.awaits_answer(self) -> Bool {
  @is_side
    and @answers.is_empty()
    and not (@is_empty() and @filters.is_empty() and @sorts.is_empty())
}

// A part reads the nodes that its links join, and whatever it tests, sorts by or totals.
pub spec fn Part.reads(self, variable: Int) -> Bool {
  (any edge in @edges { edge.from == variable or edge.to == variable })
    or (any filter in @filters { filter.reads(variable) })
    or (any sort in @sorts { sort.source.variable == variable })
    or any answer in @answers { answer.source?.variable == variable }
}

// The same, but it tells a variable's properties apart.
pub spec fn Part.uses(self, reading: Reading) -> Bool {
  (reading.property is none
      and any edge in @edges { edge.from == reading.variable or edge.to == reading.variable })
    or (any filter in @filters {
      any piece in filter.pieces { piece is :reading(found) and found == reading }
    })
    or (any sort in @sorts { sort.source == reading })
    or any answer in @answers { answer.source == reading }
}

pub fn Part.readings(self) -> List<Reading> {
  claim every reading: Reading { result.has(reading) == @uses(reading) }

  @edges.map(edge => Reading { variable: edge.from })
    + @edges.map(edge => Reading { variable: edge.to })
    + @filters.flat_map(filter => filter.readings())
    + @sorts.map(sort => sort.source)
    + @answers.filter_map(answer => answer.source)
}

pub fn Part.variables_read(self) -> List<Int> {
  claim every variable: Int { result.has(variable) == @reads(variable) }

  @readings().map(reading => reading.variable)
}

// Something that rows are grouped by, and the variable that holds it afterward. That's a new
// variable if the source is a property, and otherwise it's the source itself.
pub data Key { variable: Int, source: Reading }

pub table Aggregate | function: Str | is_distinct: Bool | is_list: Bool {
  count             | "count"       | false             | false
  count_distinct    | "count"       | true              | false
  collect           | "collect"     | false             | true
  collect_distinct  | "collect"     | true              | true
  has_match         | "count"       | false             | false
  sum               | "sum"         | false             | false
  average           | "avg"         | false             | false
  least             | "min"         | false             | false
  greatest          | "max"         | false             | false
}

// A summary of a group's rows, or of a side part's matches. With no source, it counts them.
pub data Total { variable: Int, aggregate: Aggregate, source: Reading? }

// How a stage's rows are made from those of the stage before, which is where its sources are read.
pub data Grouping { keys: List<Key>, totals: List<Total> = [] }

// Returns the variables that each group keeps, apart from its totals.
pub fn Grouping.kept(self, carried: [Int]) -> List<Int> { @keys.map(key => key.variable) + carried }

pub fn Grouping.variables_read(self) -> List<Int> {
  @keys.map(key => key.source.variable) + @totals.filter_map(total => total.source?.variable)
}

// Each stage but the first begins by grouping the rows of the one before.
pub data Stage {
  grouping: Grouping? = none,
  parts: List<Part> = [Part {}],

  // Earlier totals and answers that can be carried into this stage, if anything turns out to need
  // them.
  carriable: List<Int> = [],

  // The answers among its keys that the other keys determine, and that mustn't split a group.
  implied_keys: List<Int> = [],

  // The variables that any part of this stage may read, which leaves out the private ones.
  scope: Set<Int> = Set(),
}

pub spec fn parts_read(stage: Stage, variable: Int) -> Bool {
  any part in stage.parts { part.reads(variable) }
}

// Says whether the grouping that begins a stage reads a variable of the stage before.
pub spec fn grouping_reads(stage: Stage, variable: Int) -> Bool {
  stage.grouping is some(grouping)
    and ((any key in grouping.keys { key.source.variable == variable })
      or any total in grouping.totals { total.source?.variable == variable })
}

pub type Order = ascending | descending

pub data Plan {
  variables: List<Variable> = [],
  stages: List<Stage> = [Stage {}],

  // The variable that stands for each property that has been grouped by.
  grouped_properties: Map<Reading, Int> = Map(),

  // The side parts that are known to use something optional, directly or through an answer. That's
  // worked out whenever one is asked for an answer.
  optional_sides: Set<Origin> = Set(),

  // The columns that the result is sorted by, most important first.
  sorts: List<(Text, Order)> = [],
  limit: Size? = none,
}

pub fn Plan.last_stage(self) -> Int { @stages.size - 1 }

// Returns the stage that's being added to.
pub fn Plan.current(self) -> edit Stage { @stages[@last_stage()] }

// Adds a variable to the current stage, and returns its id.
pub fn Plan.declare(edit self, take variable: Variable) -> Size {
  id = @variables.size
  if variable.role != :private { @current().scope.add(id) }
  @variables.push(variable)
  id
}

pub fn Plan.type_of(self, reading: Reading) -> Type {
  variable = @variables[reading.variable]
  if reading.property is some(name) { variable.properties[name] } else { variable.kind }
}

pub fn Plan.is_collected(self, reading: Reading) -> Bool {
  @variables[reading.variable].collected_levels > 0
}

// A side part is run for each row, and may add up the same values in another order each time. So
// these answers can differ in their last digits, even between rows that hand it the same values.
pub fn Plan.is_rounded(self, answer: Total) -> Bool {
  answer.aggregate is :sum | :average and @variables[answer.variable].kind is :float
}

// Says whether a variable comes from an optional part, or is an answer that depends on one. A main
// part can't use it, though an answer like that isn't null where the optional part has no match.
pub fn Plan.depends_on_optional(self, id: Int) -> Bool {
  variable = @variables[id]
  variable.is_from_optional_part()
    or (variable.role == :answer and @optional_sides.has(variable.origin))
}

// Any property may be missing from the data.
pub fn Plan.may_be_null(self, reading: Reading) -> Bool {
  variable = @variables[reading.variable]
  reading.property is not none
    or variable.property is not none
    or variable.may_be_missing()
    or variable.is_from_optional_part()
}

// Returns the variables that a stage's parts read, and those that the next stage groups or totals.
pub fn Plan.variables_read(self, stage: Int) -> List<Int> {
  claim every variable: Int {
    result.has(variable)
      == (parts_read(@stages[stage], variable)
        or (stage + 1 < @stages.size and grouping_reads(@stages[stage + 1], variable)))
  }

  var found = List<Int>()
  for at, part in @stages[stage].parts {
    invariant every variable: Int {
      found.has(variable) == any done in @stages[stage].parts[..at] { done.reads(variable) }
    }

    found.append(part.variables_read())
  }

  if @stages.get(stage + 1)?.grouping is some(grouping) { found.append(grouping.variables_read()) }
  found
}
