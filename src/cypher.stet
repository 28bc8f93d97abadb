// Writes a plan as Cypher.
import ./layout { Layout, PickedList, StageLayout, follows_plan, lacks_nothing }
import ./names { Namer, quote_schema_name, quote_variable }
import ./paths { Hop, Path }
import ./picking { keeps_groups_by_picking }
import ./plan { Filter, Grouping, Order, Part, Plan, Reading, Stage, Total, main_part }
import ./schema { Type }
import ./values { Value }

pub data Column { name: Text, kind: Type, may_be_null: Bool }

// A query that's ready to send, and the columns that its rows will have, in order. The names of the
// parameters don't include the $.
pub data Statement { text: Text, parameters: Map<Text, Value>, columns: List<Column> }

type Writer {
  plan: read Plan,
  read_variables: read Set<Int>,
  namer: Namer,

  // The variables that have been written so far, each with its quoted name.
  names: Map<Int, Text> = Map(),
  lines: List<Text> = [],
  parameters: Map<Text, Value> = Map(),
}

pub fn write(plan: Plan, layout: Layout, outputs: Map<Text, Reading>) -> Statement {
  proved require follows_plan(layout, plan, outputs.values())
  proved require lacks_nothing(layout, plan, outputs.values())
  proved require keeps_groups_by_picking(layout.unsteady, plan)

  given_names = plan.variables.filter(variable => variable.is_named).map(variable => variable.name)
  var writer = Writer {
    plan,
    read_variables: layout.read_variables,
    namer: Namer.new(Set.of(given_names)),
  }

  for at, stage in plan.stages { writer.write_stage(stage, layout.stages[at]) }
  writer.write_return(outputs)
  columns = outputs.map((name, reading) => {
    Column { name, kind: plan.type_of(reading), may_be_null: plan.may_be_null(reading) }
  })

  Statement { text: writer.lines.join("\n"), parameters: writer.parameters, columns }
}

fn Writer.write_stage(edit self, stage: Stage, layout: StageLayout) {
  if stage.grouping is some(grouping) { @write_grouping(grouping, layout) }

  // A main part's filter goes straight after the last clause that it has to wait for.
  waiting = stage.parts[main_part].filters.group_by(filter => @last_part_needed(filter))
  if waiting.get(none) is some(filters) { @write_where(filters) }
  @write_match("MATCH", layout.patterns[main_part])
  if waiting.get(main_part) is some(filters) { @write_where(filters) }
  for number in main_part + 1..stage.parts.size {
    part = stage.parts[number]
    if part.is_side {
      @write_side_part(part, layout.patterns[number], layout.imports[number])
      if waiting.get(number) is some(filters) {
        @lines.push("WITH *")
        @write_where(filters)
      }
    } else {
      @write_match("OPTIONAL MATCH", layout.patterns[number])
      @write_where(part.filters)
    }
  }
}

// A subquery that returns nothing but totals gives exactly one row, even if it has no match.
fn Writer.write_side_part(edit self, part: Part, pattern: [Path], imports: [Int]) {
  if part.answers.is_empty() { return }
  @lines.push("CALL \{")
  first_line = @lines.size
  if not imports.is_empty() { @lines.push("WITH {@listed(imports)}") }
  @write_match("MATCH", pattern)
  @write_where(part.filters)
  if not part.sorts.is_empty() { @lines.push("WITH *") }
  @write_order(part.sorts.map(sort => (@reading(sort.source), sort.order)), part.cut)
  answers = part.answers.map(answer => @total(answer))
  @lines.push("RETURN {answers.join(", ")}")
  for edit line in @lines[first_line..] { line = "  " + line.replace("\n", "\n  ") }
  @lines.push("}")
}

// Returns none if the filter only reads what has been written already.
fn Writer.last_part_needed(self, filter: Filter) -> Int? {
  filter.variables()
    .filter(id => not @names.has(id))
    .map(id => @plan.variables[id].origin.part)
    .max()
}

// Cypher groups by every item that isn't a total, so a key is written even if nothing reads it. If
// there are no totals, it only groups when it's told DISTINCT. A pick counts as a total.
fn Writer.write_grouping(edit self, grouping: Grouping, layout: StageLayout) {
  kept = grouping.kept(layout.carried)
  match layout.picks {
    :nothing => {
      keyword = if grouping.totals.is_empty() { "WITH DISTINCT" } else { "WITH" }
      @write_with(keyword, kept.map(id => @grouped(id)), grouping.totals)
    }
    :alone(picked) => {
      items = kept.map(id => if id == picked { pick(@names[id], @names[id]) } else { @grouped(id) })
      @write_with("WITH", items, grouping.totals)
    }
    :in_list(list) => @write_picked_list(list, grouping.totals)
  }
}

// Picks the list in one clause, and gives its variables their own names again in a second.
fn Writer.write_picked_list(edit self, list: PickedList, totals: [Total]) {
  list_name = @namer.fresh("picked")
  var items = list.grouped.map(id => @grouped(id))
  items.push(pick("[{@listed(list.picked)}]", list_name))
  @write_with("WITH", items, totals)

  // A clause of nothing but totals gives a row even if nothing matched.
  if list.grouped.is_empty() { @lines.push("WHERE {list_name} IS NOT NULL") }

  var passed_on = (list.grouped + totals.map(total => total.variable)).map(id => @names[id])
  for at, id in list.picked { passed_on.push("{list_name}[{at}] AS {@names[id]}") }
  @write_with("WITH", passed_on, [])
}

fn Writer.write_with(edit self, keyword: Str, take items: List<Text>, totals: [Total]) {
  for total in totals { items.push(@total(total)) }
  @lines.push("{keyword} {items.join(", ")}")
}

// A key's variable is defined here if it was made to hold a property. Any other has been written.
fn Writer.grouped(edit self, id: Int) -> Text {
  if @names.get(id) is some(name) { return name }
  property = @plan.variables[id].property else panic("only a property is new to a grouping")
  "{@reading(property)} AS {@introduce(id)}"
}

// This is a total whose value comes from one of the group's rows, so it isn't grouped by.
fn pick(expression: Str, name: Str) -> Text { "head(collect({expression})) AS {name}" }

fn Writer.listed(self, variables: [Int]) -> Text { variables.map(id => @names[id]).join(", ") }

fn Writer.total(edit self, total: Total) -> Text {
  distinct = if total.aggregate.is_distinct { "DISTINCT " } else { "" }
  source = if total.source is some(reading) { @reading(reading) } else { "*" }
  call = "{total.aggregate.function}({distinct}{source})"
  expression = match total.aggregate {
    :has_match => "{call} > 0"

    // Cypher's sum of no values is the integer 0, whatever their type would have been.
    :sum if @plan.variables[total.variable].kind is :float => "toFloat({call})"
    else => call
  }

  "{expression} AS {@introduce(total.variable)}"
}

// A part's links all go in one clause. Cypher keeps relationships distinct only within a clause, so
// splitting it would change what matches.
fn Writer.write_match(edit self, keyword: Str, pattern: [Path]) {
  if pattern.is_empty() { return }
  paths = pattern.map(path => @path(path))
  @lines.push("{keyword} {paths.join(",\n{" ".repeat(keyword.size)} ")}")
}

fn Writer.write_where(edit self, filters: [Filter]) {
  for at, filter in filters {
    var line = if at == 0 { "WHERE " } else { "  AND " }
    for piece in filter.pieces {
      match piece {
        :syntax(syntax) => line.add(syntax)
        :reading(reading) => line.add(@reading(reading))
        :value(value) => line.add(@parameter(value))
      }
    }

    @lines.push(line)
  }
}

// Equal values get separate parameters, so that the text doesn't depend on them, and the database
// can reuse its plan.
fn Writer.parameter(edit self, take value: Value) -> Text {
  name = "p{@parameters.size + 1}"
  @parameters[name] = value
  "${name}"
}

fn Writer.write_return(edit self, outputs: Map<Text, Reading>) {
  items = outputs.map((name, reading) => aliased(@reading(reading), quote_variable(name)))
  @lines.push("RETURN {items.join(", ")}")
  @write_order(@plan.sorts.map(((column, order)) => (quote_variable(column), order)), @plan.limit)
}

fn Writer.write_order(edit self, sorts: [(Text, Order)], limit: Size?) {
  items = sorts.map(
    ((expression, order)) => expression + match order {
      :ascending => ""
      :descending => " DESC"
    }
  )
  if not items.is_empty() { @lines.push("ORDER BY {items.join(", ")}") }
  if limit is some(rows) { @lines.push("LIMIT {@parameter(:integer(rows))}") }
}

fn aliased(expression: Str, name: Str) -> Text {
  if expression == name { name } else { "{expression} AS {name}" }
}

fn Writer.path(edit self, path: Path) -> Text {
  var text = @node(path.start)
  for hop in path.hops {
    text.add(@arrow(hop))
    text.add(@node(hop.to))
  }

  text
}

// A node has its label the first time that it's written.
fn Writer.node(edit self, id: Int) -> Text {
  if @names.get(id) is some(name) { return "({name})" }
  :node(label) = @plan.variables[id].kind else panic("an edge joins nodes")
  "({@introduce(id)}:{quote_schema_name(label)})"
}

// A relationship that the caller didn't name only gets a name if something reads it.
fn Writer.arrow(edit self, hop: Hop) -> Text {
  variable = @plan.variables[hop.edge]
  :relationship(relationship) = variable.kind else panic("an edge's id is its relationship")
  name = if variable.is_named or @read_variables.has(hop.edge) { @introduce(hop.edge) } else { "" }
  inside = "[{name}:{quote_schema_name(relationship)}]"
  if hop.is_forward { "-{inside}->" } else { "<-{inside}-" }
}

// Names a variable at the place where the text defines it.
fn Writer.introduce(edit self, id: Int) -> Text {
  variable = @plan.variables[id]
  name = quote_variable(if variable.is_named { variable.name } else { @namer.fresh(variable.name) })
  @names[id] = name
  name
}

fn Writer.reading(self, reading: Reading) -> Text {
  name = @names[reading.variable]
  if reading.property is some(property) { "{name}.{quote_schema_name(property)}" } else { name }
}
