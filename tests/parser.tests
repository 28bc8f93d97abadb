// Reads as much of Cypher as the tests need. It follows the language's rules for scope, so it
// panics at a variable that wasn't carried, even where a database would quietly match a new node.
import scan { Scanner }

pub type Expression =
  | variable(Text)
  | property(Text, Text)
  | parameter(Text)
  | binary(Expression, Text, Expression)
  | negation(Expression)
  | is_null(Expression)
  | list(List<Expression>)
  | item_of(Text, Int)

pub data NodePattern { name: Text, label: Text? }
pub data Arrow { name: Text, kind: Text, points_right: Bool, node: NodePattern }
pub data Pattern { start: NodePattern, arrows: List<Arrow> }

// An item of a WITH or a RETURN. A function with no expression is count(*).
pub data Item {
  name: Text,
  function: Text?,
  is_distinct: Bool = false,
  expression: Expression?,

  // Whether the function is followed by "> 0".
  tests_count: Bool = false,

  // The toFloat or head that the function is inside.
  outer_function: Text? = none,
}

// What's inside a CALL. It only sees the variables that it imports, and its last clause is a
// RETURN.
pub data Subquery { imports: List<Text>, clauses: List<Clause> }

pub type Action =
  | find(List<Pattern>)
  | find_optional(List<Pattern>)
  | project(List<Item>)
  | project_distinct(List<Item>)
  | pass_all(Ordering)
  | call(Subquery)

// The scope is the variables that there are after the clause.
pub data Clause { action: Action, condition: Expression?, scope: List<Text> }

// Each sort is what to sort by, and whether it descends. The limit is a parameter's name.
pub data Ordering { sorts: List<(Expression, Bool)>, limit: Text? }
pub data Parsed { clauses: List<Clause>, ordering: Ordering, parameters: List<Text> }

type Parser {
  input: Scanner,
  scope: List<Text> = [],
  parameters: List<Text> = [],
  unnamed: Int = 0,
}

const word = ascii_set_where(byte => byte is 'a'..='z' | 'A'..='Z' | '0'..='9' | '_')

pub fn parse(text: Str) -> Parsed {
  var parser = Parser { input: scan.new(text) }
  clauses = parser.clauses()
  ordering = parser.ordering()
  parser.input.expect_end()
  Parsed { clauses, ordering, parameters: parser.parameters }
}

// Reads clauses up to the end of a RETURN's items.
fn Parser.clauses(edit self) -> List<Clause> {
  var clauses = List<Clause>()
  while not @keyword("RETURN") {
    action = @action()
    condition = if action is not :call(_) and @keyword("WHERE") { @either() } else { none }
    clauses.push(Clause { action, condition, scope: @scope })
  }

  clauses.push(Clause { action: :project(@items()), condition: none, scope: @scope })
  clauses
}

fn Parser.subquery(edit self) -> Subquery {
  @input.expect_token("\{")
  outer = copy @scope
  imports = if @keyword("WITH") { @items().map(item => item.name) } else { List<Text>() }
  if not imports.all(name => outer.has(name)) { panic("an import can't be renamed") }
  @scope = imports
  clauses = @clauses()
  @input.expect_token("}")
  for name in replace(edit @scope, outer) { @define(name) }
  Subquery { imports, clauses }
}

fn Parser.keyword(edit self, keyword: Str) -> Bool { @input.eat_keyword(keyword, word) }

// Reads a word that starts with a letter, or else any text in backticks, where two stand for one.
fn Parser.name(edit self) -> Text {
  if not @input.eat_token("`") {
    name = @input.eat_word(word)
    if name.get(0) is not some('a'..='z' | 'A'..='Z') { fail @input.error("expected a name") }
    return name
  }

  var name = ""
  loop {
    name.add(@input.eat_until('`'))
    @input.expect_token("`")
    if not @input.eat("`") { return name }
    name.push('`')
  }
}

// These are the keywords that the tests use as names.
const reserved = ["in", "order", "null", "distinct", "count"]

// Reads a variable or a column, which can only be a keyword if it's in backticks.
fn Parser.variable(edit self) -> Text {
  is_quoted = @input.skip_to_token() == '`'
  name = @name()
  if not is_quoted and reserved.has(name.lower_ascii()) { fail @input.error("that's a keyword") }
  name
}

fn Parser.define(edit self, name: Str) {
  if @scope.has(name) { panic("{name} is defined twice") }
  @scope.push(name)
}

fn Parser.use(self, name: Str) {
  if not @scope.has(name) { panic("{name} isn't in scope") }
}

fn Parser.action(edit self) -> Action {
  if @keyword("MATCH") { return :find(@patterns()) }
  if @keyword("OPTIONAL MATCH") { return :find_optional(@patterns()) }
  if @keyword("CALL") { return :call(@subquery()) }
  @input.expect_token("WITH")
  if @input.eat_token("*") { return :pass_all(@ordering()) }
  if @keyword("DISTINCT") { :project_distinct(@items()) } else { :project(@items()) }
}

fn Parser.patterns(edit self) -> List<Pattern> {
  var patterns = List<Pattern>()
  while patterns.is_empty() or @input.eat_token(",") {
    var pattern = Pattern { start: @node(), arrows: [] }
    while @input.skip_to_token() is some('-' | '<') { pattern.arrows.push(@arrow()) }
    patterns.push(pattern)
  }

  patterns
}

fn Parser.node(edit self) -> NodePattern {
  @input.expect_token("(")
  name = @variable()
  label = if @input.eat(":") { @name() } else { none }
  if label is none { @use(name) } else { @define(name) }
  @input.expect_token(")")
  NodePattern { name, label }
}

fn Parser.arrow(edit self) -> Arrow {
  points_right = not @input.eat("<")
  @input.expect_token("-[")
  @unnamed += 1
  name = if @input.peek() == ':' { "#{@unnamed}" } else { @variable() }
  @define(name)
  @input.expect_token(":")
  kind = @name()
  @input.expect_token(if points_right { "]->" } else { "]-" })
  Arrow { name, kind, points_right, node: @node() }
}

fn Parser.items(edit self) -> List<Item> {
  var items = List<Item>()
  while items.is_empty() or @input.eat_token(",") { items.push(@item()) }
  @scope.clear()
  for item in items { @define(item.name) }
  items
}

fn Parser.function(edit self, names: [Str]) -> Text? {
  for name in names {
    if @input.eat_token("{name}(") { return name }
  }

  none
}

fn Parser.item(edit self) -> Item {
  outer_function = @function(["toFloat", "head"])
  function = @function(["count", "collect", "sum", "avg", "min", "max"])
  is_distinct = @keyword("DISTINCT")
  expression = if @input.eat_token("*") { none } else { @operand() }
  if function is not none { @input.expect_token(")") }
  if outer_function is not none { @input.expect_token(")") }
  tests_count = function == "count" and @input.eat_token("> 0")
  if @keyword("AS") {
    return Item {
      name: @variable(),
      function,
      is_distinct,
      expression,
      tests_count,
      outer_function,
    }
  }

  (none, some(:variable(name))) = (function, expression) else panic("an expression needs an alias")
  Item { name, function, is_distinct, expression }
}

fn Parser.either(edit self) -> Expression {
  left = @both()
  if @keyword("OR") { :binary(left, "OR", @either()) } else { left }
}

fn Parser.both(edit self) -> Expression {
  left = @comparison()
  if @keyword("AND") { :binary(left, "AND", @both()) } else { left }
}

fn Parser.comparison(edit self) -> Expression {
  if @keyword("NOT") { return :negation(@comparison()) }
  left = @operand()
  if @keyword("IS NULL") { return :is_null(left) }
  if @keyword("IS NOT NULL") { return :negation(:is_null(left)) }
  if @keyword("IN") { return :binary(left, "IN", @operand()) }
  for symbol in ["<>", "<=", ">=", "<", ">", "="] {
    if @input.eat_token(symbol) { return :binary(left, symbol, @operand()) }
  }

  left
}

fn Parser.operand(edit self) -> Expression {
  if @input.eat_token("(") {
    inside = @either()
    @input.expect_token(")")
    return inside
  }

  if @input.eat_token("[") {
    var items = List<Expression>()
    while items.is_empty() or @input.eat_token(",") { items.push(@operand()) }
    @input.expect_token("]")
    return :list(items)
  }

  if @input.skip_to_token() == '$' { return :parameter(@parameter()) }
  name = @variable()
  @use(name)
  if @input.eat("[") {
    position = @input.eat_until(']').to_int() else fail @input.error("expected a position")
    @input.expect_token("]")
    return :item_of(name, position)
  }

  if @input.eat(".") { :property(name, @name()) } else { :variable(name) }
}

fn Parser.parameter(edit self) -> Text {
  @input.expect_token("$")
  name = @name()
  @parameters.push(name)
  name
}

fn Parser.ordering(edit self) -> Ordering {
  sorts = if @keyword("ORDER BY") { @sorts() } else { List<(Expression, Bool)>() }
  Ordering { sorts, limit: if @keyword("LIMIT") { @parameter() } else { none } }
}

fn Parser.sorts(edit self) -> List<(Expression, Bool)> {
  var sorts = List<(Expression, Bool)>()
  while sorts.is_empty() or @input.eat_token(",") { sorts.push((@operand(), @keyword("DESC"))) }
  sorts
}
