// The names that go in a query's text.
import ./problem { Problem }

// Refuses a name that can't be quoted safely. Neo4j expands an escape such as \u0060 before it
// looks for the closing backtick, so a backslash could end the name early.
pub fn check_name(name: Str) fails Problem {
  if name.is_empty() or name.bytes.any(byte => byte == '\\' or byte < ' ' or byte == 0x7f) {
    fail :invalid_name(name)
  }
}

// Writes a label, a relationship type or a property, in backticks unless it's a plain word. Cypher
// allows its keywords in those places.
pub fn quote_schema_name(name: Str) -> Text {
  if is_plain_word(name) { name } else { in_backticks(name) }
}

// Writes a variable or a column, which also needs backticks if it's a keyword.
pub fn quote_variable(name: Str) -> Text {
  if keywords.has(name.lower_ascii()) { in_backticks(name) } else { quote_schema_name(name) }
}

fn in_backticks(name: Str) -> Text { "`{name.replace("`", "``")}`" }

fn is_plain_word(name: Str) -> Bool {
  name.get(0) is some(first)
    and first.is_letter()
    and name.bytes.all(byte => byte.is_letter() or byte.is_digit() or byte == '_')
}

// The reserved words of openCypher, and the words that Neo4j reads as a literal or a clause.
const keywords: Set<Text> = Set.of(
  """
    add all and any as asc ascending by call case collect constraint contains count create delete
    desc descending detach distinct do drop else end ends exists false filter finish for foreach in
    inf infinity insert is let limit load mandatory match merge nan next none not null of offset on
    optional or order remove require return scalar set single skip starts then true union unique
    unwind use when where with xor yield
    """.words()
    .map(word => Text(word))
)

// Makes up names that differ from each other, and from the ones that were taken to begin with.
pub type Namer { taken: Set<Text>, tries: Map<Text, Int> = Map() }

pub fn Namer.new(take taken: Set<Text>) -> Namer { Namer { taken } }

// Returns the hint with its ASCII letters in lower case and its dots as underscores, and with a
// number after it if that's taken.
pub fn Namer.fresh(edit self, hint: Str) -> Text {
  stem = hint.lower_ascii().replace(".", "_")
  edit tries = @tries.get_or_insert(stem, 0)
  loop {
    tries += 1
    name = if tries == 1 { stem } else { "{stem}_{tries}" }
    if @taken.add(name) { return name }
  }
}
