// Tries every comparison on every pair of types, and lists the pairs that each one accepts.
// Tries the totals that only suit some types in the same way.
import graph_query { Condition, Problem, Query, Schema, SidePart, Term }

// Returns a query, and a term of each kind of type.
fn samples() -> (Query, Map<Text, Term>) {
  var schema = Schema.new()
  schema.add_label("A", [("t", :text), ("i", :integer), ("f", :float), ("b", :boolean)])
  schema.add_label("B", [("t", :list(:text)), ("i", :list(:integer)), ("f", :list(:float))])
  schema.add_relationship("A", "R", "B")
  schema.add_relationship("A", "S", "B")
  var query = Query.new(schema)
  (a, b) = (query.node("a", "A"), query.node("b", "B"))
  (r, s) = (query.link(a, "R", b), query.link(a, "S", b))
  query.group_by([a, b, r, s])
  terms = Map<Text, Term>.of_pairs([
    ("text", a.property("t")),
    ("integer", a.property("i")),
    ("float", a.property("f")),
    ("boolean", a.property("b")),
    ("texts", b.property("t")),
    ("integers", b.property("i")),
    ("floats", b.property("f")),
    ("A", a),
    ("B", b),
    ("R", r),
    ("S", s),
    ("As", query.collect("all_a", a)),
    ("Rs", query.collect("all_r", r)),
  ])

  (query, terms)
}

fn accepts(query: Query, condition: Condition) -> Bool {
  var trial = copy query
  trial.filter(condition) catch :type_mismatch(_) | :unordered_list(_) { return false }
  true
}

fn accepted_pairs(compare: fn(Term, Term) -> Condition) -> Set<Text> {
  (query, terms) = samples()
  var pairs = Set<Text>()
  for left_type, left in terms {
    for right_type, right in terms {
      if accepts(query, compare(left, right)) { pairs.add("{left_type}/{right_type}") }
    }
  }

  pairs
}

fn listed(words: Str) -> Set<Text> { Set.of(words.words().map(word => Text(word))) }

const numbers = "integer/integer integer/float float/integer float/float"

test "only like types can be equal, and not lists that were collected" {
  expected = listed("""
    {numbers} text/text boolean/boolean A/A A/B B/A B/B R/R S/S
    texts/texts integers/integers integers/floats floats/integers floats/floats
    """)
  expect accepted_pairs((a, b) => a.equals(b)) == expected
  expect accepted_pairs((a, b) => a.differs_from(b)) == expected
}

test "only two numbers or two texts have an order" {
  expected = listed("{numbers} text/text")
  expect accepted_pairs((a, b) => a.less_than(b)) == expected
  expect accepted_pairs((a, b) => a.at_most(b)) == expected
  expect accepted_pairs((a, b) => a.more_than(b)) == expected
  expect accepted_pairs((a, b) => a.at_least(b)) == expected
}

test "only a text can be searched, and only for a text" {
  expect accepted_pairs((a, b) => a.starts_with(b)) == listed("text/text")
  expect accepted_pairs((a, b) => a.ends_with(b)) == listed("text/text")
  expect accepted_pairs((a, b) => a.contains(b)) == listed("text/text")
}

test "a list can only have what its items can equal" {
  expect accepted_pairs((list, item) => list.has(item)) == listed(
    "texts/text integers/integer integers/float floats/integer floats/float As/A As/B Rs/R"
  )
}

fn accepted_types(compare: fn(Term) -> Condition) -> Text {
  (query, terms) = samples()
  terms.keys().filter(name => accepts(query, compare(terms[name]))).join(" ")
}

test "a value has the type that it looks like" {
  expect accepted_types(term => term.less_than("7")) == "text"
  expect accepted_types(term => term.starts_with(Text("7"))) == "text"
  expect accepted_types(term => term.less_than(7)) == "integer float"
  expect accepted_types(term => term.less_than(7.5)) == "integer float"
  expect accepted_types(term => term.starts_with(7)) == ""
  expect accepted_types(term => term.equals(true)) == "boolean"
  expect accepted_types(term => term.is_in([7])) == "integer float"
  expect accepted_types(term => term.is_in(List<Text>())) == "text"
}

// Lists each type that a total accepts, with the type that it gives.
fn totaled_types(total: fn(edit Query, Term, SidePart?) -> Term fails Problem) -> Text {
  (query, terms) = samples()
  is_answer = each(false, true)
  var found = List<Text>()
  for name, term in terms {
    var trial = copy query
    side = if is_answer { trial.side_part() } else { none }
    if is_answer { trial.node("other", "A", side) } else { trial.group_by([]) }
    result = total(edit trial, term, side) catch :cannot_total(_, _) { continue }
    trial.output("result", result)
    found.push("{name}/{trial.build().columns[0].kind}")
  }

  found.join(" ")
}

test "only a number has a sum, which is of its type" {
  expect totaled_types((query, term, side) => query.sum("x", term, side))
    == "integer/integer float/float"
}

test "only a number has an average, which is a float" {
  expect totaled_types((query, term, side) => query.average("x", term, side))
    == "integer/float float/float"
}

test "only a number or a text has a least and a greatest, which are of its type" {
  expected = "text/text integer/integer float/float"
  expect totaled_types((query, term, side) => query.least("x", term, side)) == expected
  expect totaled_types((query, term, side) => query.greatest("x", term, side)) == expected
}
