// A handle that's given to another query mustn't quietly stand for something else there.
import graph_query { OptionalPart, Problem, Query, Term }
import random { Rng }
import ./movies { movie_query }

test "a filter on one copy's optional link doesn't discard another copy's rows" {
  var query = movie_query()
  (actor, fan) = (query.node("actor", "Person"), query.node("fan", "Person"))
  var other = copy query
  following = query.link(fan, "FOLLOWS", actor, query.optional_part())
  other.link(actor, "FOLLOWS", fan)
  expect other.filter(following.property("since").at_least(2020)) fails :from_another_query(_)
}

test "a node isn't taken for a link or a key that has no name" {
  var query = movie_query()
  actor = query.node("actor", "Person")
  var linked = copy query, grouped = copy query, other = copy query
  linked.link(actor, "FOLLOWS", actor)
  grouped.group_by([actor.property("city")])
  expect linked.output("x", query.node("FOLLOWS", "Person")) fails :from_another_query(_)
  expect grouped.output("x", other.node("actor.city", "Person")) fails :from_another_query(_)
}

// A query, and what its caller knows about each handle: a name, or else where the link is.
type Session {
  query: Query,
  meanings: List<(Term, Text)> = [],
  nodes: List<Term> = [],
  part: OptionalPart? = none,
  place: Text = "",
}

// There are few choices, so that two queries often have similar things in the same position.
fn Session.make_any_call(edit self, edit rng: Rng) {
  name = ["a", "b", "FOLLOWS", "a.city"][rng.below(4)]
  choice = rng.below(6)
  if choice == 0 or @nodes.is_empty() {
    node = @query.node(name, "Person")
    @nodes.push(node)
    @meanings.push((node, "named {name}"))
    return
  }

  (from, to) = (@nodes[rng.below(@nodes.size)], @nodes[rng.below(@nodes.size)])
  match choice {
    1 => @meanings.push((@query.link(from, "FOLLOWS", to, @part, name), "named {name}"))
    2 | 3 => @meanings.push((@query.link(from, "FOLLOWS", to, @part), "{from}>{to} in {@place}"))
    4 => {
      @part = @query.optional_part()
      @place.add("?")
    }
    else => {
      @query.group_by([from, to.property("city")])
      @part = none
      @place = "{@place.replace("?", "")}/"
    }
  }
}

fn Session.make_calls(edit self, edit rng: Rng) {
  for _ in 0..rng.below(5) {
    @make_any_call(edit rng) catch Problem(_) {}
  }
}

fn Session.knows(self, term: Term) -> Bool {
  var trial = copy @query
  trial.output("x", term) catch problem { return problem is not :from_another_query(_) }
  true
}

test "a query only takes a handle for something that its caller asked for in the same way" {
  var rng = random.new(1)
  for _ in 0..5000 {
    var first = Session { query: movie_query() }
    first.make_calls(edit rng)
    var second = copy first
    shared = first.meanings.size
    first.make_calls(edit rng)
    second.make_calls(edit rng)
    for at, (term, meaning) in first.meanings {
      if at < shared { expect second.knows(term) }
      if second.knows(term) { expect second.meanings.has((term, meaning)) }
    }
  }
}
