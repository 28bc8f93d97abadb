// A handle that's given to another query mustn't quietly stand for something else there.
import graph_query
import ./movies { movie_query }

test "a filter on one copy's optional link doesn't discard another copy's rows" {
  var query = movie_query()
  (actor, fan) = (query.node("actor", "Person"), query.node("fan", "Person"))
  var other = copy query
  following = query.link(fan, "FOLLOWS", actor, query.optional_part())
  other.link(actor, "FOLLOWS", fan)
  expect other.filter(following.property("since").at_least(2020)) fails :from_another_query(_)
}

test "a node isn't taken for a link or a key that has no name" {
  var query = movie_query()
  actor = query.node("actor", "Person")
  var linked = copy query, grouped = copy query, other = copy query
  linked.link(actor, "FOLLOWS", actor)
  grouped.group_by([actor.property("city")])
  expect linked.output("x", query.node("FOLLOWS", "Person")) fails :from_another_query(_)
  expect grouped.output("x", other.node("actor.city", "Person")) fails :from_another_query(_)
}
