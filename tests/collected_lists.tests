// A database collects a list in whatever order it finds the rows, so no answer may depend on that.
import graph_query { Problem, Query, Schema }
import ./database { run }
import ./graphs { Graph, Node, Relationship, shown }

test "actors who have the same films aren't counted apart" {
  var schema = Schema.new()
  schema.add_label("Person")
  schema.add_label("Movie")
  schema.add_relationship("Person", "ACTED_IN", "Movie")
  var query = Query.new(schema)
  (actor, movie) = (query.node("actor", "Person"), query.node("movie", "Movie"))
  query.link(actor, "ACTED_IN", movie)
  query.group_by([actor])
  films = query.collect("films", movie)

  // If the package can't write this, it has to say so.
  query.group_by([films]) catch Problem(_) { return }
  query.output("actors", query.count("actors", actor))

  // Both actors are in both movies, and the second one's may have been stored the other way around.
  (first, second) = each((2, 3), (3, 2))
  graph = Graph {
    nodes: ["Person", "Person", "Movie", "Movie"].map(label => Node { label, x: none }),
    relationships: [(0, 2), (0, 3), (1, first), (1, second)].map(((from, to)) => {
      Relationship { from, kind: "ACTED_IN", to, x: none }
    }),
  }

  expect shown(run(query.build(), graph)) == shown([[:integer(2)]])
}
