// The first query in README.md.
import graph_query { Query, Schema }

fn main() {
  var schema = Schema.new()
  schema.add_label("Person", [("name", :text)])
  schema.add_label("Movie", [("title", :text), ("released", :integer)])
  schema.add_relationship("Person", "REVIEWED", "Movie", [("stars", :integer)])

  var query = Query.new(schema)
  movie = query.node("movie", "Movie")
  reviews = query.optional_part()
  critic = query.node("critic", "Person", reviews)
  review = query.link(critic, "REVIEWED", movie)
  query.filter(review.property("stars").at_least(4))
  query.filter(movie.property("released").at_least(1990))

  query.group_by([movie])
  query.output("title", movie.property("title"))
  query.output("admirers", query.count_distinct("admirers", critic))

  statement = query.build()  // It also has `parameters` and `columns`.
  Console.print(statement.text)
}
