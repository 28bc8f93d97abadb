// Asks a movie database for its busiest actors, and how many young fans each one has.
import graph_query { Query, Schema }

fn movie_schema() -> Schema {
  var schema = Schema.new()
  schema.add_label("Person", [("name", :text), ("born", :integer)])
  schema.add_label("Movie", [("title", :text)])
  schema.add_label("Genre", [("name", :text)])
  schema.add_relationship("Person", "ACTED_IN", "Movie")
  schema.add_relationship("Person", "FOLLOWS", "Person")
  schema.add_relationship("Movie", "IN_GENRE", "Genre")
  schema
}

fn main() {
  var query = Query.new(movie_schema())
  actor = query.node("actor", "Person")
  movie = query.node("movie", "Movie")
  genre = query.node("genre", "Genre")
  query.link(movie, "IN_GENRE", genre)
  query.link(actor, "ACTED_IN", movie)
  query.filter(genre.property("name").is_in(["Noir", "Western"]))

  // A movie that's in both genres has two rows, so count the distinct ones.
  query.group_by([actor])
  films = query.count_distinct("films", movie)
  query.filter(films.at_least(3))

  // The filter reads an optional node, so an actor with no young fans is kept.
  following = query.optional_part()
  fan = query.node("fan", "Person", following)
  query.link(fan, "FOLLOWS", actor)
  query.filter(fan.property("born").at_least(2000))
  query.group_by([actor])
  fans = query.count_distinct("fans", fan)

  query.output("name", actor.property("name"))
  query.output("films", films)
  query.output("fans", fans)
  query.sort_by("films", :descending)

  statement = query.build()
  Console.print(statement.text)
  Console.print("")
  for name, value in statement.parameters { Console.print("${name} = {value}") }
  for column in statement.columns { Console.print("column {column.name}: {column.kind}") }

  // Carrying `movie` this far would have counted the films of each actor and movie, which is 1.
  query.output("title", movie.property("title")) catch problem {
    Console.print("refused: {problem}")
  }
}
