// The movie page in README.md.
import graph_query { Query, Schema }

fn movie_schema() -> Schema {
  var schema = Schema.new()
  schema.add_label("Person", [("name", :text)])
  schema.add_label("Movie", [("title", :text)])
  schema.add_label("Genre", [("name", :text)])
  schema.add_relationship("Person", "ACTED_IN", "Movie")
  schema.add_relationship("Person", "REVIEWED", "Movie", [("stars", :integer)])
  schema.add_relationship("Movie", "IN_GENRE", "Genre")
  schema
}

fn movie_page() -> Query {
  var query = Query.new(movie_schema())
  movie = query.node("movie", "Movie")
  query.output("title", movie.property("title"))

  roles = query.side_part()
  actor = query.node("actor", "Person", roles)
  query.link(actor, "ACTED_IN", movie)
  query.output("actors", query.collect("actors", actor.property("name"), roles))

  genres = query.side_part()
  genre = query.node("genre", "Genre", genres)
  query.link(movie, "IN_GENRE", genre)
  query.output("genres", query.collect("genres", genre.property("name"), genres))

  // Missing stars would sort first and fill the cut, so they're filtered out.
  reviews = query.side_part()
  stars = query.link(query.node("critic", "Person", reviews), "REVIEWED", movie).property("stars")
  query.filter(stars.is_missing().negated())
  query.sort_matches(stars, reviews, :descending)
  query.cut_matches(3, reviews)
  query.output("best", query.collect("best", stars, reviews))

  // These need their own side part, since the one above only has the best three that have stars.
  ratings = query.side_part()
  rating = query.link(query.node("rater", "Person", ratings), "REVIEWED", movie, name: "rating")
  query.output("stars", query.average("stars", rating.property("stars"), ratings))
  query.filter(query.has_match("is_reviewed", ratings).equals(true))
  query
}

fn main() { Console.print(movie_page().build().text) }
