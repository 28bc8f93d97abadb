import graph_query
import ./movies { movie_query }

test "the result can be sorted by its columns, and cut short" {
  var query = movie_query()
  movie = query.node("movie", "Movie")
  query.set_limit(10)
  query.filter(movie.property("is_silent").equals(true))
  query.output("title", movie.property("title"))
  query.output("order", movie.property("score"))
  query.sort_by("order", :descending)
  query.sort_by("title")
  expect query.sort_by("movie") fails :unknown_column("movie")
  statement = query.build()
  expect statement.text.lines()[2..] == [
    "RETURN movie.title AS title, movie.score AS `order`",
    "ORDER BY `order` DESC, title",
    "LIMIT $p2",
  ]
  expect statement.parameters.get("p2") == :integer(10)
}
