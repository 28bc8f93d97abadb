import graph_query
import ./movies { movie_query, rows_in_order }

test "the result can be sorted by its columns, and cut short" {
  var query = movie_query()
  movie = query.node("movie", "Movie")
  query.set_limit(10)
  query.filter(movie.property("is_silent").equals(true))
  query.output("title", movie.property("title"))
  query.output("order", movie.property("score"))
  query.sort_by("order", :descending)
  query.sort_by("title")
  expect query.sort_by("movie") fails :unknown_column("movie")
  statement = query.build()
  expect statement.text.lines()[2..] == [
    "RETURN movie.title AS title, movie.score AS `order`",
    "ORDER BY `order` DESC, title",
    "LIMIT $p2",
  ]
  expect statement.parameters.get("p2") == :integer(10)
}

test "the last limit that's set is the one that's sent, even if it's 0" {
  var query = movie_query()
  query.output("movie", query.node("movie", "Movie"))
  rows = each(0, 1, 1_000_000)
  query.set_limit(5)
  query.set_limit(rows)
  statement = query.build()
  expect statement.text == "MATCH (movie:Movie)\nRETURN movie\nLIMIT $p1"
  expect statement.parameters.values() == [:integer(rows)]
}

test "a missing value sorts as the largest, later sorts break ties, and the limit comes last" {
  var query = movie_query()
  movie = query.node("movie", "Movie")
  critic = query.node("critic", "Person", query.optional_part())
  query.link(critic, "REVIEWED", movie)
  query.output("critic", critic.property("name"))
  query.output("title", movie.property("title"))

  var backward = copy query
  backward.set_limit(3)
  backward.sort_by("critic", :descending)
  backward.sort_by("title")
  expect rows_in_order(backward) == ["null, Gamma", "Eve, Alpha", "Di, Alpha"]

  query.sort_by("critic")
  query.sort_by("title", :descending)
  expect rows_in_order(query) == ["Di, Beta", "Di, Alpha", "Eve, Alpha", "null, Gamma"]
  query.set_limit(0)
  expect rows_in_order(query).is_empty()
}
