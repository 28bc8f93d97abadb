import graph_query
import ./movies { movie_query }
import ./starts { Roles, all_roles }

test "a filter stays with the part that it reads, whenever it's added" {
  var query = movie_query()
  reviews = query.optional_part()
  critic = query.node("critic", "Person", reviews)
  movie = query.node("movie", "Movie")
  review = query.link(critic, "REVIEWED", movie)
  query.filter(review.property("stars").more_than(movie.property("score")))
  query.filter(critic.property("city").is_missing())
  query.filter(movie.property("released").at_least(1990))
  query.link(movie, "IN_GENRE", query.node("genre", "Genre"))
  query.output("movie", movie)
  query.output("critic", critic)
  statement = query.build()
  expect statement.text == """
    MATCH (movie:Movie)-[:IN_GENRE]->(genre:Genre)
    WHERE movie.released >= $p1
    OPTIONAL MATCH (critic:Person)-[reviewed:REVIEWED]->(movie)
    WHERE reviewed.stars > movie.score
      AND critic.city IS NULL
    RETURN movie, critic
    """
  expect statement.columns.map(column => column.may_be_null) == [false, true]
}

test "a link or a filter on main nodes can be put in an optional part" {
  var Roles { query, actor, movie } = all_roles()
  directing = query.optional_part()
  query.filter(movie.property("released").less_than(1950), directing)
  query.output("directed", query.link(actor, "DIRECTED", movie, directing))
  expect query.build().text == """
    MATCH (actor:Person)-[:ACTED_IN]->(movie:Movie)
    OPTIONAL MATCH (actor)-[directed:DIRECTED]->(movie)
    WHERE movie.released < $p1
    RETURN directed
    """
}

test "an optional part can build on an earlier one, but not on a later one" {
  var query = movie_query()
  movie = query.node("movie", "Movie")
  reviews = query.optional_part()
  fans = query.optional_part()
  fan = query.node("fan", "Person", fans)
  critic = query.node("critic", "Person", reviews)
  query.link(fan, "FOLLOWS", critic)
  query.link(critic, "REVIEWED", movie)
  query.filter(fan.differs_from(critic))
  expect query.link(fan, "ACTED_IN", movie, reviews) fails :from_later_part("fan")
  expect query.filter(fan.property("born").equals(1970), reviews) fails :from_later_part("fan")
  query.output("fan", fan)
  expect query.build().text == """
    MATCH (movie:Movie)
    OPTIONAL MATCH (critic:Person)-[:REVIEWED]->(movie)
    OPTIONAL MATCH (fan:Person)-[:FOLLOWS]->(critic)
    WHERE fan <> critic
    RETURN fan
    """
}

test "a filter that tests two parts has to name its part" {
  var query = movie_query()
  movie = query.node("movie", "Movie")
  reviews = query.optional_part()
  review = query.link(query.node("critic", "Person", reviews), "REVIEWED", movie)
  mixed = movie.property("is_silent").equals(true).or_else(review.property("stars").equals(5))
  expect query.filter(mixed) fails :ambiguous_filter
  query.filter(mixed, reviews)
  query.output("movie", movie)
  expect query.build().text == """
    MATCH (movie:Movie)
    OPTIONAL MATCH (critic:Person)-[reviewed:REVIEWED]->(movie)
    WHERE (movie.is_silent = $p1 OR reviewed.stars = $p2)
    RETURN movie
    """
}

test "an empty optional part is left out, unless that would lose a filter" {
  var query = movie_query()
  movie = query.node("movie", "Movie")
  unused = query.optional_part()
  query.output("movie", movie)
  expect query.build().text == "MATCH (movie:Movie)\nRETURN movie"
  query.filter(movie.property("released").equals(1999), unused)
  expect query.build() fails :filter_on_empty_part
}

test "a part that this query doesn't have is refused" {
  var query = movie_query(), other = movie_query()
  expect query.node("movie", "Movie", other.optional_part()) fails :from_another_query(_)

  // This query has a part with the same number, but not in that stage.
  _ = query.optional_part()
  other.group_by([other.node("genre", "Genre")])
  expect query.node("movie", "Movie", other.optional_part()) fails :from_another_query(_)
}
