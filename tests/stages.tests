import graph_query { Type }
import ./starts { Roles, all_roles }

test "a stage counts and collects, and the next one goes on from its groups" {
  var Roles { query, actor, movie } = all_roles()
  query.output("name", actor.property("name"))
  query.group_by([actor])
  films = query.count("films", movie)
  query.filter(films.at_least(2))
  query.output("titles", query.collect_distinct("titles", movie.property("title")))
  fan = query.node("fan", "Person")
  query.link(fan, "FOLLOWS", actor)
  query.filter(fan.property("born").more_than(films))
  query.output("films", films)
  statement = query.build()
  expect statement.text == """
    MATCH (actor:Person)-[:ACTED_IN]->(movie:Movie)
    WITH actor, count(movie) AS films, collect(DISTINCT movie.title) AS titles
    WHERE films >= $p1
    MATCH (fan:Person)-[:FOLLOWS]->(actor)
    WHERE fan.born > films
    RETURN actor.name AS name, titles, films
    """
  expect statement.columns.map(column => (column.kind, column.may_be_null))
    == [(Type.text, true), (:list(:text), false), (:integer, false)]
}

test "a key that nothing reads still groups the count" {
  var Roles { query, actor, movie } = all_roles()
  query.group_by([actor, actor.property("name"), actor])
  query.output("films", query.count_distinct("films", movie))
  expect query.build().text.lines()[1..]
    == ["WITH actor, count(DISTINCT movie) AS films", "RETURN films"]
}

test "a property that's grouped by can be read, and grouped by again" {
  var Roles { query, actor, movie } = all_roles()
  city = actor.property("city")
  query.group_by([city, movie])
  query.group_by([city])
  query.output("movies", query.collect("movies", movie))
  query.filter(city.is_missing().negated())
  query.output("city", city)
  expect query.output("name", actor.property("name")) fails :not_carried("actor.name")
  statement = query.build()
  expect statement.text == """
    MATCH (actor:Person)-[:ACTED_IN]->(movie:Movie)
    WITH DISTINCT actor.city AS actor_city, movie
    WITH actor_city, collect(movie) AS movies
    WHERE NOT (actor_city IS NULL)
    RETURN movies, actor_city AS city
    """
  expect statement.columns.map(column => column.may_be_null) == [false, true]
}

test "a variable that would regroup a count is refused wherever it's read" {
  var Roles { query, actor, movie } = all_roles()
  query.output("title", movie.property("title"))
  query.group_by([actor])
  _ = query.count_rows("roles")
  expect query.build() fails :not_carried("movie.title")
  expect query.output("movie", movie) fails :not_carried("movie")
  expect query.filter(movie.property("released").equals(1999)) fails :not_carried("movie.released")
  expect query.link(actor, "DIRECTED", movie) fails :not_carried("movie")
  expect query.group_by([movie]) fails :not_carried("movie")
  query.group_by([])
  expect query.count("movies", movie) fails :not_carried("movie")
}

test "an optional node is still optional in later stages" {
  var Roles { query, actor, movie } = all_roles()
  reviews = query.optional_part()
  critic = query.node("critic", "Person", reviews)
  stars = query.link(critic, "REVIEWED", movie).property("stars")
  query.group_by([actor, critic, stars])
  expect query.filter(critic.property("born").equals(1970)) fails :needs_optional_part("critic")
  expect query.filter(stars.equals(5)) fails :needs_optional_part("REVIEWED.stars")
  expect query.link(critic, "FOLLOWS", actor) fails :needs_optional_part("critic")
  expect query.filter(stars.equals(5), reviews) fails :from_earlier_stage

  following = query.optional_part()
  query.output("follows", query.link(critic, "FOLLOWS", actor, following))
  query.filter(stars.equals(5), following)
  expect query.build().text.lines()[2..] == [
    "WITH DISTINCT actor, critic, reviewed.stars AS reviewed_stars",
    "OPTIONAL MATCH (critic)-[follows:FOLLOWS]->(actor)",
    "WHERE reviewed_stars = $p1",
    "RETURN follows",
  ]
}

test "a total needs a grouping, and a grouping needs a key or a total" {
  var Roles { query, actor, .. } = all_roles()
  expect query.count("actors", actor) fails :no_grouping
  query.group_by([])
  expect query.group_by([]) fails :empty_grouping
  expect query.count_rows("actor") fails :duplicate_name("actor")
  query.output("roles", query.count_rows("roles"))
  expect query.build().text.lines()[1..] == ["WITH count(*) AS roles", "RETURN roles"]
  query.node("genre", "Genre")
  expect query.count_rows("genres") fails :no_grouping
}

test "a total is refused once an optional part of its stage has a node or a link" {
  var Roles { query, actor, movie } = all_roles()
  query.group_by([actor, movie])
  part = query.optional_part()
  _ = query.optional_part()
  expect query.count_rows("roles") succeeds

  if each(true, false) {
    query.node("fan", "Person", part)
  } else {
    query.link(actor, "DIRECTED", movie, part)
  }

  expect query.count_rows("rows") fails :no_grouping
  expect query.collect("titles", movie.property("title")) fails :no_grouping
}
