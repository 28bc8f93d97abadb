import graph_query { Query, Term }
import ./movies { movie_query }

// Counts each actor's films, and then finds their fans.
fn films_then_fans() -> (Query, Term, Term, Term) {
  var query = movie_query()
  actor = query.node("actor", "Person")
  movie = query.node("movie", "Movie")
  query.link(actor, "ACTED_IN", movie)
  query.group_by([actor])
  films = query.count("films", movie)
  fan = query.node("fan", "Person", query.optional_part())
  query.link(fan, "FOLLOWS", actor)
  (query, actor, films, fan)
}

fn with_clauses(query: Query) -> List<Text> {
  query.build().text.lines().filter(line => line.starts_with("WITH")).map(line => Text(line))
}

test "a total is carried only as far as it's needed" {
  var (query, actor, films, fan) = films_then_fans()
  query.group_by([actor])
  fans = query.count("fans", fan)
  query.output("actor", actor)
  expect with_clauses(query)[1..] == ["WITH actor, count(fan) AS fans"]

  query.filter(fans.more_than(films))
  query.group_by([actor])
  expect with_clauses(query)[1..]
    == ["WITH actor, films, count(fan) AS fans", "WITH DISTINCT actor"]

  query.output("films", films)
  expect with_clauses(query)[2] == "WITH DISTINCT actor, films"
}

test "a total isn't carried into groups that its keys would split" {
  var (query, actor, films, fan) = films_then_fans()
  query.group_by([each(fan, actor.property("city"))])
  expect query.output("films", films) fails :not_carried("films")
}

test "a total that depends on another one is carried without it" {
  var (query, actor, films, fan) = films_then_fans()
  query.group_by([actor, films])
  fans = query.count("fans", fan)
  query.group_by([actor])
  query.output("fans", fans)
  expect with_clauses(query)[2] == "WITH DISTINCT actor, fans"
}

test "a grand total is carried into any groups that have keys" {
  var query = movie_query()
  person = query.node("person", "Person")
  query.group_by([])
  people = query.count("people", person)
  movie = query.node("movie", "Movie")

  // If there were no movies, "WITH people, count(movie)" would give no row in place of a 0.
  var keyless = copy query
  keyless.group_by([])
  _ = keyless.count("movies", movie)
  expect keyless.output("people", people) fails :not_carried("people")
  keyless.group_by([keyless.node("genre", "Genre")])
  expect keyless.output("people", people) fails :not_carried("people")

  query.group_by([movie.property("released")])
  _ = query.count("movies", movie)
  query.output("people", people)
  expect with_clauses(query)[1]
    == "WITH movie.released AS movie_released, people, count(movie) AS movies"
}
