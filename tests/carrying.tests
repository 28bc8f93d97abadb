import graph_query { Query, Term }
import ./movies { movie_query, rows_of }
import ./starts { Roles, add_reviews, all_roles }

data FilmsAndFans { query: Query, actor: Term, films: Term, fan: Term }

// Counts each actor's films, and then finds their fans.
fn films_then_fans() -> FilmsAndFans {
  var Roles { query, actor, movie } = all_roles()
  query.group_by([actor])
  films = query.count("films", movie)
  fan = query.node("fan", "Person", query.optional_part())
  query.link(fan, "FOLLOWS", actor)
  FilmsAndFans { query, actor, films, fan }
}

fn with_clauses(query: Query) -> List<Text> {
  query.build().text.lines().filter(line => line.starts_with("WITH")).map(line => Text(line))
}

test "a total is carried only as far as it's needed" {
  var FilmsAndFans { query, actor, films, fan } = films_then_fans()
  query.group_by([actor])
  fans = query.count("fans", fan)
  query.output("actor", actor)
  expect with_clauses(query)[1..] == ["WITH actor, count(fan) AS fans"]

  query.filter(fans.more_than(films))
  query.group_by([actor])
  expect with_clauses(query)[1..]
    == ["WITH actor, films, count(fan) AS fans", "WITH DISTINCT actor"]

  query.output("films", films)
  expect with_clauses(query)[2] == "WITH DISTINCT actor, films"
}

test "a total isn't carried into groups that its keys would split" {
  var FilmsAndFans { query, actor, films, fan } = films_then_fans()
  query.group_by([each(fan, actor.property("city"))])
  expect query.output("films", films) fails :not_carried("films")
}

test "a total that depends on another one is carried without it" {
  var FilmsAndFans { query, actor, films, fan } = films_then_fans()
  query.group_by([actor, films])
  fans = query.count("fans", fan)
  query.group_by([actor])
  query.output("fans", fans)
  expect with_clauses(query)[2] == "WITH DISTINCT actor, fans"
}

test "a grand total is carried into any groups that have keys" {
  var query = movie_query()
  person = query.node("person", "Person")
  query.group_by([])
  people = query.count("people", person)
  movie = query.node("movie", "Movie")

  // If there were no movies, "WITH people, count(movie)" would give no row in place of a 0.
  var keyless = copy query
  keyless.group_by([])
  _ = keyless.count("movies", movie)
  expect keyless.output("people", people) fails :not_carried("people")
  keyless.group_by([keyless.node("genre", "Genre")])
  expect keyless.output("people", people) fails :not_carried("people")

  query.group_by([movie.property("released")])
  _ = query.count("movies", movie)
  query.output("people", people)
  expect with_clauses(query)[1]
    == "WITH movie.released AS movie_released, people, count(movie) AS movies"
}

data ReviewedRoles { query: Query, actor: Term, movie: Term, reviews: Term, stars: Term }

// Counts the reviews of each role's movie, and lists their stars.
fn roles_with_reviews(is_cut: Bool = false) -> ReviewedRoles {
  var Roles { query, actor, movie } = all_roles()
  side = add_reviews(edit query, movie)
  query.sort_matches(side.stars, side.part)
  if is_cut { query.cut_matches(1, side.part) }
  reviews = query.count_rows("reviews", side.part)
  stars = query.collect("stars", side.stars, side.part)
  ReviewedRoles { query, actor, movie, reviews, stars }
}

test "a side part's count is carried if the keys determine it, and its list never is" {
  var ReviewedRoles { query, actor, movie, reviews, stars } = roles_with_reviews()
  var by_actor = copy query
  by_actor.group_by([actor])
  expect by_actor.output("reviews", reviews) fails :not_carried("reviews")

  expect query.group_by([movie, stars]) fails :unordered_list("stars")
  query.group_by([movie])
  query.output("title", movie.property("title"))
  query.output("actors", query.count("actors", actor))
  expect with_clauses(query) == ["WITH movie, count(actor) AS actors"]
  query.output("reviews", reviews)
  expect rows_of(query) == ["Alpha, 3, 2", "Beta, 1, 1", "Gamma, 1, 0"]
  expect query.output("stars", stars) fails :not_carried("stars")
}

test "a cut side part's count only gets past a grouping as a key" {
  var ReviewedRoles { query, movie, reviews, .. } = roles_with_reviews(is_cut: true)
  var keyed = copy query
  query.group_by([movie])
  expect query.output("reviews", reviews) fails :not_carried("reviews")
  keyed.group_by([reviews])
  keyed.output("reviews", reviews)
  keyed.output("roles", keyed.count_rows("roles"))
  expect rows_of(keyed) == ["0, 1", "1, 4"]
}

test "an answer that depends on another is only carried if that one could be" {
  var ReviewedRoles { query, movie, reviews, stars, .. } = roles_with_reviews()
  (by_count, by_list) = (query.side_part(), query.side_part())
  query.link(movie, "IN_GENRE", query.node("genre", "Genre", by_count))
  query.filter(reviews.at_least(1), by_count)
  genres = query.count_rows("genres", by_count)
  query.node("anyone", "Person", by_list)
  query.filter(stars.has(5), by_list)
  is_loved = query.has_match("is_loved", by_list)
  query.group_by([movie])
  query.output("genres", genres)
  expect with_clauses(query) == ["WITH DISTINCT movie, genres"]
  expect query.output("is_loved", is_loved) fails :not_carried("is_loved")
}

test "a property is enough of a key for a side part that only uses that property" {
  var query = movie_query()
  movie = query.node("movie", "Movie")
  (released, title) = (movie.property("released"), movie.property("title"))
  side = query.side_part()
  query.filter(query.node("other", "Movie", side).property("released").less_than(released))
  older = query.count_rows("older", side)

  var by_title = copy query, wider = copy query
  by_title.group_by([title])
  expect by_title.output("older", older) fails :not_carried("older")
  _ = wider.count("titles", title, side)
  wider.group_by([released])
  expect wider.output("older", older) fails :not_carried("older")

  query.group_by([released, title])
  query.group_by([released])
  query.output("released", released)
  query.output("older", older)
  expect rows_of(query) == ["1990, 0", "2000, 1", "2010, 2"]
}

test "an answer that uses nothing from outside is carried into any groups that have keys" {
  var query = movie_query()
  movie = query.node("movie", "Movie")
  side = query.side_part()
  people = query.count("people", query.node("person", "Person", side), side)
  var keyless = copy query
  keyless.group_by([])
  expect keyless.output("people", people) fails :not_carried("people")
  query.group_by([movie.property("score")])
  query.output("people", people)
  query.output("movies", query.count_rows("movies"))
  expect rows_of(query) == ["5, 3"]
}
