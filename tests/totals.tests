// Sums, averages, least and greatest.
import graph_query { Query, Term, Type }
import ./movies { movie_query, rows_in_order, rows_of }
import ./starts { Reviews, Roles, add_reviews, all_roles }

data RatedMovies { query: Query, total: Term, rating: Term, worst: Term, best: Term }

// Asks for each movie's title, and the sum, average, least and greatest of its stars.
fn rated_movies() -> RatedMovies {
  var query = movie_query()
  movie = query.node("movie", "Movie")
  Reviews { part: reviews, stars, .. } = add_reviews(edit query, movie)
  (total, rating) = (query.sum("total", stars, reviews), query.average("rating", stars, reviews))
  (worst, best) = (query.least("worst", stars, reviews), query.greatest("best", stars, reviews))
  query.output("title", movie.property("title"))
  for answer in [total, rating, worst, best] { query.output("{answer}", answer) }
  RatedMovies { query, total, rating, worst, best }
}

fn column_types(query: Query) -> List<(Type, Bool)> {
  query.build().columns.map(column => (column.kind, column.may_be_null))
}

test "a side part gives a sum, an average, a least and a greatest" {
  query = rated_movies().query
  expect rows_of(query)
    == ["Alpha, 7, 3.5, 2, 5", "Beta, 3, 3.0, 3, 3", "Gamma, 0, null, null, null"]
  expect column_types(query)[1..]
    == [(Type.integer, false), (:float, true), (:integer, true), (:integer, true)]
}

test "a group has the least and the average of a number, and the greatest of a text" {
  var Roles { query, actor, movie } = all_roles()
  query.group_by([actor])
  query.output("name", actor.property("name"))
  query.output("debut", query.least("debut", movie.property("released")))
  query.output("year", query.average("year", movie.property("released")))
  query.output("title", query.greatest("title", movie.property("title")))
  expect rows_of(query)
    == ["Ann, 1990, 2000.0, Gamma", "Bob, 1990, 1990.0, Alpha", "Cy, 1990, 1990.0, Alpha"]
  expect column_types(query)[1..] == [(Type.integer, true), (:float, true), (:text, true)]
}

fn prices_after(year: Int?) -> Query {
  var query = movie_query()
  movie = query.node("movie", "Movie")
  if year is some(given) { query.filter(movie.property("released").more_than(given)) }
  query.group_by([])
  query.output("cost", query.sum("cost", movie.property("price")))
  query.output("usual", query.average("usual", movie.property("price")))
  query
}

test "missing values are left out, and the sum of no floats is a float" {
  expect rows_of(prices_after(none)) == ["6.5, 3.25"]
  expect rows_of(prices_after(2020)) == ["0.0, null"]
  expect rows_of(prices_after(2005)) == ["0.0, null"]
  expect column_types(prices_after(none)) == [(Type.float, false), (:float, true)]
  expect prices_after(none).build().text.lines()[1]
    == "WITH toFloat(sum(movie.price)) AS cost, avg(movie.price) AS usual"
}

test "a side part's sum of no floats is a float too" {
  var query = movie_query()
  person = query.node("person", "Person")
  roles = query.side_part()
  movie = query.node("movie", "Movie", roles)
  query.link(person, "ACTED_IN", movie)
  query.output("cost", query.sum("cost", movie.property("price"), roles))
  query.output("lowest", query.least("lowest", movie.property("price"), roles))
  expect rows_of(query) == ["0.0, null", "0.0, null", "2.5, 2.5", "2.5, 2.5", "6.5, 2.5"]
}

test "a side part's sum and greatest are carried as a count is" {
  var Roles { query, actor, movie } = all_roles()
  Reviews { part: reviews, stars, .. } = add_reviews(edit query, movie)
  (total, best) = (query.sum("total", stars, reviews), query.greatest("best", stars, reviews))
  var by_actor = copy query
  by_actor.group_by([actor])
  expect by_actor.output("total", total) fails :not_carried("total")

  query.group_by([movie])
  query.output("title", movie.property("title"))
  query.output("actors", query.count("actors", actor))
  query.output("total", total)
  query.output("best", best)
  expect rows_of(query) == ["Alpha, 3, 7, 5", "Beta, 1, 3, 3", "Gamma, 1, 0, null"]
  expect query.build().text.contains("WITH movie, total, best, count(actor) AS actors")
  expect column_types(query)[2..] == [(Type.integer, false), (:integer, true)]
}

test "a count can be totaled, and a repeated value counts each time" {
  var query = movie_query()
  movie = query.node("movie", "Movie")
  roles = query.side_part()
  query.link(query.node("actor", "Person", roles), "ACTED_IN", movie)
  actors = query.count_rows("actors", roles)
  query.group_by([])
  query.output("roles", query.sum("roles", actors))
  query.output("fewest", query.least("fewest", actors))
  query.output("most", query.greatest("most", actors))
  expect rows_of(query) == ["5, 1, 3"]
}

test "a total of the wrong type is refused, and changes nothing" {
  var query = movie_query()
  movie = query.node("movie", "Movie")
  Reviews { part: reviews, stars, .. } = add_reviews(edit query, movie)
  (is_seen, all_stars) = (query.has_match("is_seen", reviews), query.collect("all", stars, reviews))
  query.group_by([])
  before = query
  expect query.sum("x", movie.property("title")) fails :cannot_total("sum", "text")
  expect query.average("x", is_seen) fails :cannot_total("average", "boolean")
  expect query.least("x", movie) fails :cannot_total("least", "Movie node")
  expect query.greatest("x", all_stars) fails :cannot_total("greatest", "list of integer")
  expect query == before
}

fn titles_of(query: Query) -> List<Text> { rows_in_order(query).map(row => Text(row.cut(',').0)) }

test "a null average passes neither a comparison nor its negation, and is missing" {
  var RatedMovies { query, rating, .. } = rated_movies()
  query.sort_by("rating")
  var negated = copy query, missing = copy query
  query.filter(rating.at_least(3))
  expect titles_of(query) == ["Beta", "Alpha"]
  negated.filter(rating.at_least(3).negated())
  expect titles_of(negated).is_empty()
  missing.filter(rating.is_missing())
  expect titles_of(missing) == ["Gamma"]
}

test "a least or a greatest can be tested for being missing, and a sum can't" {
  var RatedMovies { query, total, worst, best, .. } = rated_movies()
  before = query
  expect query.filter(total.is_missing()) fails :not_a_property("total")
  expect query == before
  query.filter(each(worst, best).is_missing())
  expect titles_of(query) == ["Gamma"]
}

test "a null average sorts as the largest, so the best rated have to leave it out" {
  var RatedMovies { query, rating, .. } = rated_movies()
  query.sort_by("rating", :descending)
  query.set_limit(2)
  expect titles_of(query) == ["Gamma", "Alpha"]
  query.filter(rating.is_missing().negated())
  expect titles_of(query) == ["Alpha", "Beta"]
}

test "a null total can be a key, and is left out when it's totaled again" {
  var query = movie_query()
  Reviews { part: reviews, stars, .. } = add_reviews(edit query, query.node("movie", "Movie"))
  rating = query.average("rating", stars, reviews)
  var overall = copy query
  query.group_by([rating])
  query.filter(rating.is_missing())
  query.output("rating", rating)
  query.output("movies", query.count_rows("movies"))
  expect rows_of(query) == ["null, 1"]
  expect column_types(query)[0] == (Type.float, true)

  overall.group_by([])
  overall.output("rated", overall.count("rated", rating))
  overall.output("usual", overall.average("usual", rating))
  expect rows_of(overall) == ["2, 3.25"]
}
