import graph_query { Order, Query, SidePart, Term }
import ./movies { movie_query, rows_in_order, rows_of }

test "the result can be sorted by its columns, and cut short" {
  var query = movie_query()
  movie = query.node("movie", "Movie")
  query.set_limit(10)
  query.filter(movie.property("is_silent").equals(true))
  query.output("title", movie.property("title"))
  query.output("order", movie.property("score"))
  query.sort_by("order", :descending)
  query.sort_by("title")
  expect query.sort_by("movie") fails :unknown_column("movie")
  statement = query.build()
  expect statement.text.lines()[2..] == [
    "RETURN movie.title AS title, movie.score AS `order`",
    "ORDER BY `order` DESC, title",
    "LIMIT $p2",
  ]
  expect statement.parameters.get("p2") == :integer(10)
}

test "a sort is by the column, even if a node has the same name" {
  var query = movie_query()
  movie = query.node("movie", "Movie")
  query.output("movie", movie.property("title"))
  query.output("year", movie.property("released"))
  query.sort_by("movie", :descending)
  expect query.build().text.lines()[1..]
    == ["RETURN movie.title AS movie, movie.released AS year", "ORDER BY movie DESC"]
  expect rows_in_order(query) == ["Gamma, 2010", "Beta, 2000", "Alpha, 1990"]
}

test "the last limit that's set is the one that's sent, even if it's 0" {
  var query = movie_query()
  query.output("movie", query.node("movie", "Movie"))
  rows = each(0, 1, 1_000_000)
  query.set_limit(5)
  query.set_limit(rows)
  statement = query.build()
  expect statement.text == "MATCH (movie:Movie)\nRETURN movie\nLIMIT $p1"
  expect statement.parameters.values() == [:integer(rows)]
}

test "a missing value sorts as the largest, later sorts break ties, and the limit comes last" {
  var query = movie_query()
  movie = query.node("movie", "Movie")
  critic = query.node("critic", "Person", query.optional_part())
  query.link(critic, "REVIEWED", movie)
  query.output("critic", critic.property("name"))
  query.output("title", movie.property("title"))

  var backward = copy query
  backward.set_limit(3)
  backward.sort_by("critic", :descending)
  backward.sort_by("title")
  expect rows_in_order(backward) == ["null, Gamma", "Eve, Alpha", "Di, Alpha"]

  query.sort_by("critic")
  query.sort_by("title", :descending)
  expect rows_in_order(query) == ["Di, Beta", "Di, Alpha", "Eve, Alpha", "null, Gamma"]
  query.set_limit(0)
  expect rows_in_order(query).is_empty()
}

data LatestFilms { query: Query, person: Term, titles: Term }

// Asks for the titles of each person's latest films.
fn latest_films(films: Size) -> LatestFilms {
  var query = movie_query()
  person = query.node("person", "Person")
  latest = query.side_part()
  movie = query.node("movie", "Movie", latest)
  query.link(person, "ACTED_IN", movie)
  query.sort_matches(movie.property("released"), latest, :descending)
  query.cut_matches(films, latest)
  titles = query.collect("titles", movie.property("title"), latest)
  query.output("name", person.property("name"))
  query.output("titles", titles)
  query.output("films", query.count_rows("films", latest))
  LatestFilms { query, person, titles }
}

test "a side part's answers are of the matches that its cut keeps" {
  (two, none_at_all) = (latest_films(2).query, latest_films(0).query)
  expect rows_of(two)
    == ["Ann, [Gamma, Beta], 2", "Bob, [Alpha], 1", "Cy, [Alpha], 1", "Di, [], 0", "Eve, [], 0"]
  expect rows_of(none_at_all) == ["Ann", "Bob", "Cy", "Di", "Eve"].map(name => "{name}, [], 0")
  expect none_at_all.build().text == two.build().text
  expect two.build().parameters.values() == [:integer(2)]
  expect two.build().text == """
    MATCH (person:Person)
    CALL \{
      WITH person
      MATCH (person)-[:ACTED_IN]->(movie:Movie)
      WITH *
      ORDER BY movie.released DESC
      LIMIT $p1
      RETURN collect(movie.title) AS titles, count(*) AS films
    }
    RETURN person.name AS name, titles, films
    """
}

test "a sorted list has the same limits as any that's collected" {
  var LatestFilms { query, person, titles } = latest_films(2)
  before = query
  expect query.sort_by("titles") fails :unordered_list("titles")
  expect query.filter(titles.equals(titles)) fails :unordered_list("titles")
  expect query.group_by([person, titles]) fails :unordered_list("titles")
  expect query == before

  var later = copy query
  expect later.sort_matches(titles, later.side_part()) fails :unordered_list("titles")
}

data AllReviews { query: Query, reviews: SidePart, name: Term, stars: Term }

// Starts a side part that has every review, with its critic's name.
fn all_reviews() -> AllReviews {
  var query = movie_query()
  reviews = query.side_part()
  critic = query.node("critic", "Person", reviews)
  review = query.link(critic, "REVIEWED", query.node("movie", "Movie", reviews))
  AllReviews { query, reviews, name: critic.property("name"), stars: review.property("stars") }
}

fn top_stars(by_critic: Order, by_stars: Order) -> List<Text> {
  var AllReviews { query, reviews, name, stars } = all_reviews()
  query.sort_matches(name, reviews, by_critic)
  query.cut_matches(1, reviews)
  query.sort_matches(stars, reviews, by_stars)
  query.cut_matches(2, reviews)
  query.output("stars", query.collect("stars", stars, reviews))
  rows_of(query)
}

test "later sorts of a side part break ties, and its last cut applies after them all" {
  expect top_stars(:ascending, :ascending) == ["[3, 5]"]
  expect top_stars(:ascending, :descending) == ["[5, 3]"]
  expect top_stars(:descending, :ascending) == ["[2, 3]"]
  expect top_stars(:descending, :descending) == ["[2, 5]"]
}

test "only a side part that's still open can be sorted, and only a sorted one can be cut" {
  var AllReviews { query, reviews, stars, .. } = all_reviews()
  optional = query.optional_part()
  expect query.cut_matches(1, reviews) fails :cut_without_sort
  expect query.cut_matches(1, optional) fails :not_a_side_part
  expect query.sort_matches(stars, optional) fails :not_a_side_part
  query.sort_matches(stars, reviews)
  reviewed = query.has_match("reviewed", reviews)
  expect query.cut_matches(1, reviews) fails :closed_side_part
  expect query.sort_matches(stars, reviews) fails :closed_side_part

  query.output("reviewed", reviewed)
  other = query.side_part()
  expect query.sort_matches(stars, other) fails :inside_side_part("REVIEWED")
  query.sort_matches(reviewed, other)
  expect query.build() fails :unanswered_side_part
}
