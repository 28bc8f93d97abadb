// What can be done with a side part's answers.
import graph_query { Query, SidePart, Term }
import ./movies { movie_query, rows_in_order, rows_of }

data SeenMovies { query: Query, movie: Term, seen: Term }

// Asks of each movie whether Eve reviewed it.
fn movies_for_eve() -> SeenMovies {
  var query = movie_query()
  (movie, eve) = (query.node("movie", "Movie"), query.node("eve", "Person"))
  query.filter(eve.property("name").equals("Eve"))
  query.output("title", movie.property("title"))
  review = query.side_part()
  query.link(eve, "REVIEWED", movie, review)
  seen = query.has_match("seen", review)
  SeenMovies { query, movie, seen }
}

test "a filter on an answer discards rows" {
  var SeenMovies { query, seen, .. } = movies_for_eve()
  query.filter(seen.equals(false))
  expect rows_of(query) == ["Beta", "Gamma"]
}

test "a filter can combine an answer with the main part" {
  var SeenMovies { query, movie, seen } = movies_for_eve()
  query.filter(seen.equals(false).or_else(movie.property("released").less_than(1995)))
  query.output("seen", seen)
  expect rows_of(query) == ["Alpha, true", "Beta, false", "Gamma, false"]
  expect query.build().text == """
    MATCH (movie:Movie),
          (eve:Person)
    WHERE eve.name = $p1
    CALL \{
      WITH movie, eve
      MATCH (eve)-[:REVIEWED]->(movie)
      RETURN count(*) > 0 AS seen
    }
    WITH *
    WHERE (seen = $p2 OR movie.released < $p3)
    RETURN movie.title AS title, seen
    """
}

test "an answer can be sorted by, grouped by and totaled" {
  var SeenMovies { query, movie, seen } = movies_for_eve()
  var grouped = copy query
  query.output("seen", seen)
  query.sort_by("seen")
  query.sort_by("title", :descending)
  expect rows_in_order(query) == ["Gamma, false", "Beta, false", "Alpha, true"]

  grouped.group_by([seen, movie.property("title")])
  grouped.output("answers", grouped.collect("answers", seen))
  grouped.output("count", grouped.count("count", seen))
  grouped.filter(seen.equals(false))
  expect rows_of(grouped) == ["Beta, [false], 1", "Gamma, [false], 1"]
}

test "a part can only use the answers of earlier side parts" {
  var query = movie_query()
  movie = query.node("movie", "Movie")
  (earlier, side, later) = (query.optional_part(), query.side_part(), query.optional_part())
  first = query.link(query.node("critic", "Person", earlier), "REVIEWED", movie).property("stars")
  last = query.link(query.node("other", "Person", later), "REVIEWED", movie).property("stars")
  query.link(query.node("actor", "Person", side), "ACTED_IN", movie)
  expect query.filter(last.equals(5), side) fails :from_later_part("REVIEWED")
  actors = query.count_rows("actors", side)
  expect query.count("stars", last, side) fails :from_later_part("REVIEWED")
  expect query.collect("counts", actors, side) fails :from_later_part("actors")
  expect query.filter(first.more_than(actors)) fails :from_later_part("actors")
  expect query.filter(last.equals(5).or_else(actors.equals(1))) fails :ambiguous_filter

  query.filter(last.more_than(actors))
  query.output("first", first)
  query.output("last", last)
  expect rows_of(query) == ["2, 5", "3, 3", "5, 5", "null, null"]
}

data OptionalCritics { query: Query, movie: Term, critic: Term }

// Asks for each movie and its optional critic.
fn movies_and_optional_critics() -> OptionalCritics {
  var query = movie_query()
  movie = query.node("movie", "Movie")
  critic = query.node("critic", "Person", query.optional_part())
  query.link(critic, "REVIEWED", movie)
  query.output("title", movie.property("title"))
  query.output("critic", critic.property("name"))
  OptionalCritics { query, movie, critic }
}

fn count_followers(edit query: Query, person: Term) -> Term {
  side = query.side_part()
  query.link(query.node("fan", "Person", side), "FOLLOWS", person)
  query.count_rows("fans", side)
}

// Counts the movie's actors, if the answer is at least 1.
fn count_actors_if(edit query: Query, movie: Term, answer: Term) -> Term {
  side = query.side_part()
  query.link(query.node("actor", "Person", side), "ACTED_IN", movie)
  query.filter(answer.at_least(1), side)
  query.count_rows("actors", side)
}

test "only a later part can filter on an answer that depends on something optional" {
  var OptionalCritics { query, movie, critic } = movies_and_optional_critics()
  fans = count_followers(edit query, critic)
  query.output("fans", fans)
  expect rows_of(query) == ["Alpha, Di, 1", "Alpha, Eve, 0", "Beta, Di, 1", "Gamma, null, 0"]
  expect not query.build().columns[2].may_be_null
  expect query.filter(fans.at_least(1)) fails :optional_answer("fans")

  actors = count_actors_if(edit query, movie, fans)
  query.output("actors", actors)
  expect rows_of(query)
    == ["Alpha, Di, 1, 3", "Alpha, Eve, 0, 0", "Beta, Di, 1, 1", "Gamma, null, 0, 0"]
  expect query.filter(actors.at_least(1)) fails :optional_answer("actors")

  query.group_by([fans, actors])
  expect query.filter(actors.at_least(1)) fails :optional_answer("actors")
}

test "a later answer that totals something optional can't come with a filter, in either order" {
  var OptionalCritics { query, movie, critic } = movies_and_optional_critics()
  side = query.side_part()
  query.link(movie, "IN_GENRE", query.node("genre", "Genre", side))
  genres = query.count_rows("genres", side)
  actors = count_actors_if(edit query, movie, genres)
  tested = each(genres, actors)

  var filtered = copy query
  filtered.filter(tested.at_least(1))
  before = filtered
  expect filtered.count("critics", critic, side) fails :optional_answer("{tested}")
  expect filtered == before

  _ = query.count("critics", critic, side)
  expect query.filter(tested.at_least(1)) fails :optional_answer("{tested}")
}
