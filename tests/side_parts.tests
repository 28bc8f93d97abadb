import graph_query { Query, SidePart, Term, Type }
import ./movies { movie_query, rows_of }
import ./starts { Reviews, Roles, add_reviews, all_roles }

data MovieCritics { query: Query, movie: Term, reviews: SidePart, critic: Term }

// Asks for each movie's title, and starts a side part that has the movie's critics.
fn movies_and_critics() -> MovieCritics {
  var query = movie_query()
  movie = query.node("movie", "Movie")
  query.output("title", movie.property("title"))
  Reviews { part: reviews, critic, .. } = add_reviews(edit query, movie)
  MovieCritics { query, movie, reviews, critic }
}

test "side parts don't multiply each other" {
  var query = movie_query()
  movie = query.node("movie", "Movie")
  (cast, genres) = (query.side_part(), query.side_part())
  Reviews { part: reviews, stars, .. } = add_reviews(edit query, movie)
  query.link(query.node("actor", "Person", cast), "ACTED_IN", movie)
  query.link(movie, "IN_GENRE", query.node("genre", "Genre", genres))
  query.sort_matches(stars, reviews, :descending)
  query.output("title", movie.property("title"))
  query.output("actors", query.count_rows("actors", cast))
  query.output("genres", query.count_rows("genres", genres))
  query.output("reviews", query.count_rows("reviews", reviews))
  query.output("stars", query.collect("stars", stars, reviews))
  expect rows_of(query) == ["Alpha, 3, 2, 2, [5, 2]", "Beta, 1, 0, 1, [3]", "Gamma, 1, 0, 0, []"]

  statement = query.build()
  expect ["ACTED_IN", "IN_GENRE", "REVIEWED"].all(link => statement.text.count(link) == 1)
  expect statement.columns[1..].all(column => not column.may_be_null)
}

test "a side part gives each kind of answer from one match, and never a null" {
  var MovieCritics { query, movie, reviews, critic } = movies_and_critics()
  genre = query.node("genre", "Genre", reviews)
  query.link(movie, "IN_GENRE", genre)
  query.filter(critic.property("name").equals("Di"))
  query.output("known", query.has_match("known", reviews))
  query.output("rows", query.count_rows("rows", reviews))
  query.output("cities", query.count("cities", critic.property("city"), reviews))
  query.output("critics", query.count_distinct("critics", critic, reviews))
  query.output("names", query.collect("names", critic.property("name"), reviews))
  query.output("titles", query.collect_distinct("titles", movie.property("title"), reviews))
  expect rows_of(query) == [
    "Alpha, true, 2, 0, 1, [Di, Di], [Alpha]",
    "Beta, false, 0, 0, 0, [], []",
    "Gamma, false, 0, 0, 0, [], []",
  ]

  statement = query.build()
  expect statement.text.count("REVIEWED") == 1 and statement.text.count("IN_GENRE") == 1
  expect statement.columns[1..].map(column => column.kind)
    == [Type.boolean, :integer, :integer, :integer, :list(:text), :list(:text)]
  expect statement.columns[1..].all(column => not column.may_be_null)
}

test "a side part is a subquery that's handed just what it reads" {
  var MovieCritics { query, reviews, critic, .. } = movies_and_critics()
  query.node("genre", "Genre")
  query.node("other", "Person", reviews)
  query.filter(critic.property("born").less_than(1970))
  query.output("known", query.has_match("known", reviews))
  _ = query.side_part()
  everyone = query.side_part()
  _ = query.count("people", query.node("person", "Person", everyone), everyone)
  expect query.build().text == """
    MATCH (movie:Movie),
          (genre:Genre)
    CALL \{
      WITH movie
      MATCH (other:Person),
            (critic:Person)-[:REVIEWED]->(movie)
      WHERE critic.born < $p1
      RETURN count(*) > 0 AS known
    }
    CALL \{
      MATCH (person:Person)
      RETURN count(person) AS people
    }
    RETURN movie.title AS title, known
    """
}

test "a side part reads a total that has to be carried to it" {
  var Roles { query, actor, movie } = all_roles()
  query.group_by([movie])
  actors = query.count("actors", actor)
  query.group_by([movie])
  reviews = add_reviews(edit query, movie)
  query.filter(reviews.stars.more_than(actors))
  query.output("title", movie.property("title"))
  query.output("good", query.count_rows("good", reviews.part))
  expect rows_of(query) == ["Alpha, 1", "Beta, 1", "Gamma, 0"]
}

test "a side part's own nodes can't be used outside it" {
  var MovieCritics { query, movie, reviews, critic } = movies_and_critics()
  _ = query.count_rows("reviews", reviews)
  other = if each(true, false) { query.side_part() } else { query.optional_part() }
  fan = query.node("fan", "Person", other)
  before = query
  expect query.output("critic", critic) fails :inside_side_part("critic")
  expect query.link(critic, "DIRECTED", movie, other) fails :inside_side_part("critic")
  expect query.link(fan, "FOLLOWS", critic) fails :inside_side_part("critic")
  expect query.filter(fan.differs_from(critic)) fails :inside_side_part("critic")
  expect query == before
}

test "a side part's own nodes can't be grouped by, totaled or linked in the next stage" {
  var MovieCritics { query, movie, reviews, critic } = movies_and_critics()
  _ = query.count_rows("reviews", reviews)
  expect query.group_by([critic.property("city")]) fails :inside_side_part("critic.city")
  query.group_by([movie])
  expect query.count("critics", critic) fails :inside_side_part("critic")
  expect query.link(critic, "DIRECTED", movie, query.side_part()) fails :inside_side_part("critic")
}

test "an answer closes its side part, and a grouping closes it to answers" {
  var MovieCritics { query, movie, reviews, critic } = movies_and_critics()
  _ = query.count_rows("reviews", reviews)
  before = query
  expect query.node("fan", "Person", reviews) fails :closed_side_part
  expect query.link(critic, "REVIEWED", movie) fails :closed_side_part
  expect query.filter(critic.property("born").equals(1970)) fails :closed_side_part
  expect query.filter(movie.property("released").equals(1990), reviews) fails :closed_side_part
  expect query.has_match("critic", reviews) fails :duplicate_name("critic")
  expect query == before
  expect query.has_match("known", reviews) succeeds
  query.group_by([movie])
  expect query.count_rows("more", reviews) fails :from_earlier_stage
}

test "a side part needs a node or a link to answer, and an answer if it has anything in it" {
  var query = movie_query()
  (person, movie) = (query.node("person", "Person"), query.node("movie", "Movie"))
  query.output("movie", movie)
  side = query.side_part()
  expect query.build().text.lines().size == 3
  var filtered = copy query
  filtered.filter(movie.property("released").equals(1990), side)
  expect filtered.has_match("known", side) fails :empty_side_part
  expect filtered.build() fails :unanswered_side_part

  empty = query
  expect query.count_rows("reviews", side) fails :empty_side_part
  expect query == empty
  query.link(person, "REVIEWED", movie, side)
  linked = query
  expect query.build() fails :unanswered_side_part
  expect query.group_by([movie]) fails :unanswered_side_part
  expect query == linked
}

test "one kind of part isn't taken for the other" {
  var query = movie_query(), other = movie_query()
  (optional, side) = (query.optional_part(), other.side_part())
  query.node("movie", "Movie", optional)
  expect query.count_rows("movies", optional) fails :not_a_side_part
  expect query.count_rows("movies", side) fails :from_another_query("the side part")
  expect other.node("movie", "Movie", optional) fails :from_another_query("the optional part")
}
