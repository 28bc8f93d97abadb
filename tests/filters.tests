import graph_query { Condition, Query, Term, Value }
import ./movie_graphs { Person, graph_of }
import ./movies { movie_query, rows_on }

// Returns the WHERE of a query for a movie.
fn written(condition_on: fn(Term) -> Condition) -> Text {
  var query = movie_query()
  movie = query.node("m", "Movie")
  query.filter(condition_on(movie))
  query.output("m", movie)
  query.build().text.lines()[1].trim_prefix("WHERE ")
}

test "each comparison has its operator" {
  expect written(m => m.property("is_silent").equals(true)) == "m.is_silent = $p1"
  expect written(m => m.differs_from(m)) == "m <> m"
  expect written(m => m.property("score").less_than(7)) == "m.score < $p1"
  expect written(m => m.property("released").at_most(1999.5)) == "m.released <= $p1"
  expect written(m => m.property("title").more_than("M")) == "m.title > $p1"
  expect written(m => m.property("score").at_least(m.property("released")))
    == "m.score >= m.released"
  expect written(m => m.property("title").starts_with("A")) == "m.title STARTS WITH $p1"
  expect written(m => m.property("title").ends_with("A")) == "m.title ENDS WITH $p1"
  expect written(m => m.property("title").contains("A")) == "m.title CONTAINS $p1"
  expect written(m => m.property("title").is_in(["A", "B"])) == "m.title IN $p1"
  expect written(m => m.property("tags").has("noir")) == "$p1 IN m.tags"
  expect written(m => m.property("tags").is_missing()) == "m.tags IS NULL"
}

fn same(movie: Term) -> Condition { movie.equals(movie) }

test "conditions keep their grouping" {
  expect written(m => same(m).and_also(same(m)).and_also(same(m))) == "m = m AND m = m AND m = m"
  expect written(m => same(m).and_also(same(m).or_else(same(m)))) == "m = m AND (m = m OR m = m)"
  expect written(m => same(m).and_also(same(m)).or_else(same(m))) == "((m = m AND m = m) OR m = m)"
  expect written(m => same(m).and_also(same(m)).negated().and_also(same(m)))
    == "NOT (m = m AND m = m) AND m = m"
}

test "a negated search of a list passes a missing value only if the list is empty" {
  graph = graph_of([], people: [
    Person { name: "Ann" },
    Person { name: "Bob", follows: ["Cy"] },
    Person { name: "Cy", city: "Oslo" },
    Person { name: "Di", city: "Oslo", follows: ["Cy"] },
  ])

  var query = movie_query()
  person = query.node("person", "Person")
  side = query.side_part()
  followed = query.node("followed", "Person", side)
  query.link(person, "FOLLOWS", followed)
  cities = query.collect("cities", followed.property("city"), side)
  query.filter(cities.has(person.property("city")).negated())
  query.output("name", person.property("name"))
  expect rows_on(graph, query, luck: 0) == ["Ann", "Cy"]
}

test "values travel as parameters, and never change the text" (title: Text, years: List<Int>) {
  var query = movie_query()
  movie = query.node("movie", "Movie")
  query.filter(movie.property("title").equals(title).or_else(movie.property("score").at_least(8.5)))
  query.filter(movie.property("released").is_in(years))
  query.output("movie", movie)
  statement = query.build()
  expect statement.text == """
    MATCH (movie:Movie)
    WHERE (movie.title = $p1 OR movie.score >= $p2)
      AND movie.released IN $p3
    RETURN movie
    """
  expect statement.parameters == Map.of_pairs([
    ("p1", Value.text(title)),
    ("p2", :float(8.5)),
    ("p3", :list(years.map(year => Value.integer(year)))),
  ])
}

test "a value of any type is sent as it was given" (
  title: Text,
  is_silent: Bool,
  year: Int,
  score: F64,
) {
  var query = movie_query()
  movie = query.node("movie", "Movie")
  query.filter(movie.property("title").equals(title[..]))
  query.filter(movie.property("is_silent").equals(is_silent))
  query.filter(movie.property("released").equals(year))
  query.filter(movie.property("score").equals(score))
  query.output("movie", movie)
  sent = query.build().parameters.values()
  expect sent[..3] == [Value.text(title), :boolean(is_silent), :integer(year)]
  expect sent[3..] is [:float(number)] and number.bits() == score.bits()
}

test "a comparison that doesn't fit the schema is refused" {
  expect written(m => m.property("title").equals(1)) fails :type_mismatch(
    "m.title (text) = a value (integer)"
  )
  expect written(m => m.property("title").is_in([1])) fails :type_mismatch(_)
  expect written(m => m.property("title").has("A")) fails :type_mismatch(_)
  expect written(m => m.property("tags").equals("noir")) fails :type_mismatch(_)
  expect written(m => m.property("tags").contains("noir")) fails :type_mismatch(_)
  expect written(m => m.property("is_silent").less_than(true)) fails :type_mismatch(_)
  expect written(m => m.at_least(m)) fails :type_mismatch(_)
  expect written(m => m.is_missing()) fails :not_a_property("m")
  expect written(m => same(m).and_also(m.property("year").equals(1))) fails :unknown_property(
    "m.year"
  )
}
