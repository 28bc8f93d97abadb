// Queries far larger than anyone writes by hand, as a program might generate them.
import graph_query { Condition, Value }
import ./movies { movie_query }

test "a chain of 20,000 links that are added backward is one path" {
  var query = movie_query()
  people = List.filled_by(20_001, n => query.node("person{n}", "Person"))
  for n in reverse 0..20_000 { query.link(people[n], "FOLLOWS", people[n + 1]) }
  query.output("first", people[0])
  text = query.build().text
  expect text.lines().size == 2 and text.count("-[:FOLLOWS]->") == 20_000
}

test "a filter can have 20,000 alternatives" {
  var query = movie_query()
  born = query.node("person", "Person").property("born")
  var condition = born.equals(0)
  for year in 1..20_000 { condition = condition.or_else(born.equals(year)) }
  query.filter(condition)
  query.output("born", born)
  expect query.build().parameters.size == 20_000
}

test "a filter can have 100,000 alternatives that are each put in front" {
  var query = movie_query()
  born = query.node("person", "Person").property("born")
  var condition = born.equals(0)
  for year in 1..100_000 { condition = born.equals(year).or_else(condition) }
  query.filter(condition)
  query.output("born", born)
  expect query.build().parameters.values()
    == List.filled_by(100_000, n => Value.integer(99_999 - n))
}

type Growth = or_after | or_before | and_after | and_before | negation

fn grown(take long: Condition, growth: Growth, take short: Condition) -> Condition {
  match growth {
    :or_after => long.or_else(short)
    :or_before => short.or_else(long)
    :and_after => long.and_also(short)
    :and_before => short.and_also(long)
    :negation => long.negated()
  }
}

// If any of these moved the whole condition each time, the test would run out of time.
test "a condition can grow for 100,000 steps, in any two ways by turns" {
  ways = [each(Growth.all), each(Growth.all)]
  var query = movie_query()
  born = query.node("person", "Person").property("born")
  var condition = born.equals(0)
  for step in 0..100_000 {
    condition = grown(condition, ways[step % 2], born.equals(step))
  }

  query.filter(condition)
  query.output("born", born)
  statement = query.build()
  negations = 50_000 * ways.count(way => way == :negation)
  expect statement.text.count("NOT (") == negations
  expect statement.parameters.size == 100_001 - negations
}

test "the first of 500 stages' counts reaches the end, and the others aren't carried" {
  var query = movie_query()
  person = query.node("person", "Person")
  for n in 0..500 {
    fan = query.node("fan{n}", "Person", query.optional_part())
    query.link(fan, "FOLLOWS", person)
    query.group_by([person])
    fans = query.count("fans{n}", fan)
    if n == 0 { query.output("fans", fans) }
  }

  text = query.build().text
  expect text.count("WITH person, fans0, count(") == 499
}

test "10,000 side parts can each depend on the one before, and be filtered on" {
  var query = movie_query()
  person = query.node("person", "Person")
  var limit = person.property("born")
  for n in 0..10_000 {
    side = query.side_part()
    fan = query.node("fan{n}", "Person", side)
    query.filter(query.link(fan, "FOLLOWS", person).property("since").at_least(limit))
    limit = query.count_rows("fans{n}", side)
    query.filter(limit.at_least(1))
  }

  query.group_by([person])
  query.output("fans", limit)
  text = query.build().text
  expect text.count(":FOLLOWS]") == 10_000 and text.count("WITH *") == 10_000
  expect text.ends_with("WITH DISTINCT person, fans9999\nRETURN fans9999 AS fans")
}

test "a side part with 20,000 answers has its link once" {
  var query = movie_query()
  person = query.node("person", "Person")
  side = query.side_part()
  fan = query.node("fan", "Person", side)
  query.link(fan, "FOLLOWS", person)
  for n in 0..20_000 { query.output("fans{n}", query.count("fans{n}", fan, side)) }
  statement = query.build()
  expect statement.text.count("FOLLOWS") == 1 and statement.columns.size == 20_000
}

test "10,000 averages can each depend on the one before, and all be carried" {
  var query = movie_query()
  person = query.node("person", "Person")
  var limit = person.property("born")
  for n in 0..10_000 {
    side = query.side_part()
    since = query.link(query.node("fan{n}", "Person", side), "FOLLOWS", person).property("since")
    query.filter(since.at_least(limit))
    limit = query.average("since{n}", since, side)
    query.output("since{n}", limit)
  }

  query.group_by([person])
  text = query.build().text
  expect text.count("avg(") == 10_000 and text.count("head(collect(") == 1
  expect text.count("] AS since") == 10_000
}

test "10,000 cut side parts can each depend on the one before, and all give keys" {
  var query = movie_query()
  person = query.node("person", "Person")
  var limit = person.property("born"), keys = [person].list()
  for n in 0..10_000 {
    side = query.side_part()
    since = query.link(query.node("fan{n}", "Person", side), "FOLLOWS", person).property("since")
    query.filter(since.at_least(limit))
    query.sort_matches(since, side)
    query.cut_matches(1, side)
    limit = query.least("since{n}", since, side)
    keys.push(limit)
  }

  query.group_by(keys.reversed())
  query.output("rows", query.count_rows("rows"))
  text = query.build().text
  expect text.contains("\nWITH person, head(collect([since9999, ")
  expect text.count("] AS since") == 10_000
}

test "a side part can read 10,000 links" {
  var query = movie_query()
  people = List.filled_by(10_001, n => query.node("person{n}", "Person"))
  side = query.side_part()
  query.node("movie", "Movie", side)
  for n in 0..10_000 {
    query.filter(query.link(people[n], "FOLLOWS", people[n + 1]).property("since").equals(n), side)
  }

  query.output("movies", query.count_rows("movies", side))
  expect query.build().text.lines()[2].count("follows") == 10_000
}
