// A side part is run again for each row, and may add its floats in another order each time. The
// last digit of its sum or average can then differ between rows, and that mustn't split a group.
import graph_query { Query, Schema, SidePart, Term }
import ./database { run }
import ./graphs { Cell, Graph }
import ./movie_graphs { Movie, graph_of }
import ./movies { movie_query, rows_on }
import ./starts { Roles, all_roles }

// Ann was in the first three movies. Their prices add up to 0.6 backward, and to a little
// more forward.
fn cheap_movies() -> Graph {
  graph_of([
    Movie { title: "Alpha", price: 0.1, actors: ["Ann"] },
    Movie { title: "Beta", price: 0.2, actors: ["Ann"] },
    Movie { title: "Gamma", price: 0.3, actors: ["Ann"] },
    Movie { title: "Delta", price: 0.6 },
  ])
}

data PricedRoles { query: Query, actor: Term, side: SidePart, price: Term }

// Gives each role a side part that has the prices of all of its actor's movies.
fn roles_with_prices() -> PricedRoles {
  var Roles { query, actor, .. } = all_roles()
  side = query.side_part()
  film = query.node("film", "Movie", side)
  query.link(actor, "ACTED_IN", film)
  PricedRoles { query, actor, side, price: film.property("price") }
}

fn first_column(query: Query) -> List<Cell> {
  run(query.build(), cheap_movies()).map(row => row[0])
}

test "a side part's sum of floats or average is carried without splitting a group" {
  var PricedRoles { query, actor, side, price } = roles_with_prices()
  cost = if each(true, false) {
    query.sum("cost", price, side)
  } else {
    query.average("cost", price, side)
  }

  var ungrouped = copy query
  ungrouped.output("cost", cost)
  costs = first_column(ungrouped)
  expect costs[0] != costs[1]

  query.group_by([actor])
  var uncounted = copy query
  uncounted.output("cost", cost)
  expect first_column(uncounted) is [one] and costs.has(one)
  expect uncounted.build().text.contains("\nWITH actor, head(collect(cost)) AS cost\n")

  query.output("roles", query.count_rows("roles"))
  query.output("cost", cost)
  expect first_column(query) == [:integer(3)]
}

test "an answer that depends on a rounded one is carried without splitting a group" {
  var PricedRoles { query, actor, side, price } = roles_with_prices()
  (cost, films) = (query.sum("cost", price, side), query.count_rows("films", side))
  others = query.side_part()
  query.filter(query.node("other", "Movie", others).property("price").less_than(cost), others)
  cheaper = query.count_rows("cheaper", others)
  query.group_by([actor])
  query.output("roles", query.count_rows("roles"))
  query.output("cheaper", cheaper)
  query.output("films", films)
  expect first_column(query) == [:integer(3)]
  expect query.build().text
    .contains("WITH actor, films, head(collect(cheaper)) AS cheaper, count(*) AS roles")
}

test "a list that was grouped by a rounded answer can only be a key beside that answer" {
  var PricedRoles { query, actor, side, price } = roles_with_prices()
  cost = query.sum("cost", price, side)
  query.group_by([actor, cost])
  names = query.collect("names", actor.property("name"))
  expect query.group_by([actor, names]) fails :unordered_list("names")
  expect query.group_by([actor, cost, names]) succeeds
}

test "a group's own average has just one value, and is carried as it is" {
  var Roles { query, actor, movie } = all_roles()
  query.group_by([actor])
  query.output("usual", query.average("usual", movie.property("price")))
  query.group_by([actor])
  expect query.build().text.lines()[2] == "WITH DISTINCT actor, usual"
}

// Adds a side part that has the movies that cost at least so much, and outputs that cost, whether
// it has a match, its count and its least price. Returns those four.
fn output_dearer_movies(edit query: Query, cost: Term) -> [Term; 4] {
  others = query.side_part()
  price = query.node("other", "Movie", others).property("price")
  query.filter(price.at_least(cost), others)
  answers = [
    cost,
    query.has_match("found", others),
    query.count_rows("dearer", others),
    query.least("lowest", price, others),
  ]

  for answer in answers { query.output("{answer}", answer) }
  answers
}

const dearer_rows: List<Text> = ["0.6, true, 1, 0.6", "0.6000000000000001, false, 0, null"]

test "the answers that are carried all come from one row, nulls included" {
  var PricedRoles { query, actor, side, price } = roles_with_prices()
  cost = query.sum("cost", price, side)
  _ = output_dearer_movies(edit query, cost)
  query.group_by([actor])
  expect rows_on(cheap_movies(), query, luck: each(0..8)) is [row] and dearer_rows.has(row)
}

test "several answers are picked as one list, whose name is free" {
  var PricedRoles { query, actor, side, price } = roles_with_prices()
  query.output("cost", query.sum("cost", price, side))
  query.output("usual", query.average("picked", price, side))
  query.group_by([actor])
  query.filter(query.count_rows("roles").at_least(2))
  expect query.build().text.lines()[6..] == [
    "WITH actor, head(collect([cost, picked])) AS picked_2, count(*) AS roles",
    "WITH actor, roles, picked_2[0] AS cost, picked_2[1] AS picked",
    "WHERE roles >= $p1",
    "RETURN cost, picked AS usual",
  ]
}

test "the list of picks gets its name before a key that would have the same one" {
  var schema = Schema.new()
  schema.add_label("A", [("2", :float)])
  var query = Query.new(schema)
  key = query.node("picked", "A").property("2")
  side = query.side_part()
  value = query.node("other", "A", side).property("2")
  query.group_by([key, query.sum("total", value, side), query.average("usual", value, side)])
  query.output("key", key)
  expect query.build().text
    .contains("WITH picked.`2` AS picked_2_2, head(collect([total, usual])) AS picked_2\n")
}

test "a key that the other keys determine doesn't split a count" {
  var PricedRoles { query, actor, side, price } = roles_with_prices()
  query.group_by([actor, query.sum("cost", price, side)])
  query.output("name", actor.property("name"))
  query.output("roles", query.count_rows("roles"))
  luck = each(0..8)
  expect rows_on(cheap_movies(), query, luck) == ["Ann, 3"]
  query.group_by([actor])
  expect rows_on(cheap_movies(), query, luck) == ["Ann, 3"]
}

test "a key that the other keys determine comes from the same row as the carried answers" {
  var PricedRoles { query, actor, side, price } = roles_with_prices()
  cost = query.sum("cost", price, side)
  answers = output_dearer_movies(edit query, cost)
  query.group_by([actor, answers[each(0..4)]])
  expect rows_on(cheap_movies(), query, luck: each(0..8)) is [row] and dearer_rows.has(row)
}

// Groups the movies that cost more than so much by the sum of the prices of all movies.
fn movies_by_whole_cost(price_over: Int) -> Query {
  var query = movie_query()
  query.filter(query.node("movie", "Movie").property("price").more_than(price_over))
  side = query.side_part()
  query.group_by([query.sum("cost", query.node("film", "Movie", side).property("price"), side)])
  query.output("movies", query.count_rows("movies"))
  query
}

test "a key that uses nothing from outside makes one group, or none if nothing matched" {
  luck = each(0..16)
  expect rows_on(cheap_movies(), movies_by_whole_cost(0), luck) == ["4"]
  expect rows_on(cheap_movies(), movies_by_whole_cost(1), luck).is_empty()
  expect movies_by_whole_cost(0).build().text.lines()[6..] == [
    "WITH head(collect([cost])) AS picked, count(*) AS movies",
    "WHERE picked IS NOT NULL",
    "WITH movies, picked[0] AS cost",
    "RETURN movies",
  ]
}

// Groups the movies by the average price of those that cost more than 1, which none does.
fn movies_by_missing_average(only_dear: Bool, is_counted: Bool) -> List<Text> {
  var query = movie_query()
  movie = query.node("movie", "Movie")
  if only_dear { query.filter(movie.property("price").more_than(1)) }
  side = query.side_part()
  price = query.node("film", "Movie", side).property("price")
  query.filter(price.more_than(1))
  usual = query.average("usual", price, side)
  query.group_by([usual])
  query.output("usual", usual)
  if is_counted { query.output("movies", query.count_rows("movies")) }
  rows_on(cheap_movies(), query, luck: 0)
}

test "a lone key that's picked keeps its group when it's null, and has none if nothing matched" {
  expect movies_by_missing_average(only_dear: false, is_counted: true) == ["null, 4"]
  expect movies_by_missing_average(only_dear: false, is_counted: false) == ["null"]
  expect movies_by_missing_average(only_dear: true, is_counted: each(true, false)).is_empty()
}

test "a key that the other keys don't determine groups by its exact value" {
  var PricedRoles { query, actor, side, price } = roles_with_prices()
  query.group_by([actor.property("name"), query.sum("cost", price, side)])
  query.output("roles", query.count_rows("roles"))
  expect rows_on(cheap_movies(), query, luck: 1) == ["1", "2"]
}
