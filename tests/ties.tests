// A side part is run again for each row, and its cut may keep other matches each time if they tie.
// That mustn't split a group.
import graph_query { Query, SidePart, Term }
import ./graphs { Graph }
import ./movie_graphs { Movie, graph_of }
import ./movies { movie_query, rows_on }
import ./starts { Roles, add_reviews, all_roles }

// Alpha has three actors, and two equally good reviews.
fn tied_reviews() -> Graph {
  graph_of([
    Movie { title: "Alpha", actors: ["Ann", "Bob", "Cy"], reviews: [("Di", 5), ("Eve", 5)] },
    Movie { title: "Beta", reviews: [("Di", 3)] },
    Movie { title: "Gamma", reviews: [("Fay", 3)] },
  ])
}

data BestReview { query: Query, movie: Term, side: SidePart, name: Term }

// Gives each role a side part that has its movie's best review, with its critic's name.
fn roles_with_best_review() -> BestReview {
  var Roles { query, movie, .. } = all_roles()
  reviews = add_reviews(edit query, movie)
  query.sort_matches(reviews.stars, reviews.part, :descending)
  query.cut_matches(1, reviews.part)
  BestReview { query, movie, side: reviews.part, name: reviews.critic.property("name") }
}

// Returns a side part that has every review, with its writer's name.
fn reviews_with_writer(edit query: Query) -> (SidePart, Term) {
  side = query.side_part()
  writer = query.node("writer", "Person", side)
  query.link(writer, "REVIEWED", query.node("film", "Movie", side))
  (side, writer.property("name"))
}

// Groups by the keys, and returns the columns and the count of each group.
fn counted(take query: Query, keys: [Term], columns: [Term], luck: Int) -> List<Text> {
  query.group_by(keys)
  for column in columns { query.output("{column}", column) }
  query.output("roles", query.count_rows("roles"))
  rows_on(tied_reviews(), query, luck)
}

test "a cut side part's answer doesn't split a count as a key, and still isn't carried" {
  var BestReview { query, movie, side, name } = roles_with_best_review()
  top = query.least("top", name, side)
  expect counted(query, [movie, top], [top], luck: each(0..8)) is ["Di, 3" | "Eve, 3"]

  query.group_by([movie])
  expect query.output("top", top) fails :not_carried("top")
}

test "an answer that depends on a cut one doesn't split a count, and comes from the same row" {
  var BestReview { query, movie, side, name } = roles_with_best_review()
  top = query.least("top", name, side)
  (reviews, writer) = reviews_with_writer(edit query)
  query.filter(writer.equals(top))
  written = query.count_rows("written", reviews)
  luck = each(0..8)
  expect counted(query, [movie, top], [top, written], luck) is ["Di, 2, 3" | "Eve, 1, 3"]
  expect counted(query, [movie, written], [written], luck) is ["2, 3" | "1, 3"]
}

test "an answer that depends on a cut side part's list doesn't split a count" {
  var BestReview { query, movie, side, name } = roles_with_best_review()
  tops = query.collect("tops", name, side)
  (reviews, writer) = reviews_with_writer(edit query)
  query.filter(tops.has(writer))
  written = query.count_rows("written", reviews)
  expect counted(query, [movie, written], [written], luck: each(0..8)) is ["2, 3" | "1, 3"]
}

test "an answer that the other keys don't determine still tells groups apart" {
  var query = movie_query()
  movie = query.node("movie", "Movie")
  reviews = add_reviews(edit query, movie)
  keys = [movie.property("released"), query.average("stars", reviews.stars, reviews.part)]
  expect counted(query, keys, keys, luck: each(0..8)) == ["2000, 3.0, 2", "2000, 5.0, 1"]
}

test "a list that's a key beside a cut side part's answer doesn't split a group" {
  var BestReview { query, movie, side, name } = roles_with_best_review()
  top = query.least("top", name, side)
  query.group_by([movie, top])
  tops = query.collect("tops", top)
  query.link(query.node("star", "Person"), "ACTED_IN", movie)
  expect counted(query, [movie, top, tops], [], luck: each(0..8)) == ["3"]
}

// Each bit of the luck is for one of the three roles, whose tie falls to Di if it is set.
const always_di = 0b111
const always_eve = 0b000
const twice_di = [0b011, 0b101, 0b110]

test "a total of a key that's picked sees each row's own value" {
  var BestReview { query, movie, side, name } = roles_with_best_review()
  top = query.least("top", name, side)
  query.group_by([movie, top])
  query.output("top", top)
  query.output("tops", query.count_distinct("tops", top))
  query.output("roles", query.count_rows("roles"))
  expect rows_on(tied_reviews(), query, always_di) == ["Di, 1, 3"]
  expect rows_on(tied_reviews(), query, each(twice_di)) is ["Di, 2, 3" | "Eve, 2, 3"]
}

test "a filter on a cut side part's answer tests each row's own value" {
  var BestReview { query, movie, side, name } = roles_with_best_review()
  query.filter(query.least("top", name, side).equals("Di"))
  expect counted(query, [movie], [], each(twice_di)) == ["2"]
  expect counted(query, [movie], [], always_eve).is_empty()
}
