// The movie page in README.md, which callers copy.
import graph_query { Query }
import ./database { run }
import ./graphs { Cell }
import ./movie_graphs { Movie, graph_of }
import ./movies { movie_query, rows_on }

fn movie_page() -> Query {
  var query = movie_query()
  movie = query.node("movie", "Movie")
  query.output("title", movie.property("title"))

  roles = query.side_part()
  actor = query.node("actor", "Person", roles)
  query.link(actor, "ACTED_IN", movie)
  query.output("actors", query.collect("actors", actor.property("name"), roles))

  genres = query.side_part()
  genre = query.node("genre", "Genre", genres)
  query.link(movie, "IN_GENRE", genre)
  query.output("genres", query.collect("genres", genre.property("name"), genres))

  // Missing stars would sort first and fill the cut, so they're filtered out.
  reviews = query.side_part()
  stars = query.link(query.node("critic", "Person", reviews), "REVIEWED", movie).property("stars")
  query.filter(stars.is_missing().negated())
  query.sort_matches(stars, reviews, :descending)
  query.cut_matches(3, reviews)
  query.output("best", query.collect("best", stars, reviews))

  // These need their own side part, since the one above only has the best three that have stars.
  ratings = query.side_part()
  rating = query.link(query.node("rater", "Person", ratings), "REVIEWED", movie, name: "rating")
  query.output("stars", query.average("stars", rating.property("stars"), ratings))
  query.filter(query.has_match("is_reviewed", ratings).equals(true))
  query
}

const readme: Str = embed "../README.md"
const this_file: Str = embed "movie_page.tests"

// Returns the first block of code in this language in the README's section on the page.
fn block_in_readme(language: Str) -> Str {
  (_, some(section)) = readme.cut_text("## A movie page\n") else panic("the section is missing")
  (_, some(block)) = section.cut_text("```{language}\n") else panic("the block is missing")
  block.cut_text("\n```").0
}

test "README.md shows this code, and the text that it gives" {
  indented = block_in_readme("stet").lines().map(line => if line == "" { "" } else { "  {line}" })
  code = indented.join("\n").replace("Query.new(schema)", "movie_query()")
  expect this_file.contains("fn movie_page() -> Query \{\n{code}\n  query\n}")
  expect movie_page().build().text == block_in_readme("cypher")
}

// Returns a movie that has a review by a different critic for each of these.
fn reviewed(title: Str, stars: [Int?]) -> Movie {
  Movie { title, reviews: List.filled_by(stars.size, at => ("Critic {at}", stars[at])) }
}

test "reviews with no stars don't crowd out the best ones, and still get a movie listed" {
  graph = graph_of([
    reviewed("Alpha", [none, none, none, 4, 5]),
    reviewed("Beta", [none]),
    reviewed("Gamma", []),
  ])

  expect rows_on(graph, movie_page(), luck: each(0..8))
    == ["Alpha, [], [], [5, 4], 4.5", "Beta, [], [], [], null"]
}

type Stars = Int where 1 <= it <= 5

test "a movie with any reviews is listed with its three best stars, and the average of all" (
  reviews: List<Stars?>,
) {
  graph = graph_of([reviewed("Alpha", reviews.map(stars => stars.map(given => Int(given))))])
  rows = run(movie_page().build(), graph)
  expect rows.size == if reviews.is_empty() { 0 } else { 1 }

  given = reviews.filter_map(stars => stars).sorted().reversed()
  best = Cell.list(given.first_items(3).map(stars => Cell.integer(stars)))
  average: Cell = if given.is_empty() { :null } else { :float(F64(given.sum()) / F64(given.size)) }
  expect rows.all(row => row[3] == best and row[4] == average)
}
