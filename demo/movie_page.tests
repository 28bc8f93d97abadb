import system { FakeLog, FakeStdout }
import ../tests/database { run }
import ../tests/graphs { Cell }
import ../tests/movie_graphs { Movie, graph_of }
import ../tests/movies { rows_on }
import ../tests/readme { shown_output, shown_program }

const program: Str = embed "movie_page.stet"

test "README.md shows the movie page as it is here, and what it prints" {
  expect program.cut('\n').1 == shown_program("A movie page")
  var stdout = FakeStdout.new()
  code = with Console = edit stdout, Log = FakeLog.new() { main() }
  expect code == 0
  expect stdout.out.utf8_lossy() == shown_output("A movie page")
}

// Returns a movie that has a review by a different critic for each of these.
fn reviewed(title: Str, stars: [Int?]) -> Movie {
  Movie { title, reviews: List.filled_by(stars.size, at => ("Critic {at}", stars[at])) }
}

test "reviews with no stars don't crowd out the best ones, and still get a movie listed" {
  graph = graph_of([
    reviewed("Alpha", [none, none, none, 4, 5]),
    reviewed("Beta", [none]),
    reviewed("Gamma", []),
  ])

  expect rows_on(graph, movie_page(), luck: each(0..8))
    == ["Alpha, [], [], [5, 4], 4.5", "Beta, [], [], [], null"]
}

type Stars = Int where 1 <= it <= 5

test "a movie with any reviews is listed with its three best stars, and the average of all" (
  reviews: List<Stars?>,
) {
  graph = graph_of([reviewed("Alpha", reviews.map(stars => stars.map(given => Int(given))))])
  rows = run(movie_page().build(), graph)
  expect rows.size == if reviews.is_empty() { 0 } else { 1 }

  given = reviews.filter_map(stars => stars).sorted().reversed()
  best = Cell.list(given.first_items(3).map(stars => Cell.integer(stars)))
  average: Cell = if given.is_empty() { :null } else { :float(F64(given.sum()) / F64(given.size)) }
  expect rows.all(row => row[3] == best and row[4] == average)
}
