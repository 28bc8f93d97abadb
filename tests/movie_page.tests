// The movie page in README.md, which callers copy.
import graph_query { Query }
import ./graphs { Graph, Relationship, with_number }
import ./movies { add_movie, add_named, movie_query, rows_on }

fn movie_page() -> Query {
  var query = movie_query()
  movie = query.node("movie", "Movie")
  query.output("title", movie.property("title"))

  roles = query.side_part()
  actor = query.node("actor", "Person", roles)
  query.link(actor, "ACTED_IN", movie)
  query.output("actors", query.collect("actors", actor.property("name"), roles))

  genres = query.side_part()
  genre = query.node("genre", "Genre", genres)
  query.link(movie, "IN_GENRE", genre)
  query.output("genres", query.collect("genres", genre.property("name"), genres))

  reviews = query.side_part()
  stars = query.link(query.node("critic", "Person", reviews), "REVIEWED", movie).property("stars")
  query.sort_matches(stars, reviews, :descending)
  query.cut_matches(3, reviews)
  query.output("best", query.collect("best", stars, reviews))
  query.filter(query.has_match("is_reviewed", reviews).equals(true))

  // This needs its own side part, since the one above would only average the best three.
  ratings = query.side_part()
  rating = query.link(query.node("rater", "Person", ratings), "REVIEWED", movie, name: "rating")
  query.output("stars", query.average("stars", rating.property("stars"), ratings))
  query
}

test "the movie page in README.md has the text that it shows" {
  expect movie_page().build().text == """
    MATCH (movie:Movie)
    CALL \{
      WITH movie
      MATCH (actor:Person)-[:ACTED_IN]->(movie)
      RETURN collect(actor.name) AS actors
    }
    CALL \{
      WITH movie
      MATCH (movie)-[:IN_GENRE]->(genre:Genre)
      RETURN collect(genre.name) AS genres
    }
    CALL \{
      WITH movie
      MATCH (critic:Person)-[reviewed:REVIEWED]->(movie)
      WITH *
      ORDER BY reviewed.stars DESC
      LIMIT $p1
      RETURN collect(reviewed.stars) AS best, count(*) > 0 AS is_reviewed
    }
    WITH *
    WHERE is_reviewed = $p2
    CALL \{
      WITH movie
      MATCH (rater:Person)-[rating:REVIEWED]->(movie)
      RETURN avg(rating.stars) AS stars
    }
    RETURN movie.title AS title, actors, genres, best, stars
    """
}

// Each movie has a title and its reviews' stars, which may be missing.
fn reviewed(movies: [(Text, List<Int?>)]) -> Graph {
  var graph = Graph { nodes: [], relationships: [] }
  for (title, reviews) in movies {
    to = add_movie(edit graph, title, 2000)
    for stars in reviews {
      from = add_named(edit graph, "Person", "Di")
      properties = stars.map(given => with_number("stars", given)) else Map()
      graph.relationships.push(Relationship { from, kind: "REVIEWED", to, properties })
    }
  }

  graph
}

test "reviews with no stars don't crowd out the best ones, and still get a movie listed" {
  graph = reviewed([("Alpha", [none, none, none, 4, 5]), ("Beta", [none]), ("Gamma", [])])
  expect rows_on(graph, movie_page(), luck: each(0..8))
    == ["Alpha, [], [], [5, 4], 4.5", "Beta, [], [], [], null"]
}
