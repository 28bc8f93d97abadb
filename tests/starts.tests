// The pieces of a query that many examples start from.
import graph_query { Query, SidePart, Term }
import ./movies { movie_query }

// A query that has a row for each role that an actor had in a movie.
pub data Roles { query: Query, actor: Term, movie: Term }

pub fn all_roles() -> Roles {
  var query = movie_query()
  (actor, movie) = (query.node("actor", "Person"), query.node("movie", "Movie"))
  query.link(actor, "ACTED_IN", movie)
  Roles { query, actor, movie }
}

// A side part that has a match for each review of a movie, and no answer yet.
pub data Reviews { part: SidePart, critic: Term, stars: Term }

pub fn add_reviews(edit query: Query, movie: Term) -> Reviews {
  part = query.side_part()
  critic = query.node("critic", "Person", part)
  Reviews { part, critic, stars: query.link(critic, "REVIEWED", movie).property("stars") }
}
