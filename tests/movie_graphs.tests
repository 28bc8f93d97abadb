// Builds the graphs that the examples run on, from lists of movies and people.
import ./graphs { Cell, Graph, Node, Relationship, with_number }

// Each review is a critic's name and the stars, which may be missing.
pub data Movie {
  title: Text,
  released: Int = 2000,
  price: F64? = none,
  actors: List<Text> = [],
  genres: List<Text> = [],
  reviews: List<(Text, Int?)> = [],
}

pub data Person { name: Text, city: Text? = none, follows: List<Text> = [] }

// A person or a genre is added when it's first named, so `people` can leave out the actors and the
// critics. Nodes and relationships are in the order that they're given.
pub fn graph_of(movies: [Movie], people: [Person] = []) -> Graph {
  var graph = Graph { nodes: movies.map(movie => node_of(movie)), relationships: [] }
  for id, movie in movies { add_links(edit graph, id, movie) }
  for person in people { add_person(edit graph, person) }
  graph
}

fn node_of(movie: Movie) -> Node {
  var properties = with_number("released", movie.released)
  properties["title"] = :text(movie.title)
  if movie.price is some(price) { properties["price"] = :float(price) }
  Node { label: "Movie", properties }
}

fn add_links(edit graph: Graph, id: Int, movie: Movie) {
  for name in movie.actors {
    actor = named(edit graph, "Person", name)
    graph.relationships.push(Relationship { from: actor, kind: "ACTED_IN", to: id })
  }

  for name in movie.genres {
    genre = named(edit graph, "Genre", name)
    graph.relationships.push(Relationship { from: id, kind: "IN_GENRE", to: genre })
  }

  for (name, stars) in movie.reviews {
    critic = named(edit graph, "Person", name)
    properties = stars.map(given => with_number("stars", given)) else Map()
    graph.relationships.push(Relationship { from: critic, kind: "REVIEWED", to: id, properties })
  }
}

fn add_person(edit graph: Graph, person: Person) {
  id = named(edit graph, "Person", person.name)
  if person.city is some(city) { graph.nodes[id].properties["city"] = :text(city) }
  for name in person.follows {
    followed = named(edit graph, "Person", name)
    graph.relationships.push(Relationship { from: id, kind: "FOLLOWS", to: followed })
  }
}

// Returns the node that has this name, and adds it if there's none yet.
fn named(edit graph: Graph, label: Str, name: Str) -> Int {
  if graph.nodes.find_where(node => node.properties.get("name") == :text(name)) is some(id) {
    return id
  }

  graph.nodes.push(Node { label, properties: Map<Text, Cell>.of_pairs([("name", :text(name))]) })
  graph.nodes.size - 1
}
