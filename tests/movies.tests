// The schema and the graph that the examples share.
import graph_query { Query, Schema }
import ./database { run }
import ./graphs { Cell, Graph, Node, Relationship, with_number }

pub fn movie_query() -> Query {
  var schema = Schema.new()
  schema.add_label("Person", [("name", :text), ("born", :integer), ("city", :text)])
  schema.add_label("Movie", [
    ("title", :text),
    ("released", :integer),
    ("score", :float),
    ("price", :float),
    ("is_silent", :boolean),
    ("tags", :list(:text)),
  ])
  schema.add_label("Genre", [("name", :text)])
  schema.add_relationship("Person", "ACTED_IN", "Movie", [("role", :text)])
  schema.add_relationship("Person", "DIRECTED", "Movie")
  schema.add_relationship("Person", "REVIEWED", "Movie", [("stars", :integer)])
  schema.add_relationship("Person", "FOLLOWS", "Person", [("since", :integer)])
  schema.add_relationship("Movie", "IN_GENRE", "Genre")
  Query.new(schema)
}

// Runs a query on the movies, and returns each row as text, such as "Alpha, 3, [5, 2]".
pub fn rows_in_order(query: Query) -> List<Text> {
  run(query.build(), movie_graph()).map(row => listed(row))
}

pub fn rows_of(query: Query) -> List<Text> { rows_in_order(query).sorted() }

// The same, on another graph. Each bit of the luck decides how a side part falls out for one row.
pub fn rows_on(graph: Graph, query: Query, luck: Int) -> List<Text> {
  run(query.build(), graph, luck: u64(luck)).map(row => listed(row)).sorted()
}

fn listed(cells: [Cell]) -> Text {
  cells
    .map(cell => match cell {
      :null => Text("null")
      :boolean(truth) => "{truth}"
      :integer(number) => "{number}"
      :float(number) => if number == number.floor() { number.to_fixed(1) } else { "{number}" }
      :text(text) => text
      :list(items) => "[{listed(items)}]"
      :node(_) | :relationship(_) => "{cell}"
    })
    .join(", ")
}

fn movie_graph() -> Graph {
  var graph = Graph { nodes: [], relationships: [] }
  alpha = add_movie(edit graph, "Alpha", 1990)
  beta = add_movie(edit graph, "Beta", 2000)
  gamma = add_movie(edit graph, "Gamma", 2010)
  graph.nodes[alpha].properties["price"] = :float(2.5)
  graph.nodes[beta].properties["price"] = :float(4.0)
  [ann, bob, cy, di, eve] = ["Ann", "Bob", "Cy", "Di", "Eve"].map(
    name => add_named(edit graph, "Person", name)
  ) else panic("there are five names")

  for (from, to) in [(ann, alpha), (ann, beta), (ann, gamma), (bob, alpha), (cy, alpha)] {
    graph.relationships.push(Relationship { from, kind: "ACTED_IN", to })
  }

  for name in ["Crime", "Drama"] {
    genre = add_named(edit graph, "Genre", name)
    graph.relationships.push(Relationship { from: alpha, kind: "IN_GENRE", to: genre })
  }

  for (from, to, stars) in [(di, alpha, 5), (di, beta, 3), (eve, alpha, 2)] {
    properties = with_number("stars", stars)
    graph.relationships.push(Relationship { from, kind: "REVIEWED", to, properties })
  }

  graph.relationships.push(Relationship { from: eve, kind: "FOLLOWS", to: di })
  graph
}

pub fn add_movie(edit graph: Graph, title: Str, released: Int) -> Int {
  var properties = with_number("released", released)
  properties["title"] = :text(title)
  graph.nodes.push(Node { label: "Movie", properties })
  graph.nodes.size - 1
}

pub fn add_named(edit graph: Graph, label: Str, name: Str) -> Int {
  graph.nodes.push(Node { label, properties: Map<Text, Cell>.of_pairs([("name", :text(name))]) })
  graph.nodes.size - 1
}
