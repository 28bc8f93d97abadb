// The schema and the graph that the examples share.
import graph_query { Query, Schema }
import ./database { run }
import ./graphs { Cell, Graph }
import ./movie_graphs { Movie, Person, graph_of }

pub fn movie_query() -> Query {
  var schema = Schema.new()
  schema.add_label("Person", [("name", :text), ("born", :integer), ("city", :text)])
  schema.add_label("Movie", [
    ("title", :text),
    ("released", :integer),
    ("score", :float),
    ("price", :float),
    ("is_silent", :boolean),
    ("tags", :list(:text)),
  ])
  schema.add_label("Genre", [("name", :text)])
  schema.add_relationship("Person", "ACTED_IN", "Movie", [("role", :text)])
  schema.add_relationship("Person", "DIRECTED", "Movie")
  schema.add_relationship("Person", "REVIEWED", "Movie", [("stars", :integer)])
  schema.add_relationship("Person", "FOLLOWS", "Person", [("since", :integer)])
  schema.add_relationship("Movie", "IN_GENRE", "Genre")
  Query.new(schema)
}

// Runs a query on the movies, and returns each row as text, such as "Alpha, 3, [5, 2]".
pub fn rows_in_order(query: Query) -> List<Text> {
  run(query.build(), movie_graph()).map(row => listed(row))
}

pub fn rows_of(query: Query) -> List<Text> { rows_in_order(query).sorted() }

// The same, on another graph. Each bit of the luck decides how a side part falls out for one row.
pub fn rows_on(graph: Graph, query: Query, luck: Int) -> List<Text> {
  run(query.build(), graph, luck: u64(luck)).map(row => listed(row)).sorted()
}

fn listed(cells: [Cell]) -> Text {
  cells
    .map(cell => match cell {
      :null => Text("null")
      :boolean(truth) => "{truth}"
      :integer(number) => "{number}"
      :float(number) => if number == number.floor() { number.to_fixed(1) } else { "{number}" }
      :text(text) => text
      :list(items) => "[{listed(items)}]"
      :node(_) | :relationship(_) => "{cell}"
    })
    .join(", ")
}

fn movie_graph() -> Graph {
  alpha = Movie {
    title: "Alpha",
    released: 1990,
    price: 2.5,
    actors: ["Ann", "Bob", "Cy"],
    genres: ["Crime", "Drama"],
    reviews: [("Di", 5), ("Eve", 2)],
  }

  beta = Movie { title: "Beta", released: 2000, price: 4.0, actors: ["Ann"], reviews: [("Di", 3)] }
  gamma = Movie { title: "Gamma", released: 2010, actors: ["Ann"] }
  graph_of([alpha, beta, gamma], people: [Person { name: "Eve", follows: ["Di"] }])
}
