// The schema that the examples share.
import graph_query { Query, Schema }

pub fn movie_query() -> Query {
  var schema = Schema.new()
  schema.add_label("Person", [("name", :text), ("born", :integer), ("city", :text)])
  schema.add_label("Movie", [
    ("title", :text),
    ("released", :integer),
    ("score", :float),
    ("is_silent", :boolean),
    ("tags", :list(:text)),
  ])
  schema.add_label("Genre", [("name", :text)])
  schema.add_relationship("Person", "ACTED_IN", "Movie", [("role", :text)])
  schema.add_relationship("Person", "DIRECTED", "Movie")
  schema.add_relationship("Person", "REVIEWED", "Movie", [("stars", :integer)])
  schema.add_relationship("Person", "FOLLOWS", "Person", [("since", :integer)])
  schema.add_relationship("Movie", "IN_GENRE", "Genre")
  Query.new(schema)
}
