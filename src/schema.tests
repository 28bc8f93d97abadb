fn library() -> Schema {
  var schema = Schema.new()
  schema.add_label("Author", [("name", :text)])
  schema.add_label("Book", [("tags", :list(:text))])
  schema.add_relationship("Author", "WROTE", "Book", [("year", :integer)])
  schema
}

fn signature(from: Str, relationship: Str, to: Str) -> Signature {
  Signature { from, relationship, to }
}

test "a schema knows its labels and links" {
  schema = library()
  expect schema.node_properties("Book").get("tags") == :list(:text)
  expect schema.link_properties(signature("Author", "WROTE", "Book")).get("year") == :integer
  expect schema.node_properties("book") fails :unknown_label("book")
  expect schema.link_properties(signature("Author", "READ", "Book")) fails :unknown_link(_)
  expect schema.link_properties(signature("Author", "WROTE", "Author")) fails :unknown_link(_)
  expect schema.link_properties(signature("Book", "WROTE", "Author")) fails :backward_link(_)
}

test "a relationship can join several pairs of labels, each with its own properties" {
  var schema = library()
  schema.add_label("Review", [("stars", :integer)])
  schema.add_relationship("Author", "WROTE", "Review")
  expect schema.link_properties(signature("Author", "WROTE", "Review")).is_empty()
  expect schema.link_properties(signature("Author", "WROTE", "Book")).has("year")
}

test "a bad declaration is refused, and changes nothing" {
  var schema = library()
  expect schema.add_label("Book") fails :duplicate_name("Book")
  expect schema.add_label("") fails :invalid_name("")
  expect schema.add_label("Shop", [("", :text)]) fails :invalid_name("")
  expect schema.add_label("Shop", [("a", :text), ("a", :float)]) fails :duplicate_name("a")
  expect schema.add_label("Shop", [("a", :node("Book"))]) fails :invalid_property_type("a")
  expect schema.add_label("Shop", [("a", :list(:list(:text)))]) fails :invalid_property_type("a")
  expect schema.add_label("Shop", [("a", :list(:node("Book")))]) fails :invalid_property_type("a")
  expect schema.add_relationship("Book", "CITES", "Book", [
    ("a", :relationship("WROTE")),
  ]) fails :invalid_property_type("a")
  expect schema.add_relationship("Author", "WROTE", "Book") fails :duplicate_name(_)
  expect schema.add_relationship("Shop", "SELLS", "Book") fails :unknown_label("Shop")
  expect schema.add_relationship("Book", "IN", "Shop") fails :unknown_label("Shop")
  expect schema.add_relationship("Book", "", "Book") fails :invalid_name("")
  expect schema == library()
}
