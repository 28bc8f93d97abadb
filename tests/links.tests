import graph_query { Column, OptionalPart, Query, Schema, Term }
import random
import ./movies { movie_query }
import ./starts { Roles, all_roles }

test "links are strung into the same paths in any order" {
  var query = movie_query()
  actor = query.node("actor", "Person")
  movie = query.node("movie", "Movie")
  director = query.node("director", "Person")
  genre = query.node("genre", "Genre")
  links = [(actor, "ACTED_IN", movie), (director, "DIRECTED", movie), (movie, "IN_GENRE", genre)]
  for at in each([0, 1, 2], [0, 2, 1], [1, 0, 2], [1, 2, 0], [2, 0, 1], [2, 1, 0]) {
    query.link(links[at].0, links[at].1, links[at].2)
  }

  query.output("actor", actor)
  query.output("title", movie.property("title"))
  statement = query.build()
  expect statement.text == """
    MATCH (actor:Person)-[:ACTED_IN]->(movie:Movie)-[:IN_GENRE]->(genre:Genre),
          (director:Person)-[:DIRECTED]->(movie)
    RETURN actor, movie.title AS title
    """
  expect statement.columns == [
    Column { name: "actor", kind: :node("Person"), may_be_null: false },
    Column { name: "title", kind: :text, may_be_null: true },
  ]
}

test "a node with no links is still matched, and a relationship that's read gets a free name" {
  var query = movie_query()
  fan = query.node("follows", "Person")
  query.node("genre", "Genre")
  query.output("since", query.link(fan, "FOLLOWS", fan).property("since"))
  expect query.build().text == """
    MATCH (genre:Genre),
          (follows:Person)-[follows_2:FOLLOWS]->(follows)
    RETURN follows_2.since AS since
    """
}

test "a link that's added twice appears once, unless it has a name" {
  var Roles { query, actor, movie } = all_roles()
  query.output("role", query.link(actor, "ACTED_IN", movie).property("role"))
  query.link(actor, "ACTED_IN", movie, name: "other")
  expect query.build().text == """
    MATCH (actor:Person)-[acted_in:ACTED_IN]->(movie:Movie)<-[other:ACTED_IN]-(actor)
    RETURN acted_in.role AS role
    """
}

test "unnamed links between the same nodes are kept apart by type, direction, part and stage" {
  var query = movie_query()
  actor = query.node("actor", "Person")
  fan = query.node("fan", "Person")
  movie = query.node("movie", "Movie")
  query.link(actor, "ACTED_IN", movie)
  query.link(actor, "DIRECTED", movie)
  query.link(actor, "FOLLOWS", fan)
  query.link(fan, "FOLLOWS", actor)
  query.link(actor, "ACTED_IN", movie, query.optional_part())
  query.link(actor, "ACTED_IN", movie, query.optional_part())
  query.group_by([actor, movie])
  query.link(actor, "ACTED_IN", movie)
  query.output("actor", actor)
  expect query.build().text == """
    MATCH (actor:Person)-[:FOLLOWS]->(fan:Person)-[:FOLLOWS]->(actor)-[:ACTED_IN]->(movie:Movie)<-[:DIRECTED]-(actor)
    OPTIONAL MATCH (actor)-[:ACTED_IN]->(movie)
    OPTIONAL MATCH (actor)-[:ACTED_IN]->(movie)
    WITH DISTINCT actor, movie
    MATCH (actor)-[:ACTED_IN]->(movie)
    RETURN actor
    """
}

test "a named link doesn't stand in for a later unnamed one" {
  var query = movie_query()
  actor = query.node("actor", "Person")
  movie = query.node("movie", "Movie")
  query.link(actor, "ACTED_IN", movie, name: "lead")
  query.output("role", query.link(actor, "ACTED_IN", movie).property("role"))
  expect query.build().text == """
    MATCH (actor:Person)-[acted_in:ACTED_IN]->(movie:Movie)<-[lead:ACTED_IN]-(actor)
    RETURN acted_in.role AS role
    """
}

test "odd names are quoted" {
  var schema = Schema.new()
  schema.add_label("A`) DELETE (b", [("unit price", :float)])
  schema.add_relationship("A`) DELETE (b", "IS-A", "A`) DELETE (b")
  var query = Query.new(schema)
  order = query.node("order", "A`) DELETE (b")
  query.link(order, "IS-A", order)
  query.output("price, $", order.property("unit price"))
  expect query.build().text == """
    MATCH (`order`:`A``) DELETE (b`)-[:`IS-A`]->(`order`)
    RETURN `order`.`unit price` AS `price, $`
    """
}

test "the names that the package makes up are quoted too" {
  var schema = Schema.new()
  schema.add_label("Item", [("unit price", :float)])
  schema.add_relationship("Item", "IS-A", "Item")
  schema.add_relationship("Item", "IN", "Item")
  var query = Query.new(schema)
  item = query.node("item", "Item")
  kind = query.link(item, "IS-A", query.node("kind", "Item"))
  place = query.link(query.node("part", "Item"), "IN", item)
  query.group_by([item.property("unit price"), kind])
  query.output("places", query.count("places", place))
  query.output("price", item.property("unit price"))
  expect query.build().text == """
    MATCH (part:Item)-[`in`:IN]->(item:Item)-[`is-a`:`IS-A`]->(kind:Item)
    WITH item.`unit price` AS `item_unit price`, `is-a`, count(`in`) AS places
    RETURN places, `item_unit price` AS price
    """
}

test "a made-up name has only its ASCII letters in lower case, and underscores for dots" {
  var schema = Schema.new()
  schema.add_label("Person")
  schema.add_label("Movie")
  schema.add_relationship("Person", "ÉCRIT.PAR", "Movie", [("year", :integer)])
  var query = Query.new(schema)
  (person, movie) = (query.node("person", "Person"), query.node("movie", "Movie"))
  query.output("year", query.link(person, "ÉCRIT.PAR", movie).property("year"))
  expect query.build().text == """
    MATCH (person:Person)-[`Écrit_par`:`ÉCRIT.PAR`]->(movie:Movie)
    RETURN `Écrit_par`.year AS year
    """
}

test "a mistake is refused, and leaves the query as it was" {
  var query = movie_query(), other = movie_query()
  actor = query.node("actor", "Person")
  movie = query.node("movie", "Movie")
  role = query.link(actor, "ACTED_IN", movie)
  expect query.build() fails :no_columns
  query.output("actor", actor)
  before = query.build()

  expect query.node("actor", "Person") fails :duplicate_name("actor")
  expect query.node("", "Person") fails :invalid_name("")
  expect query.node("studio", "Studio") fails :unknown_label("Studio")
  expect query.link(movie, "ACTED_IN", actor) fails :backward_link(_)
  expect query.link(actor, "IN_GENRE", movie) fails :unknown_link(_)
  expect query.link(actor, "DIRECTED", movie, name: "movie") fails :duplicate_name("movie")
  expect query.link(role, "ACTED_IN", movie) fails :not_a_node("ACTED_IN")
  expect query.link(actor.property("name"), "ACTED_IN", movie) fails :not_a_node("actor.name")
  expect query.output("actor", movie) fails :duplicate_name("actor")
  expect query.output("", movie) fails :invalid_name("")
  expect query.output("x", actor.property("title")) fails :unknown_property("actor.title")
  expect query.output("x", role.property("title")) fails :unknown_property("ACTED_IN.title")
  expect query.output("x", actor.property("name").property("name")) fails :unknown_property(_)
  expect query.output("x", other.node("stranger", "Person")) fails :from_another_query("stranger")
  expect query.build() == before
}

type Member = u8 where it < 5

test "any network has the same text in any order" (pairs: List<(Member, Member)>, seed: u64) {
  var shuffled = copy pairs, rng = random.new(seed)
  rng.shuffle(edit shuffled)
  text = followers(pairs)
  expect followers(shuffled) == text
  expect text.count("FOLLOWS") == Set.of(pairs).size
}

fn followers(pairs: [(Member, Member)]) -> Text {
  var query = movie_query()
  people = List.filled_by(5, n => query.node("p{n}", "Person"))
  for (from, to) in pairs { query.link(people[from], "FOLLOWS", people[to]) }
  query.output("first", people[0])
  query.build().text
}

test "links between the same two nodes have the same text in any order" (seed: u64) {
  links: List<(Text, Text?)> = [
    ("ACTED_IN", none),
    ("DIRECTED", none),
    ("REVIEWED", none),
    ("ACTED_IN", "lead"),
    ("ACTED_IN", "cameo"),
    ("REVIEWED", "DIRECTED"),
  ]

  var shuffled = copy links, rng = random.new(seed)
  rng.shuffle(edit shuffled)
  expect credits(shuffled) == credits(links)
}

fn credits(links: [(Text, Text?)]) -> Text {
  var query = movie_query()
  person = query.node("person", "Person")
  movie = query.node("movie", "Movie")
  for (relationship, name) in links { query.link(person, relationship, movie, name: name) }
  query.output("person", person)
  query.build().text
}

test "a side part that reads two links has the same text whichever was added first" {
  has_names = each(false, true)
  expect fans_reviews([0, 1], has_names) == fans_reviews([1, 0], has_names)
}

fn fans_reviews(order: [Int], has_names: Bool) -> Text {
  var query = movie_query(), added = Map<Int, Term>()
  (critic, fan) = (query.node("critic", "Person"), query.node("fan", "Person"))
  links = [(critic, "REVIEWED", query.node("movie", "Movie")), (fan, "FOLLOWS", critic)]
  for at in order {
    name: Text? = if has_names { "link{at}" } else { none }
    added[at] = query.link(links[at].0, links[at].1, links[at].2, name: name)
  }

  side = query.side_part()
  own = query.link(fan, "REVIEWED", query.node("other", "Movie", side))
  query.filter(own.property("stars").at_least(added[0].property("stars")))
  query.filter(added[1].property("since").at_least(2000), side)
  query.output("reviews", query.count_rows("reviews", side))
  query.build().text
}

test "a side part is handed its links last, by type and then by part, in any order" {
  var query = movie_query(), added = Map<Int, Term>()
  (fan, critic) = (query.node("fan", "Person"), query.node("critic", "Person"))
  movie = query.node("movie", "Movie")
  links: List<(Term, Text, Term, OptionalPart?)> = [
    (critic, "REVIEWED", movie, none),
    (fan, "FOLLOWS", critic, query.optional_part()),
    (fan, "FOLLOWS", critic, none),
  ]

  for at in each([0, 1, 2], [0, 2, 1], [1, 0, 2], [1, 2, 0], [2, 0, 1], [2, 1, 0]) {
    (from, relationship, to, part) = links[at]
    added[at] = query.link(from, relationship, to, part)
  }

  side = query.side_part()
  query.node("genre", "Genre", side)
  for at, term in [added[0], added[1], added[2], movie] {
    query.output("n{at}", query.count("n{at}", term, side))
  }

  expect query.build().text.lines()[..4] == [
    "MATCH (fan:Person)-[follows:FOLLOWS]->(critic:Person)-[reviewed:REVIEWED]->(movie:Movie)",
    "OPTIONAL MATCH (fan)-[follows_2:FOLLOWS]->(critic)",
    "CALL \{",
    "  WITH movie, follows, follows_2, reviewed",
  ]
}
