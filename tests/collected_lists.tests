// A database collects a list in whatever order it finds the rows, so no answer may depend on that.
import graph_query { Query, Term }
import ./starts { Roles, all_roles }

data Careers { query: Query, actor: Term, titles: Term, directed: Term }

// Lists each actor's titles, and then finds the movies that they directed.
fn actors_with_titles() -> Careers {
  var Roles { query, actor, movie } = all_roles()
  query.group_by([actor])
  titles = query.collect("titles", movie.property("title"))
  directed = query.node("directed", "Movie")
  query.link(actor, "DIRECTED", directed)
  Careers { query, actor, titles, directed }
}

test "actors who have the same films aren't counted apart" {
  var Careers { query, actor, titles, directed } = actors_with_titles()
  expect query.group_by([titles]) fails :unordered_list("titles")
  expect query.group_by([titles, directed]) fails :unordered_list("titles")
  expect query.group_by([titles, actor.property("name")]) fails :unordered_list("titles")
  query.group_by([])
  expect query.count_distinct("careers", titles) fails :unordered_list("titles")
  expect query.collect_distinct("careers", titles) fails :unordered_list("titles")
}

test "a collected list can be a key beside the keys that it was collected for" {
  var Careers { query, actor, titles, directed } = actors_with_titles()
  query.group_by([titles, actor])
  _ = query.count("films", directed)
  query.output("titles", titles)
  expect query.build().text.contains("WITH titles, actor, count(directed) AS films")

  // There's only one of these, so it needs no other key.
  query.group_by([])
  expect query.group_by([query.collect("actors", actor)]) succeeds
}

test "a collected list can be searched, but not compared or sorted by" {
  var Careers { query, titles, directed, .. } = actors_with_titles()
  tags = directed.property("tags")
  query.output("titles", titles)
  query.output("tags", tags)
  expect query.filter(titles.has(directed.property("title"))) succeeds
  expect query.filter(titles.equals(tags)) fails :unordered_list("titles")
  expect query.filter(tags.differs_from(titles)) fails :unordered_list("titles")
  expect query.sort_by("titles") fails :unordered_list("titles")
  expect query.sort_by("tags") succeeds
}

test "a list of lists can only be searched if their order was stored" {
  var Careers { query, actor, titles, directed } = actors_with_titles()
  tags = directed.property("tags")
  query.group_by([actor, tags])
  all_tags = query.collect_distinct("all_tags", tags)
  all_titles = query.collect("all_titles", titles)
  expect query.filter(all_tags.has(tags)) succeeds
  expect query.filter(all_tags.has(titles)) fails :unordered_list("titles")
  expect query.filter(all_titles.has(tags)) fails :unordered_list("all_titles")
}
