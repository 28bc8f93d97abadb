# graph_query
Writes Cypher queries from typed nodes and relationships. You add links in any order, along with
optional parts, side parts, filters and stages that count, sum or collect. The package checks them
against your schema, strings them into arrow patterns, and carries only the variables that later
stages need. It returns the text, its parameters and its result columns, and your driver sends them.

Add it to a Stet project with `stet add PATH/TO/THIS/FOLDER graphs/graph_query`.

## A first query
```stet
import graphs/graph_query { Query, Schema }

fn main() {
  var schema = Schema.new()
  schema.add_label("Person", [("name", :text)])
  schema.add_label("Movie", [("title", :text), ("released", :integer)])
  schema.add_relationship("Person", "REVIEWED", "Movie", [("stars", :integer)])

  var query = Query.new(schema)
  movie = query.node("movie", "Movie")
  reviews = query.optional_part()
  critic = query.node("critic", "Person", reviews)
  review = query.link(critic, "REVIEWED", movie)
  query.filter(review.property("stars").at_least(4))
  query.filter(movie.property("released").at_least(1990))

  query.group_by([movie])
  query.output("title", movie.property("title"))
  query.output("admirers", query.count_distinct("admirers", critic))

  statement = query.build()  // It also has `parameters` and `columns`.
  Console.print(statement.text)
}
```
```cypher
MATCH (movie:Movie)
WHERE movie.released >= $p1
OPTIONAL MATCH (critic:Person)-[reviewed:REVIEWED]->(movie)
WHERE reviewed.stars >= $p2
WITH movie, count(DISTINCT critic) AS admirers
RETURN movie.title AS title, admirers
```
A movie with no good reviews is still listed, with a count of 0. demo/main.stet is a longer example,
which carries one count past another.

## A movie page
Optional parts multiply each other's rows. A *side part* is matched by itself for each row, and only
gives answers, so this has one row for each movie that has a review.
```stet
import graphs/graph_query { Query, Schema }

fn movie_schema() -> Schema {
  var schema = Schema.new()
  schema.add_label("Person", [("name", :text)])
  schema.add_label("Movie", [("title", :text)])
  schema.add_label("Genre", [("name", :text)])
  schema.add_relationship("Person", "ACTED_IN", "Movie")
  schema.add_relationship("Person", "REVIEWED", "Movie", [("stars", :integer)])
  schema.add_relationship("Movie", "IN_GENRE", "Genre")
  schema
}

fn movie_page() -> Query {
  var query = Query.new(movie_schema())
  movie = query.node("movie", "Movie")
  query.output("title", movie.property("title"))

  roles = query.side_part()
  actor = query.node("actor", "Person", roles)
  query.link(actor, "ACTED_IN", movie)
  query.output("actors", query.collect("actors", actor.property("name"), roles))

  genres = query.side_part()
  genre = query.node("genre", "Genre", genres)
  query.link(movie, "IN_GENRE", genre)
  query.output("genres", query.collect("genres", genre.property("name"), genres))

  // Missing stars would sort first and fill the cut, so they're filtered out.
  reviews = query.side_part()
  stars = query.link(query.node("critic", "Person", reviews), "REVIEWED", movie).property("stars")
  query.filter(stars.is_missing().negated())
  query.sort_matches(stars, reviews, :descending)
  query.cut_matches(3, reviews)
  query.output("best", query.collect("best", stars, reviews))

  // These need their own side part, since the one above only has the best three that have stars.
  ratings = query.side_part()
  rating = query.link(query.node("rater", "Person", ratings), "REVIEWED", movie, name: "rating")
  query.output("stars", query.average("stars", rating.property("stars"), ratings))
  query.filter(query.has_match("is_reviewed", ratings).equals(true))
  query
}

fn main() { Console.print(movie_page().build().text) }
```
```cypher
MATCH (movie:Movie)
CALL {
  WITH movie
  MATCH (actor:Person)-[:ACTED_IN]->(movie)
  RETURN collect(actor.name) AS actors
}
CALL {
  WITH movie
  MATCH (movie)-[:IN_GENRE]->(genre:Genre)
  RETURN collect(genre.name) AS genres
}
CALL {
  WITH movie
  MATCH (critic:Person)-[reviewed:REVIEWED]->(movie)
  WHERE NOT (reviewed.stars IS NULL)
  WITH *
  ORDER BY reviewed.stars DESC
  LIMIT $p1
  RETURN collect(reviewed.stars) AS best
}
CALL {
  WITH movie
  MATCH (rater:Person)-[rating:REVIEWED]->(movie)
  RETURN avg(rating.stars) AS stars, count(*) > 0 AS is_reviewed
}
WITH *
WHERE is_reviewed = $p2
RETURN movie.title AS title, actors, genres, best, stars
```
**Database versions.** A side part's text needs **Neo4j 4.1 or later**, or another database whose
`CALL { … }` subqueries import variables by `WITH`. From 5.23, Neo4j calls that form deprecated, but
still runs it. A query with no side part has no subquery.

## The calls
| On a Query | What it does |
|-|-|
| `node(name, label, part)` | Adds a node. Leave out `part` for the main part. |
| `link(from, type, to, part, name)` | Adds a relationship. `part` and `name` can be left out. |
| `optional_part()` | Starts a part that matches as a whole, or else gives nulls. |
| `side_part()` | Starts a part that gives answers for each row, and no rows. |
| `filter(condition, part)` | Keeps the matches that pass. `part` can be left out. |
| `group_by(keys)` | Ends the stage, and begins one that has a row for each group. |
| `count`, `count_distinct`, `collect`, `collect_distinct` `(name, term)`, `count_rows(name)` | Adds a total for each group of the last `group_by`. |
| `sum`, `average`, `least`, `greatest` `(name, term)` | So do these. |
| The same nine, with a side part as the last argument | Adds an answer, which totals that part's matches. |
| `has_match(name, side_part)` | Adds an answer that says whether it has a match. |
| `sort_matches(term, side_part, order)`, `cut_matches(matches, side_part)` | Sorts a side part's matches, and then keeps only the first few. |
| `output(column, term)` | Adds a result column. |
| `sort_by(column, order)`, `set_limit(rows)` | Sorts the result, and cuts it short. |
| `build()` | Returns the `Statement`. Each column has a `name`, a `kind` and `may_be_null`. |

Nodes, links, totals and answers are `Term`s, as is `term.property(name)`. They make `Condition`s by
`equals`, `differs_from`, `less_than`, `at_most`, `more_than`, `at_least`, `starts_with`,
`ends_with`, `contains` or `has`, each of which takes a Str, an Int, an F64, a Bool or another term.
There are also `is_in(values)` and `is_missing()`. Combine conditions with `and_also`, `or_else` and
`negated`. A mistake fails with a `Problem` that explains itself, and changes nothing.

**Optional parts.** A link or a filter goes with the latest part that it mentions, unless you name
one. A filter whose comparisons belong to different parts has to name its part. After a `group_by`,
what was optional can still be returned, grouped and counted, but only an optional part can link or
filter it. A filter on a *total* does discard rows.

**Side parts** take nodes, links and filters as optional parts do. Each can use the main part, what
its stage was given, earlier optional parts and earlier side parts' answers. Its own nodes and links
can't be used outside it. Its first answer closes it to all but more answers, so sort and cut it
first. With no match, the answers are false, 0, null and the empty list. Missing values sort as in
the result: last, or first when descending.

**Sums, averages, least and greatest** leave out missing values, and count a repeated one each time.
All four take an integer or a float, and the last two take a text too. An average is a float, and
the others have their term's type. With no values, a sum is 0 or 0.0, and the others are null. Those
compare and sort as a missing property does, and `is_missing()` tests for it. So for the ten best
rated movies, filter on `stars.is_missing().negated()` before you sort, or the unrated come first.

**Answers** are used as totals are. A filter on one discards rows, so to find the movies with no
reviews, filter on `has_match` being false. But if its side part uses anything optional, even
through another answer, only a later optional or side part can filter on it.

**Stages.** After a `group_by`, you can read its keys, its totals, and any total from the stage
before that the new keys determine, as they do when its own keys are among them. You can also read
an uncut side part's answer, other than a list, if the keys determine all that it uses from outside.
Those are carried for you, for as long as they're needed. Reading anything else could regroup the
count, so it's refused: group by it or collect it. A `group_by([])` carries nothing, so that it
still gives its one row when nothing matched.

**Rounding and ties.** A side part is run for each row, and each time a database may add its floats
in another order, or break its ties in another way. So an average, a sum of floats or a cut side
part's answer can differ between rows that hand it the same values, and so can whatever depends on
one. That doesn't split a group if the answer is carried, or if it's a key and your other keys
determine all that its side part uses from outside, directly or through other such answers. The
group takes all those answers from one of its rows, nulls included, by `head(collect(…))`. There are
two limits, for both rounding and ties:
- Any other key groups by its exact value, so rows that differ only in rounding or in a tie can land
  in different groups.
- A filter on such an answer tests each row's own value, so it may keep just some of a group's rows.

**Collected lists** are in no particular order, and Cypher compares lists in order. So you can
return, carry, count and collect one, and search it with `has`, but you can't compare it, sort by it
or give it to a `_distinct` total. It can only be a key if the other keys determine it, and they
don't determine a rounded answer exactly enough for that. A side part's list has the same limits,
even if it's sorted, since ties fall in any order. It's never carried, and can't be a key.

**Cypher's own rules apply.** Two links in one part never match the same relationship, though two
nodes may match the same node. Nodes that no link joins are matched in every combination. Each link
multiplies the rows that `count` and `collect` see, so prefer their `_distinct` forms. It does that
for `sum` and `average` too, so give those a side part. What a sum of integers does past 64 bits is
up to the database, which may fail or return a float.

It doesn't write updates, undirected or variable-length links, or nodes with several labels. A
property is a text, an integer, a float, a boolean or a list of one of those. Memory grows with the
square of the number of stages that keep the same keys: about 30 MB for 1,000 of them.

## What's proved, and what's tested
The proofs follow a request from your calls to the layout that `build` writes out: the paths of each
part, the variables to carry, and those to hand to each side part. They stop short of the text. They
hold for any calls that return, in any order.

**Links**
- A link that's accepted is stored once, with its type and direction, in the current stage. It's in
  the part that you named, or else in the later of its nodes' parts in that stage.
- Two links count as one just when neither has a name, and they have the same nodes, direction,
  type, part and stage.
- Each part's paths hold each of its links exactly once, pointing the right way, and no other link.

**Filters**
- A filter goes in the part that you named, or else in the latest part of its stage whose nodes or
  links it reads.
- No filter in a main part reads an optional node or link, a property of one, or an answer whose
  side part uses one, directly or through other answers. It may read a group's total of those, and
  then it does discard rows.

**Side parts**
- No other part, key, total or column reads a side part's own nodes or links.
- An optional or side part reads nothing from a later part, and a side part none of its own answers.
- A side part that has an answer has a node or a link, and from then on only gains answers. It's
  only cut if it's sorted.
- A query is only built if each side part that has anything in it has an answer.
- A side part is handed exactly what it reads from outside.

**Counts and carrying**
- A stage has no key that you didn't give, and each that you gave is a key or a property of one.
- A key can only be marked to be picked from one row, and not grouped by, if it's an answer that the
  other keys determine. So groups are only merged if they differ in nothing but rounding or ties.
- A property that's grouped by is never mistaken for its node or link, or for another property.
- Carrying never splits a group, even where a key is picked. Whatever is carried has one value in
  each group, or else is marked to be picked. This assumes that an uncut side part gives the same
  answers to rows that agree on all that it uses, apart from lists and rounding.
- Nothing is carried into a grouping with no keys.
- A total is refused once any part of its stage has a node or a link.
- What may be carried is carried exactly when a link, a filter, a key, a total, an answer, a side
  part's sort or a column reads it, in that stage or a later one.
- Each stage has every variable that those read, including the nodes of its links.

That *every* key which the others determine is found, and so kept from splitting a group, is only
tested. None of this protects a count from the two limits under "Rounding and ties".

**Totals and answers**
- A sum or an average is only accepted of a number, and a least or a greatest of a number or a text.
  An average is a float, and the other three have their term's type.
- A total or an answer is marked as possibly null just if it's an average, a least or a greatest.

These go by the types that the query has noted for its terms. That those match your schema, and
reach the result's columns, is only tested.

**Every call on a query**
- None removes or alters a node, link, filter, key, total or answer that's there, and a refused one
  changes nothing.

The rest is only tested:
- Writing the layout as text, with its quoting, made-up names, parameters, columns, sorts and limit.
- That a side part's text gives one row for each row, with the sorts, cut and answers you asked for.
- That valid calls are accepted, and the checks of names, types and the schema.
- That a use of a collected list's order is refused, and which handles a query accepts.
- That a filter means what its condition says, and that each kind of total gets the right function.
- That a column's values have its type, and are only null if it says that they may be.
- That what's marked to be picked is written in that way, and nothing else is, that it all comes
  from one row, and that a grouping whose keys are all picked gives no row when nothing matched.
- That the paths are as few as possible, and that the text doesn't depend on the order of the links.

The main test makes thousands of random queries, with mistakes and odd names among their calls. A
model decides which calls should be refused and which links are repeats. The text's links,
groupings, sorts, limit and columns are compared with the request. It's then run on random graphs in
a small Cypher interpreter of the tests' own, and its rows are compared with a brute-force answer.
The interpreter collects unsorted lists in differing orders. Sorts and cuts, the result's included,
are checked by the rows that they give, except where a side part's ties leave several right answers.
Those queries only have integer properties, so their floats come from averages, and are added in a
fixed order. Another test lets the rounding and the ties differ from row to row, and compares the
groups of thousands of random queries with the rows that went into them. A few examples run on a
graph of movies, with texts and floats, and others try every way for each row's sums or ties to fall
forward or backward. The movie page above is run on generated reviews. Most text and list
comparisons are only checked against expected text, and for the types that they accept. Nothing has
been run on a real database, so the versions above haven't been tried either.

Indexes and lookups inside the package are checked at run time, and a bug there would panic.
