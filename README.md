# graph_query
This is a Stet package for programs that query a graph database such as Neo4j. You describe what you
want as labeled nodes and the links between them, and it writes the query in Cypher. It checks each
call against your schema, strings the links into arrow patterns, and passes on only the variables
that the rest of the query needs. You get back the text, its parameters and its result columns. The
package doesn't connect to a database, so you send those with your own driver.

Add it to a Stet project with `stet add PATH/TO/THIS/FOLDER graphs/graph_query`.

## A first query
Declare your labels and relationships in a `Schema`, and start a `Query` from it. Add its nodes,
links and filters, name the result's columns with `output`, and call `build`. The links can come in
any order. This program lists the movies from 1990 on, and counts the people who gave each one at
least four stars.
```stet
import graphs/graph_query { Query, Schema }

fn main() {
  var schema = Schema.new()
  schema.add_label("Person", [("name", :text)])
  schema.add_label("Movie", [("title", :text), ("released", :integer)])
  schema.add_relationship("Person", "REVIEWED", "Movie", [("stars", :integer)])

  var query = Query.new(schema)
  movie = query.node("movie", "Movie")
  reviews = query.optional_part()
  critic = query.node("critic", "Person", reviews)
  review = query.link(critic, "REVIEWED", movie)
  query.filter(review.property("stars").at_least(4))
  query.filter(movie.property("released").at_least(1990))

  query.group_by([movie])
  query.output("title", movie.property("title"))
  query.output("admirers", query.count_distinct("admirers", critic))

  statement = query.build()  // It also has `parameters` and `columns`.
  Console.print(statement.text)
}
```
It prints this query.
```cypher
MATCH (movie:Movie)
WHERE movie.released >= $p1
OPTIONAL MATCH (critic:Person)-[reviewed:REVIEWED]->(movie)
WHERE reviewed.stars >= $p2
WITH movie, count(DISTINCT critic) AS admirers
RETURN movie.title AS title, admirers
```
The movie is in the query's *main part*, which every row has to match. The critic is in an *optional
part*, so a movie with no good reviews is still listed, with a count of 0.

`group_by` ends one *stage* of the query and begins the next, which has a row for each group. What
you group by are its *keys*, and a count, a sum or a list of each group's rows is a *total*. If you
read a total after a further `group_by`, the package *carries* it there for you. demo/main.stet is a
longer example, which carries one count past another.

## A movie page
Optional parts multiply each other's rows, so three actors and two genres would give a movie six. A
*side part* is matched by itself for each row, and only adds totals of its matches to that row.
Those are its *answers*. This program asks for one row for each movie that has a review, with its
actors, its genres, its three best ratings and its average rating.
```stet
import graphs/graph_query { Query, Schema }

fn movie_schema() -> Schema {
  var schema = Schema.new()
  schema.add_label("Person", [("name", :text)])
  schema.add_label("Movie", [("title", :text)])
  schema.add_label("Genre", [("name", :text)])
  schema.add_relationship("Person", "ACTED_IN", "Movie")
  schema.add_relationship("Person", "REVIEWED", "Movie", [("stars", :integer)])
  schema.add_relationship("Movie", "IN_GENRE", "Genre")
  schema
}

fn movie_page() -> Query {
  var query = Query.new(movie_schema())
  movie = query.node("movie", "Movie")
  query.output("title", movie.property("title"))

  roles = query.side_part()
  actor = query.node("actor", "Person", roles)
  query.link(actor, "ACTED_IN", movie)
  query.output("actors", query.collect("actors", actor.property("name"), roles))

  genres = query.side_part()
  genre = query.node("genre", "Genre", genres)
  query.link(movie, "IN_GENRE", genre)
  query.output("genres", query.collect("genres", genre.property("name"), genres))

  // Missing stars would sort first and fill the cut, so they're filtered out.
  reviews = query.side_part()
  stars = query.link(query.node("critic", "Person", reviews), "REVIEWED", movie).property("stars")
  query.filter(stars.is_missing().negated())
  query.sort_matches(stars, reviews, :descending)
  query.cut_matches(3, reviews)
  query.output("best", query.collect("best", stars, reviews))

  // These need their own side part, since the one above only has the best three that have stars.
  ratings = query.side_part()
  rating = query.link(query.node("rater", "Person", ratings), "REVIEWED", movie, name: "rating")
  query.output("stars", query.average("stars", rating.property("stars"), ratings))
  query.filter(query.has_match("is_reviewed", ratings).equals(true))
  query
}

fn main() { Console.print(movie_page().build().text) }
```
Each side part is written as a subquery.
```cypher
MATCH (movie:Movie)
CALL {
  WITH movie
  MATCH (actor:Person)-[:ACTED_IN]->(movie)
  RETURN collect(actor.name) AS actors
}
CALL {
  WITH movie
  MATCH (movie)-[:IN_GENRE]->(genre:Genre)
  RETURN collect(genre.name) AS genres
}
CALL {
  WITH movie
  MATCH (critic:Person)-[reviewed:REVIEWED]->(movie)
  WHERE NOT (reviewed.stars IS NULL)
  WITH *
  ORDER BY reviewed.stars DESC
  LIMIT $p1
  RETURN collect(reviewed.stars) AS best
}
CALL {
  WITH movie
  MATCH (rater:Person)-[rating:REVIEWED]->(movie)
  RETURN avg(rating.stars) AS stars, count(*) > 0 AS is_reviewed
}
WITH *
WHERE is_reviewed = $p2
RETURN movie.title AS title, actors, genres, best, stars
```
**Database versions.** A side part's text needs **Neo4j 4.1 or later**, or another database whose
`CALL { … }` subqueries import variables by `WITH`. From 5.23, Neo4j calls that form deprecated, but
still runs it. A query with no side part has no subquery.

## The calls
| On a Query | What it does |
|-|-|
| `node(name, label, part)` | It adds a node. Leave out `part` for the main part. |
| `link(from, type, to, part, name)` | It adds a relationship. You can leave out `part` and `name`. |
| `optional_part()` | It starts a part that matches as a whole, or else gives nulls. |
| `side_part()` | It starts a part that gives answers for each row, and no rows. |
| `filter(condition, part)` | It keeps the matches that pass. You can leave out `part`. |
| `group_by(keys)` | It ends the stage, and begins one that has a row for each group. |
| `count_rows(name)` | It counts the rows in each group of the last `group_by`. |
| `count`, `count_distinct`, `collect`, `collect_distinct`, `sum`, `average`, `least` and `greatest`, each with `(name, term)` | Each adds a total of the term for each of those groups. |
| Any of those nine, with a side part as its last argument | It adds an answer, which totals that part's matches. |
| `has_match(name, side_part)` | It adds an answer that says whether the part has a match. |
| `sort_matches(term, side_part, order)` | It sorts a side part's matches. |
| `cut_matches(matches, side_part)` | It *cuts* a sorted side part, which then keeps only its first few matches. |
| `output(column, term)` | It adds a column to the result. |
| `sort_by(column, order)` | It sorts the result. |
| `set_limit(rows)` | It sets the most rows that the result may have. |
| `build()` | It returns the `Statement`. Each column has a `name`, a `kind` and `may_be_null`. |

Nodes, links, totals and answers are `Term`s, as is `term.property(name)`. They make `Condition`s by
`equals`, `differs_from`, `less_than`, `at_most`, `more_than`, `at_least`, `starts_with`,
`ends_with`, `contains` or `has`, each of which takes a Str, an Int, an F64, a Bool or another term.
There are also `is_in(values)` and `is_missing()`. Combine conditions with `and_also`, `or_else` and
`negated`. A mistake fails with a `Problem` that explains itself, and changes nothing.

A link that you add twice with no name, in the same part, is one relationship. To ask for two, name
them. A group's totals have to follow its `group_by`, before the new stage has any nodes or links.

## How a query behaves
**Optional parts.** A link or a filter goes with the latest part that it mentions, unless you name
one. An optional part can use earlier parts, but not later ones. A filter whose comparisons belong
to different parts has to name its part. After a `group_by`, what was optional can still be
returned, grouped and counted, but only an optional part or a side part can link or filter it. A
filter on a total of it does discard rows.

**Side parts** take nodes, links and filters as optional parts do. Each can use the main part, what
its stage was given, earlier optional parts and earlier side parts' answers. Its own nodes and links
can't be used outside it. Its first answer closes it to all but more answers, so sort and cut it
first. With no match, the answers are false, 0, null and the empty list. Missing values sort as in
the result: last, or first when descending.

**Sums, averages, least and greatest** leave out missing values, and count a repeated one each time.
All four take an integer or a float, and the last two take a text too. An average is a float, and
the others have their term's type. With no values, a sum is 0 or 0.0, and the others are null. Those
compare and sort as a missing property does, and `is_missing()` tests for it. So for the ten best
rated movies, filter on `stars.is_missing().negated()` before you sort, or the unrated come first.

**Answers** are used as totals are. An answer doesn't decide which part a filter goes in, so a
filter on one discards rows. To find the movies with no reviews, filter on `has_match` being false.
But if its side part uses anything optional, even through another answer, only a later optional or
side part can filter on it, in that stage or any other.

**Stages.** After a `group_by`, you can read its keys, its totals, and any total from the stage
before that the new keys *determine*. That means that it has one value throughout each group, as it
does when its own keys are among the new ones. You can also read an uncut side part's answer, other
than a list, if the keys determine all that it uses from outside. Those are carried for you, for as
long as they're needed. Reading anything else could regroup the count, so it's refused, and you have
to group by it or collect it. A `group_by([])` carries nothing, so that it still gives its one row
when nothing matched.

**Rounding and ties.** A side part is run for each row, and each time a database may add its floats
in another order, or break its ties in another way. So an average, a sum of floats or a cut side
part's answer can differ between rows that hand it the same values, and so can whatever depends on
one. That doesn't split a group if the answer is carried, or if it's a key and your other keys
determine all that its side part uses from outside, directly or through other such answers. The
group takes all those answers from one of its rows, nulls included, by `head(collect(…))`. There are
two limits, for both rounding and ties:
- Any other key groups by its exact value, so rows that differ only in rounding or in a tie can land
  in different groups.
- A filter on such an answer tests each row's own value, so it may keep just some of a group's rows.

**Collected lists** are in no particular order, and Cypher compares lists in order. So you can
return, carry, count and collect one, and search it with `has`, but you can't compare it, sort by it
or give it to a `_distinct` total. It can only be a key if the other keys determine it, and they
don't determine a rounded answer exactly enough for that. A side part's list has the same limits,
even if it's sorted, since ties fall in any order. It's never carried, and can't be a key.

**Cypher's own rules apply.** Two links in one part never match the same relationship, though two
nodes may match the same node. Nodes that no link joins are matched in every combination. Each link
multiplies the rows that `count` and `collect` see, so prefer their `_distinct` forms. It does that
for `sum` and `average` too, so give those a side part. What a sum of integers does past 64 bits is
up to the database, which may fail or return a float.

## Limits
The package doesn't write updates, undirected or variable-length links, or nodes with several
labels. A property is a text, an integer, a float, a boolean or a list of one of those.

Two things make a large query take much more memory:
- Memory grows with the number of properties in the schema's labels, even if you read none of them.
  A query of 10,000 linked nodes takes about 20 MB if their label has one property, and about 640 MB
  if it has 300. A relationship's properties add to that in the same way.
- It grows with the square of the number of stages that keep the same keys, to about 30 MB for 1,000
  of them.

## What's proved, and what's only tested
The package records each of your calls. Then `build` decides what the query will hold, and finally
writes that out as Cypher. The proofs cover the recording and the deciding, for any calls that
return, in any order. **Writing the text is only tested, and nothing has been run on a real
database,** so the Neo4j versions above haven't been tried either.

### What's proved
**Every call on a query**
- No call removes or alters a node, link, filter, key, total or answer that's already there, and a
  call that's refused changes nothing.

**Links**
- A link that's accepted is recorded once, with its type and direction, in the current stage. It's
  in the part that you named, or else in the later of its nodes' parts in that stage.
- Two links count as one just when neither has a name, and they have the same nodes, direction,
  type, part and stage.
- The arrow patterns that are chosen for a part hold each of its links exactly once, pointing the
  right way, and no other link.

**Filters**
- A filter goes in the part that you named, or else in the latest part of its stage whose nodes or
  links it reads.
- No filter in a main part reads an optional node or link, a property of one, or an answer whose
  side part uses one, directly or through other answers. It may read a group's total of those, and
  then it does discard rows.

**Side parts**
- No other part, key, total or column reads a side part's own nodes or links.
- An optional or side part reads nothing from a later part, and a side part reads none of its own
  answers.
- A side part that has an answer has a node or a link, and from then on only gains answers. It's
  only cut if it's sorted.
- A query is only built if each side part that has anything in it has an answer.
- The variables that are chosen for a side part to import are exactly those that it reads from
  outside.

**Counts and carrying**
- A stage has no key that you didn't give, and each that you gave is a key or a property of one.
- A key is only taken from one of a group's rows, instead of being grouped by, if it's an answer
  that the other keys determine. So two groups are only merged if they differ in nothing but
  rounding or ties.
- A property that's grouped by is never mistaken for its node or link, or for another property.
- Carrying never splits a group, even where a key is taken from one row. Whatever is carried has one
  value throughout each group, or else is taken from one of its rows too. This assumes that an uncut
  side part gives the same answers to rows that agree on all that it uses, apart from its lists and
  the rounding of its floats.
- Nothing is carried past a `group_by` that has no keys.
- A total is refused once any part of its stage has a node or a link.
- What may be carried is carried exactly when a link, a filter, a key, a total, an answer, a side
  part's sort or a column reads it, in that stage or a later one.
- Each stage has every variable that those read, including the nodes of its links.

None of this protects a count from the two limits under "Rounding and ties".

**Totals and answers**
- A sum or an average is only accepted of a number, and a least or a greatest of a number or a text.
  An average is a float, and the other three have their term's type.
- A total or an answer is recorded as possibly null just if it's an average, a least or a greatest.

Those two go by the types that the query has recorded for its terms. It's only tested that those
types match your schema, and that they reach the result's columns.

### What's only tested
- The text says what was decided, with the right quoting, made-up names, parameters, columns, sorts
  and limit.
- Valid calls are accepted, and those that break the rules on names, types or the schema are
  refused. So is any use of a collected list's order, and a term or a part from another query.
- A filter means what its condition says, and each kind of total gets the right Cypher function.
- A side part's subquery gives one row for each row, with the sorts, cut and answers you asked for.
- A column's values have its type, and are only null if it says that they may be.
- *Every* key that the other keys determine is found, and so is kept from splitting a group.
- The text takes just the chosen values from one of a group's rows, and takes them all from the same
  row. If that includes all the keys, there's still no row when nothing matched.
- The arrow patterns are as few as possible, and the text doesn't depend on the order of the links.

The main test makes thousands of random queries, with mistakes and odd names among their calls. A
model decides which calls should be refused and which links are repeats. The text's links,
groupings, sorts, limit and columns are compared with the request. It's then run on random graphs in
a small Cypher interpreter of the tests' own, and its rows are compared with a brute-force answer.
The interpreter collects unsorted lists in differing orders. Sorts and cuts, the result's included,
are checked by the rows that they give, except where a side part's ties leave several right answers.

Those queries only have integer properties, so their floats come from averages, and are added in a
fixed order. Another test lets the rounding and the ties differ from row to row, and compares the
groups of thousands of random queries with the rows that went into them.

A few examples run on a graph of movies, with texts and floats, and others try every way for each
row's sums or ties to fall forward or backward. Both programs on this page are run and have to print
what's shown, and the movie page's query is also run on generated reviews. Most text and list
comparisons are only checked against expected text, and for the types that they accept.

Indexes and lookups inside the package are checked as it runs, and a bug there would panic.
