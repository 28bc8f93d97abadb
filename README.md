# graph_query
Writes Cypher queries from typed nodes and relationships. You add links in any order, along with
optional parts, filters and stages that count or collect. The package checks them against your
schema, strings them into arrow patterns, and carries only the variables that later stages need. It
returns the text, its parameters and its result columns, and your own driver sends them.

Add it to a Stet project with `stet add PATH/TO/THIS/FOLDER graphs/graph_query`.

```stet
import graphs/graph_query { Query, Schema }

fn main() {
  var schema = Schema.new()
  schema.add_label("Person", [("name", :text)])
  schema.add_label("Movie", [("title", :text), ("released", :integer)])
  schema.add_relationship("Person", "REVIEWED", "Movie", [("stars", :integer)])

  var query = Query.new(schema)
  movie = query.node("movie", "Movie")
  reviews = query.optional_part()
  critic = query.node("critic", "Person", reviews)
  review = query.link(critic, "REVIEWED", movie)
  query.filter(review.property("stars").at_least(4))
  query.filter(movie.property("released").at_least(1990))

  query.group_by([movie])
  query.output("title", movie.property("title"))
  query.output("admirers", query.count_distinct("admirers", critic))

  statement = query.build()  // It also has `parameters` and `columns`.
  Console.print(statement.text)
}
```
```cypher
MATCH (movie:Movie)
WHERE movie.released >= $p1
OPTIONAL MATCH (critic:Person)-[reviewed:REVIEWED]->(movie)
WHERE reviewed.stars >= $p2
WITH movie, count(DISTINCT critic) AS admirers
RETURN movie.title AS title, admirers
```
A movie with no good reviews is still listed, with a count of 0. demo/main.stet is a longer example,
which carries one count past another.

## The calls
| On a Query | What it does |
|-|-|
| `node(name, label, part)` | Adds a node. Leave out `part` for the main part. |
| `link(from, type, to, part, name)` | Adds a relationship. `part` and `name` can be left out. |
| `optional_part()` | Starts a part that matches as a whole, or else gives nulls. |
| `filter(condition, part)` | Keeps the matches that pass. `part` can be left out. |
| `group_by(keys)` | Ends the stage, and begins one that has a row for each group. |
| `count`, `count_distinct`, `collect`, `collect_distinct` `(name, term)`, `count_rows(name)` | Adds a total for each group of the last `group_by`. |
| `output(column, term)` | Adds a result column. |
| `sort_by(column, order)`, `set_limit(rows)` | Sorts the result, and cuts it short. |
| `build()` | Returns the `Statement`. Each column has a `name`, a `kind` and `may_be_null`. |

Nodes, links and totals are `Term`s, and so is `term.property(name)`. A term makes a `Condition` by
`equals`, `differs_from`, `less_than`, `at_most`, `more_than`, `at_least`, `starts_with`,
`ends_with`, `contains` or `has`, each of which takes a Str, an Int, an F64, a Bool or another term.
There are also `is_in(values)` and `is_missing()`. Combine conditions with `and_also`, `or_else` and
`negated`. A mistake fails with a `Problem` that explains itself, and changes nothing.

**Optional parts.** A link or a filter goes with the latest part that it mentions, unless you name
one. A filter whose comparisons belong to different parts has to name its part. After a `group_by`,
what was optional can still be returned, grouped and counted, but only an optional part can link or
filter it. A filter on a *total* does discard rows, so to find the movies with no reviews, count the
reviews and filter for 0.

**Stages.** After a `group_by`, you can read its keys, its totals, and any total from the stage
before that the new keys determine, as they do when its own keys are among them. Those are carried
for you, for as long as they're needed. Reading anything else could regroup the count, so it's
refused: group by it or collect it. A `group_by([])` carries nothing, so that it still gives its one
row when nothing matched.

**Collected lists** are in no particular order, and Cypher compares lists in order. So you can
return, carry, count and collect one, and search it with `has`, but you can't compare it, sort by
it or give it to a `_distinct` total. It can only be a key if the other keys determine it.

**Cypher's own rules apply.** Two links in one part never match the same relationship, though two
nodes may match the same node. Nodes that no link joins are matched in every combination. Each link
multiplies the rows that `count` and `collect` see, so prefer their `_distinct` forms.

It doesn't write updates, undirected or variable-length links, or nodes with several labels. A
property is a text, an integer, a float, a boolean or a list of one of those. Memory grows with the
square of the number of stages that keep the same keys: about 30 MB for 1,000 of them.

## What's proved, and what's tested
The proofs follow a request from your calls to the layout that `build` writes out: the paths of each
part, and the variables to carry. They stop short of the text. They hold for any calls that return,
in any order.

**Links**
- A link that's accepted is stored once, with its type and direction, in the current stage. It's in
  the part that you named, or else in the later of its nodes' parts in that stage.
- It's taken for a repeat just when it and an earlier link have no name, and have the same nodes,
  direction, type, part and stage.
- Each part's paths hold each of its links exactly once, pointing the right way, and no other link.

**Filters**
- A filter goes in the part that you named, or else in the latest part of its stage that it reads.
- No filter in a main part reads an optional node or link, or a property of one.

**Counts and carrying**
- A stage has no key that you didn't give, and each that you gave is a key or a property of one.
- A property that's grouped by is never taken for its owner, or for another property.
- Whatever is carried has one value in each group, and so can't split one. Nothing is carried into a
  grouping with no keys.
- A total is refused once any part of its stage has a node or a link.
- What may be carried is carried exactly when a link, a filter, a key, a total or a column reads it,
  in that stage or a later one.
- Each stage has every variable that those read, including the nodes of its links.

**Every call on a query**
- None removes or alters a node, link, filter, key or total that's there, and a refused one changes
  nothing.

The rest is only tested:
- Writing the layout as text, with its quoting, made-up names, parameters, columns, sorts and limit.
- That valid calls are accepted, and the checks of names, types and the schema.
- That a use of a collected list's order is refused, and which handles a query accepts.
- That a filter means what its condition says, and that each kind of total gets the right function.
- That the paths are as few as possible, and don't depend on the order of the links.

The main test makes thousands of random queries, with mistakes and odd names among their calls. A
model decides which calls should be refused and which links are repeats. The text's links,
groupings, sorts, limit and columns are compared with the request. It's then run on random graphs in
a small Cypher interpreter of the tests' own, and its rows are compared with a brute-force answer.
The interpreter collects lists in differing orders, and doesn't sort or apply a limit. Those queries
only have integer properties, so text and list comparisons are only checked against expected text,
and for the types that they accept. Nothing has been run on a real database.

Indexes and lookups inside the package are checked at run time, and a bug there would panic.
