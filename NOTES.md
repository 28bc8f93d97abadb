# Notes

## Open questions
- **Which query language?** SPEC.md doesn't name one. The package writes Cypher, since that has
  arrow patterns, optional parts and stages.
- **What if a later stage needs a variable that would regroup a count?** The call that reads it is
  refused, and says to group by it or collect it. The package never picks one of those itself.
- **Is the same link, added twice, one relationship or two?** One, because a second would have to
  match a different relationship, and would usually empty the result. To ask for two, name them.
  A link in another part or stage is always another relationship.
- **Should two collected lists be comparable?** Cypher compares them in the order that the rows were
  found, so "actors with the same films" would be right only by luck. Such uses are refused. The
  alternatives are to allow them, or to sort each list, which takes more stages in the text.
- **Should a handle ever work with an unrelated query?** Today it does if that query has the same
  name, or any optional part, in the same position. So a filter for one query's optional `critic`
  can discard rows of another whose `critic` isn't optional. The alternative is to refuse a handle
  unless both queries had the same calls up to the one that made it.

## Rules that must always hold
1. Every link that I asked for is in the query once, pointing the way that I gave it, whatever the
   order in which I added them.
2. A filter on an optional part never costs me a row of the main result.
3. A count is grouped by what I said, and by nothing else.
4. A later stage has every variable that it reads, and nothing is carried that isn't needed.
5. A link, label or property that my schema doesn't have is refused.
6. No value or name of mine can change what the query does. Values travel as parameters.
7. The parameters and columns that I get are exactly those of the text.
8. Which rows I get, and their counts, never depend on the order in which a list was collected.

## Other rules
- A link that points against the schema is refused, and isn't turned around.
- A comparison between types that don't fit is refused. Integers and floats fit each other.
- A name can be any text that isn't empty and has no backslash or ASCII control character.
- Nodes, named links and totals share one set of names. Columns have their own.
- An unnamed link only gets a variable if something reads it. That's its type in lower case, with a
  number if it's taken. A property that's grouped by is named in the same way, as `person_city`.
- Parameters are `$p1`, `$p2` and so on, in the order of the text. Values never affect the text.
- The text doesn't depend on the order of a stage's links. It does on that of nodes and filters.
- `is_missing` is only for properties, since a node is never null in the part that matches it.
- An optional part can use earlier ones and not later ones, and is closed by `group_by`. An empty
  one is left out, or refused if it has a filter.
- A total has to be added before its new stage has any nodes or links. A `group_by` with no totals
  removes repeated rows, and one with neither keys nor totals is refused.
- A link that's a key doesn't bring its nodes, or their totals, into the next stage.
- A column is read at the end of the query, so `build` refuses one that a later `group_by` dropped.
- A column that's a property, or comes from an optional part, may be null. A total never is.
- A handle from another query is refused, unless this query has a variable of that name, or a part,
  in the same position. Then it means that one, so handles work with a copy of their query. An
  unnamed link has to have the same type, nodes, direction, part and stage as well.
