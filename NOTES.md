# Notes

## Rules that must always hold
1. Every link that I asked for is in the text once, pointing the way that I gave it, whatever the
   order in which I added them. A side part's links are too, however many answers I ask for and
   however often they're read.
2. A filter on an optional part never costs me a row of the main result.
3. A side part never adds, removes or repeats a row, or changes another count. Only my filter on its
   answer can discard one.
4. A count is grouped by what I said, and by nothing else. An answer that I name as a key never
   splits a group if my other keys determine all that its side part uses from outside, however its
   floats are added and its ties fall. A grouping with keys still gives no row when nothing matched.
5. The answers that a group keeps, as keys or carried, all come from one of its rows, nulls
   included.
6. Which rows I get, and their counts, never depend on the order in which a list was collected.
7. A later stage has every variable that it reads, and nothing is carried that isn't needed.
8. A link, label or property that my schema doesn't have is refused.
9. No value or name of mine can change what the query does. Values travel as parameters.
10. The parameters and columns that I get are exactly those of the text. A column's values have the
    type that it gives, and are only null if it says that they may be.

## Other rules
**Names and the text**
- A name can be any text that isn't empty and has no backslash or ASCII control character.
- Nodes, named links, totals and answers share one set of names. Columns have their own.
- An unnamed link only gets a variable if something reads it. That's its type, with its ASCII
  letters in lower case, its dots as underscores, and a number if it's taken. A property that's
  grouped by is named in the same way, as `person_city`.
- Parameters are `$p1`, `$p2` and so on, in the order of the text. Values never affect the text.
- The text depends on the order of nodes and filters, and not on that of a stage's links.
- A handle from another query is refused, unless this query has a variable of that name, or a part
  of that kind, in the same position. Then it means that one, so handles work with a copy of their
  query. An unnamed link has to have the same type, nodes, direction, part and stage as well.

**Links and filters**
- A link that points against the schema is refused, and isn't turned around.
- A comparison between types that don't fit is refused. Integers and floats fit each other.
- `is_missing` is only for a property, an average, a least or a greatest.

**Optional parts and side parts**
- They stand in the order that they were started, and `group_by` closes them, even to answers.
- One with nothing in it is left out. `group_by` and `build` refuse an optional part that only has
  filters, and a side part that has something in it but no answer.
- A cut applies after all its side part's sorts, even later ones, and a second replaces the first.
- A side part uses whatever any of its answers totals, so one answer that totals something optional
  makes them all optional. If a filter already discards rows by one of them, or by an answer that
  depends on one, it's the new answer that's refused.

**Groups and columns**
- A `group_by` with no totals removes repeated rows, and one with neither keys nor totals is
  refused.
- A link that's a key doesn't bring its nodes, or their totals, into the next stage.
- If a side part only uses a property of a node, that property is enough of a key to determine its
  answers.
- A side part's count can be what lets a collected list be a key, and its average or sum of floats
  can't. The list is then refused unless that answer is a key too, but is still carried.
- In rule 4, the keys determine an earlier answer, even a list or a cut one, if they determine all
  that its side part uses, and an earlier total if they determine its keys.
- A total of an answer sees each row's own value, even if the answer is a key and the group keeps
  just one of them. So its `count_distinct` can be more than 1.
- A column is read at the end of the query, so `build` refuses one that a later `group_by` dropped.
- A column that's a property, or comes from an optional part, may be null. So may an average, a
  least or a greatest, even where every group has a value.
