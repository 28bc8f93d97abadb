# Notes

## Open questions
None.

## Rules that must always hold
1. Every link that I asked for is in the query once, pointing the way that I gave it, whatever the
   order in which I added them.
2. A filter on an optional part never costs me a row of the main result.
3. A count is grouped by what I said, and by nothing else.
4. A later stage has every variable that it reads, and nothing is carried that isn't needed.
5. A link, label or property that my schema doesn't have is refused.
6. No value or name of mine can change what the query does. Values travel as parameters.
7. The parameters and columns that I get are exactly those of the text.
8. Which rows I get, and their counts, never depend on the order in which a list was collected.
9. A side part never adds, removes or repeats a row, or changes another count. Only my filter on its
   answer can discard one.
10. Each of a side part's links is in the text once, pointing the right way, however many answers I
    ask for and however often they're read.
11. A column's values have the type that it gives, and are only null if it says that they may be.
12. The answers that a group keeps, as keys or carried, all come from one of its rows, nulls
    included.
13. An answer that I name as a key never splits a group if my other keys determine all that its side
    part uses from outside, however its floats are added and its ties fall. A grouping with keys
    still gives no row when nothing matched.

## Other rules
- The same link, added twice with no name, is one relationship. To ask for two, name them. A link in
  another part or stage is always another relationship.
- A link that points against the schema is refused, and isn't turned around.
- A comparison between types that don't fit is refused. Integers and floats fit each other.
- A name can be any text that isn't empty and has no backslash or ASCII control character.
- Nodes, named links, totals and answers share one set of names. Columns have their own.
- An unnamed link only gets a variable if something reads it. That's its type in lower case, with a
  number if it's taken. A property that's grouped by is named in the same way, as `person_city`.
- Parameters are `$p1`, `$p2` and so on, in the order of the text. Values never affect the text.
- The text doesn't depend on the order of a stage's links. It does on that of nodes and filters.
- A sum or an average takes an integer or a float, and a least or a greatest takes a text too. An
  average is a float, and the others have their term's type. They leave out missing values, and
  count a repeated one each time. With no values, a sum is 0 or 0.0, and the others are null.
- `is_missing` is only for a property, an average, a least or a greatest. A node is never null in
  the part that matches it, and the other totals never are.
- An optional part can use earlier ones and not later ones, and is closed by `group_by`. An empty
  one is left out, or refused if it has a filter.
- A total has to be added before its new stage has any nodes or links, even in a side part. A
  `group_by` with no totals removes repeated rows, and one with neither keys nor totals is refused.
- A link that's a key doesn't bring its nodes, or their totals, into the next stage.
- A column is read at the end of the query, so `build` refuses one that a later `group_by` dropped.
- A column that's a property, or comes from an optional part, may be null. So may an average, a
  least or a greatest, even where every group has a value. No other total or answer ever is.
- A handle from another query is refused, unless this query has a variable of that name, or a part
  of that kind, in the same position. Then it means that one, so handles work with a copy of their
  query. An unnamed link has to have the same type, nodes, direction, part and stage as well.
- Side parts and optional parts stand in the order that they were started. Each can use the main
  part, what its stage was given, earlier optional parts and earlier side parts' answers. A side
  part's own nodes and links can't be used outside it.
- A side part's first answer closes it to nodes, links, filters, sorts and cuts, and `group_by`
  closes it to answers. It needs a node or a link to answer. One with nothing in it is left out, and
  one with something in it but no answer is refused by `group_by` and `build`.
- A total is only an answer if the call names the side part.
- A cut is refused unless its side part already has a sort. It applies after all the sorts, even
  later ones, and a second cut replaces the first.
- An answer doesn't decide which part a filter goes in. If its side part uses anything optional,
  even through another answer, only a later optional or side part can filter on it, in any stage.
- A side part uses whatever any of its answers totals, so one answer that totals something optional
  makes them all optional. If a filter already discards rows by one of them, or by an answer that
  depends on one, it's the new answer that's refused.
- An uncut side part's answer, other than a list, is carried if the keys determine all that the part
  uses from outside. If it only uses a property of a node, that property is enough of a key. No
  other answer is carried unless it's a key, and a side part's list can't be one.
- A side part's count can be what lets a collected list be a key, and its average or sum of floats
  can't. The list is then refused unless that answer is a key too, but is still carried.
- Nothing is carried past `group_by([])`, even an answer that uses nothing from outside.
- In rule 13, the keys determine an earlier answer, even a list or a cut one, if they determine all
  that its side part uses, and an earlier total if they determine its keys.
- A total of an answer sees each row's own value, even if the answer is a key and the group keeps
  just one of them. So its `count_distinct` can be more than 1.
