# Notes

## Open questions
- **Which query language?** SPEC.md doesn't name one. The package writes Cypher, since that has
  arrow patterns, optional parts and stages.
- **What if a later stage needs a variable that would regroup a count?** The call that reads it is
  refused, and says to group by it or collect it. The package never picks one of those itself.
- **Is the same link, added twice, one relationship or two?** One, because a second would have to
  match a different relationship, and would usually empty the result. To ask for two, name them.

## Rules that must always hold
1. Every link that I asked for is in the query once, pointing the way that I gave it, whatever the
   order in which I added them.
2. A filter on an optional part never costs me a row of the main result.
3. A count is grouped by what I said, and by nothing else.
4. A later stage has every variable that it reads, and nothing is carried that isn't needed.
5. A link, label or property that my schema doesn't have is refused.
6. No value or name of mine can change what the query does. Values travel as parameters.
7. The parameters and columns that I get are exactly those of the text.
