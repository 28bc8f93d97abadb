# Reviews

## 2027-01-09, at 36577ab
I read all of src/, and called the package from tests and a program that aren't committed. I tried
links in another order, names that clash with made-up ones or look like Cypher, columns that shadow
variables, handles from another query, missing values, and each gap that README.md and NOTES.md
name. Two minutes of `stet test --for` found nothing. Queries of 50,000 links or optional parts, and
of 10,000 keys or side parts, each built in under half a second. There's no real database here, so
the rows below come from the tests' interpreter, and the schema is that of tests/movies.tests.

### Bugs
There's one, and it's minor: it changes the text, and not the rows.

**1. The text depends on the order of a stage's links, if a side part reads two of them.**
```stet
critic = query.node("critic", "Person")
fan = query.node("fan", "Person")
movie = query.node("movie", "Movie")
review = query.link(critic, "REVIEWED", movie)  // Swap this line
follows = query.link(fan, "FOLLOWS", critic)    // with this one.
side = query.side_part()
other = query.link(fan, "REVIEWED", query.node("other", "Movie", side))
query.filter(other.property("stars").at_least(review.property("stars")))
query.filter(follows.property("since").at_least(2000), side)
query.output("n", query.count_rows("n", side))
```
- Right answer: the same text either way. NOTES.md says "The text doesn't depend on the order of a
  stage's links", and a caller may cache or compare queries by their text.
- What it did: the subquery begins `WITH fan, reviewed, follows` in one order, and
  `WITH fan, follows, reviewed` in the other.

### For the owner to decide
README.md or NOTES.md allows each of these, but each can give a wrong answer with no warning. In
the first two, an actor has three movies, priced 0.1, 0.2 and 0.3. The main part has a row for each
role, and a side part gives `cost`, the sum of that actor's prices. The interpreter adds them in
another order for some rows. I don't know how often a real database would.

1. **A rounded answer that's named as a key splits a count, and carrying then loses part of it.**
   `group_by([actor, cost])` and `count_rows` give two rows, with 1 and 2 roles. After a further
   `group_by([actor])`, there's one row that says 1, where the actor has 3. It's written
   `head(collect(roles))`, so it's whichever came first, which sits badly with rule 8. Without
   `cost` as a key, the count is 3. Should a key that the other keys determine still split a group?
2. **A filter on a rounded answer can keep just some of a group's rows.** Filter on `cost` being at
   most 0.6, as given by another answer, and count each actor's roles. That gives 1, where it should
   be 3 or no row. README.md's "Rounding" doesn't mention filters.
3. **Missing values fill a descending cut.** Give README.md's movie page a movie with five reviews:
   three have no stars, and the others have 4 and 5. Its `best` is `[]`, and not `[5, 4]`. The rule
   is documented, but the example that people will copy has no filter for it.
4. **A handle from another query can be accepted as something else.** One query's first node is a
   Person named `x`, and another's is a Movie named `x`. The second accepts the first's handle, and
   builds `MATCH (x:Movie) RETURN x`.
5. **A sum of integers is an `integer` column even past 64 bits,** where README.md says that a
   database may return a float, against rule 11. I could only see the column, and not the value.

The other named gaps did no harm. The open question's list is refused with a clear message, and
4,000 stages with the same key took 1.4 s and 490 MB, in line with README.md.

## 2027-01-09, at e839569
This one looked where the review above didn't. The code is the same, so its findings still stand. I
tried several answers carried together, ties at a cut, text and list filters, names that aren't
ASCII, the advice in refusals, and a caller that gets the package by `stet add`. I shuffled the links
of 5,000 queries with optional parts, side parts and links as keys, and found no other way for their
order to show. I also timed wide schemas, 90,000 links among 300 nodes, 1,000 nested lists and an
`is_in` of a million values, and none took over a second. The rows below come from the tests'
interpreter again, with the schema of tests/movies.tests.

### Bugs
There's one. It gives a wrong row, but only where rounding decides whether a side part has a match.

**1. After a `group_by`, a side part can say that it has no match, and also give a least value.**
There are four movies, priced 0.1, 0.2, 0.3 and 0.6, and one person, who acted in the first three.
```stet
actor = query.node("actor", "Person")
query.link(actor, "ACTED_IN", query.node("movie", "Movie"))
side = query.side_part()
film = query.node("film", "Movie", side)
query.link(actor, "ACTED_IN", film)
cost = query.sum("cost", film.property("price"), side)

others = query.side_part()
price = query.node("other", "Movie", others).property("price")
query.filter(price.at_least(cost), others)
query.output("found", query.has_match("found", others))
query.output("n", query.count_rows("n", others))
query.output("lowest", query.least("lowest", price, others))
query.group_by([actor])
```
- Right answer: `(true, 1, 0.6)` or `(false, 0, null)`, depending on how `cost` is rounded. Without
  the `group_by`, each of the three rows is one of those. README.md says "With no match, the answers
  are false, 0, null and the empty list", and the ticket says that a least of no values is null.
- What it did: it gave `(false, 0, 0.6)`, which no row had and no rounding could give. Unlike the
  cases in the review above, nothing rounded is a key or is read by a main part's filter.

### For the owner to decide
1. **Ties at a cut can split a count, and a refusal advises the call that does it.** A movie has
   three actors, and Di and Eve both gave it 5 stars. The main part has a row for each role. A side
   part sorts the reviews by stars, cuts them to 1, and gives `top`, the least critic's name. Reading
   `top` after `group_by([movie])` is refused, with the advice to "group by it". But
   `group_by([movie, top])` and `count_rows` then give `(Di, 1)` and `(Eve, 2)`, and not one row with
   3. Filtering on `top` being Di, and counting by movie, gives 1, and not 3 or no row. README.md
   warns of this for rounding, but not for ties. To see it, I changed a copy of the interpreter to
   break ties differently for each row, as "ties fall in any order" allows. The committed one breaks
   them alike for every row, and gives `(Eve, 3)`.
2. **A negated `has` may pass for a missing value.** `names.has(person.property("city")).negated()`
   is written `NOT (person.city IN names)`. By Cypher's rules, that keeps a person with no city just
   when `names` is empty. The comment on comparisons says that a missing value passes neither one nor
   its negation, and only `is_in` notes this exception. I could only see the text, since the
   interpreter has no `IN`.

### Smaller things
- The same refusal says to "group by it" for a side part's list, which can never be a key.
- A made-up name only has its ASCII letters in lower case, so `ÉCRIT.PAR` gives `Écrit_par`.
- Memory grows with the schema's width, even if no property is read. 10,000 nodes and their links
  took 19 MB with one property each, and 950 MB with 300.
