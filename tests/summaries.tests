// Turns each of the model's kinds of total into a call on a query.
import graph_query { Problem, Query, SidePart, Term }
import ./model { Summary }

// Only a side part has matches, and a group can have any other kind.
pub const group_summaries: List<Summary> = Summary.all.filter(summary => summary != :has_match)

pub fn summarize(
  edit query: Query,
  name: Str,
  summary: Summary,
  source: Term,
  side: SidePart?,
) -> Term fails Problem {
  match summary {
    :count_rows => query.count_rows(name, side)
    :count => query.count(name, source, side)
    :count_distinct => query.count_distinct(name, source, side)
    :collect => query.collect(name, source, side)
    :collect_distinct => query.collect_distinct(name, source, side)
    :sum => query.sum(name, source, side)
    :average => query.average(name, source, side)
    :least => query.least(name, source, side)
    :greatest => query.greatest(name, source, side)
    :has_match => query.has_match(name, side else panic("only a side part has matches"))
  }
}
