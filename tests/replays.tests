// Makes a request's calls again, with each stage's links in a random order among its nodes. It
// leaves out the directions of sorts, and the result's sorts and limit.
import graph_query { Condition, OptionalPart, Query, SidePart, Term }
import random { Rng }
import ./model { Link, Part, Request, Rule, Stage, Subject, Total }
import ./summaries { summarize }

type Replay { request: read Request, x_name: Str, query: Query, rng: Rng, terms: Map<Int, Term> }

// Returns the text. The query has to be an empty one that has the request's schema.
pub fn shuffled_text(request: Request, take query: Query, x_name: Str, seed: u64) -> Text {
  var replay = Replay { request, x_name, query, rng: random.new(seed), terms: Map() }
  for at, stage in request.stages {
    replay.add_parts(at, stage)
    if at == request.last_stage() { break }
    replay.query.group_by(stage.keys.map(key => replay.term(key)))
    for total in stage.totals { replay.add_total(total, none) }
  }

  for name, subject in request.columns { replay.query.output(name, replay.term(subject)) }
  replay.query.build().text
}

fn Replay.add_parts(edit self, at: Int, stage: Stage) {
  var handles: List<OptionalPart?> = [none]
  for part in stage.parts[1..] {
    handles.push(if part.is_side { @query.side_part() } else { @query.optional_part() })
  }

  var links = stage.parts.flat_map(part => part.links)
  @rng.shuffle(edit links)
  for id, variable in @request.variables {
    :node(label) = variable.kind else continue
    if variable.stage != at or variable.is_total() { continue }
    while links.last() is some(link) and @terms.has(link.from) and @terms.has(link.to) {
      @add_link(link, handles)
      _ = links.pop()
    }

    @terms[id] = @query.node(variable.name else panic("it has one"), label, handles[variable.part])
  }

  for link in links { @add_link(link, handles) }
  for number in 1..stage.parts.size { @finish_part(stage.parts[number], handles[number]) }
  @finish_part(stage.parts[0], none)
}

fn Replay.add_link(edit self, link: Link, handles: [OptionalPart?]) {
  (variable, from, to) = (@request.variables[link.id], @terms[link.from], @terms[link.to])
  @terms[link.id] = @query.link(from, link.kind, to, handles[variable.part], variable.name)
}

fn Replay.finish_part(edit self, part: Part, handle: OptionalPart?) {
  for rule in part.rules { @query.filter(@condition(rule), handle) }
  side = handle else return
  for (subject, _) in part.sorts { @query.sort_matches(@term(subject), side) }
  if part.cut is some(matches) { @query.cut_matches(matches, side) }
  for answer in part.answers { @add_total(answer, side) }
}

fn Replay.add_total(edit self, total: Total, side: SidePart?) {
  name = @request.variables[total.id].name else panic("it has one")

  // A count of rows ignores its source, which may not have been added yet.
  source = @term(total.subjects().first() else Subject { id: 0 })
  @terms[total.id] = summarize(edit @query, name, total.summary, source, side)
}

fn Replay.term(self, subject: Subject) -> Term {
  term = @terms[subject.id]
  if subject.is_x { term.property(@x_name) } else { term }
}

fn Replay.condition(self, rule: Rule) -> Condition {
  match rule {
    :below(subject, limit) => @term(subject).less_than(limit)
    :same(a, b) => @term(a).equals(@term(b))
    :missing(subject) => @term(subject).is_missing()
    :equals(subject, value) => @term(subject).equals(value)
    :both(a, b) => @condition(a).and_also(@condition(b))
    :either(a, b) => @condition(a).or_else(@condition(b))
    :negated(a) => @condition(a).negated()
  }
}
