// Tries the package on thousands of random queries.
import ./caller { Caller }
import ./checks { any_groups, check_queries, check_query }
import ./generators { any_statement }
import ./refusals { Fault }
import ./replays { shuffled_text }

// Returns the features that too few of the texts have, and that the test therefore barely tried.
fn rare_features(texts: [Text], features: [Str], needed: Int) -> List<Text> {
  features
    .filter(feature => texts.count(text => text.contains(feature)) < needed)
    .map(feature => Text(feature))
}

test "a random query's text means what was asked for" (seed: u64) {
  expect check_query(seed, :anything) succeeds
}

test "many queries agree with the model, and between them use every feature" {
  set_time_limit(120s)
  texts = check_queries(12_000, :anything)
  features = [
    "OPTIONAL MATCH", "<-[", ")-[:R]->(", " OR ", "NOT (", "WITH DISTINCT", "collect(", "_x",
    "count(*)", ", t", "`is-a`", "`in`", "_unit_price $p1`", "r_2", "``", " DESC", "LIMIT",
    "sum(", "avg(", "min(", "max(",
  ]
  expect rare_features(texts, features, needed: 100).is_empty()
}

test "a random query's side parts mean what was asked for" (seed: u64) {
  expect check_query(seed, :side_parts) succeeds
}

test "many queries with side parts agree with the model, and between them use every feature" {
  set_time_limit(120s)
  texts = check_queries(6000, :side_parts)
  features = [
    "CALL \{\n  WITH",
    "CALL \{\n  MATCH",
    "> 0 AS",
    "\n  WHERE",
    "\n  ORDER BY",
    "\n  LIMIT",
    "}\nWITH *\nWHERE",
    "}\nOPTIONAL MATCH",
    "}\nCALL",
    "}\nWITH DISTINCT",
    "  RETURN collect(",
    "  RETURN sum(",
    "  RETURN avg(",
    "  RETURN min(",
    "  RETURN max(",
  ]
  expect rare_features(texts, features, needed: 100).is_empty()
}

test "no answer depends on the order in which a list was collected" {
  set_time_limit(120s)
  texts = check_queries(6000, :totals)
  expect texts.count(text => text.count("collect(") > 1) > 1000
}

test "floats keep their type, and what depends on their rounding is picked if it's carried" {
  set_time_limit(120s)
  texts = check_queries(3000, :floats)
  features = ["toFloat(sum(", "head(collect(a", "] AS a", "avg(a", "min(a", "max(t"]
  expect rare_features(texts, features, needed: 25).is_empty()
  expect texts.count(text => text.contains("head(collect(t") or text.contains("] AS t")) >= 25
}

test "queries that keep many unsteady answers agree with the model" {
  set_time_limit(120s)
  texts = check_queries(2000, :unsteady_answers)
  expect texts.count(text => text.contains("head(collect(")) > 500
}

test "a group is whole and keeps one row's values, however its side parts fall out" {
  set_time_limit(120s)
  var with_choice = 0, without_deciding_key = 0, without_rows = 0
  for seed in 0..6000 {
    found = any_groups(u64(seed)) else continue
    if not found.keep_real_rows() { panic("seed {seed} has a group that mixes its rows") }
    if not found.are_whole() { panic("seed {seed} has the wrong groups") }
    if found.had_choice() { with_choice += 1 }
    if found.deciding_keys.is_empty() {
      if found.before.is_empty() { without_rows += 1 } else { without_deciding_key += 1 }
    }
  }

  expect with_choice > 400 and without_deciding_key > 100 and without_rows > 25
}

test "no query's text depends on the order of its links" {
  set_time_limit(120s)
  var with_two_links = 0
  for seed in 0..3000 {
    var caller = Caller.new(u64(seed))
    empty = caller.query
    _ = any_statement(edit caller, :links) else continue
    request = caller.request
    texts = List.filled_by(4, order => shuffled_text(request, empty, caller.words.x, u64(order)))
    if Set.of(texts).size > 1 { panic("seed {seed} has several texts") }
    for part in request.stages.flat_map(stage => stage.parts.filter(each => each.is_side)) {
      used = Set.of(request.used_by(part).map(subject => subject.id))
      if used.count(id => request.variables[id].kind is :relationship(_)) > 1 {
        with_two_links += 1
      }
    }
  }

  expect with_two_links > 100
}

test "calls are refused for every reason, and only when they should be" {
  var counts = Map.of(Fault.all, fault => (fault, 0))
  for seed in 0..3000 {
    var caller = Caller.new(u64(seed)), asker = Caller.new(u64(seed))
    _ = any_statement(edit caller, :anything)
    _ = any_statement(edit asker, :side_parts)
    for fault in caller.reported.union(asker.reported) { counts.increment(fault) }
  }

  expect Fault.all.filter(fault => counts[fault] < 20).is_empty()
}
