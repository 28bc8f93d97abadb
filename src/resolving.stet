// Checks a caller's terms and conditions against a plan, and puts them in the plan's own words.
import ./conditions { Check, Condition, Side }
import ./placement
import ./plan { Filter, Piece, Plan, Reading }
import ./problem { Problem }
import ./schema { Type }
import ./terms { Term }

// A term is read as itself, or else through the variable that it got when it was grouped by.
spec fn stands_for(reading: Reading, term: Term, plan: Plan) -> Bool {
  asked = Reading { variable: term.variable, property: term.properties.first() }
  term.properties.size <= 1
    and (reading == asked
      or (reading.property is none and plan.grouped_properties.get(asked) == reading.variable))
}

// Returns how the current stage reads a term.
pub fn resolve_term(plan: Plan, term: Term) -> Reading fails Problem {
  claim if succeeds { stands_for(result, term, plan) }

  resolve_in_stage(plan, plan.last_stage(), term)
}

pub fn resolve_in_stage(plan: Plan, stage: Int, term: Term) -> Reading fails Problem {
  claim if succeeds {
    stands_for(result, term, plan) and plan.stages[stage].scope.has(result.variable)
  }

  reading = check_term(plan, term)
  scope = plan.stages[stage].scope
  if scope.has(reading.variable) { return reading }
  if plan.grouped_properties.get(reading) is some(variable) and scope.has(variable) {
    return Reading { variable }
  }

  if plan.variables[term.variable].role == :private { fail :inside_side_part("{term}") }
  fail :not_carried("{term}")
}

pub spec fn is_readable(plan: Plan, id: Int) -> Bool {
  plan.stages.last()?.scope.has(id) == true or plan.variables.get(id)?.role == :private
}

// Returns how a part of the current stage reads a term. This lets a side part's own nodes and links
// through, so `placement` still has to check that it's that part.
pub fn resolve_for_part(plan: Plan, term: Term) -> Reading fails Problem {
  claim if succeeds {
    stands_for(result, term, plan) and is_readable(plan, result.variable)
  }

  reading = check_term(plan, term)
  if plan.variables[reading.variable].role == :private { reading } else { resolve_term(plan, term) }
}

// Refuses to compare values that were collected. Cypher compares lists in order, so two that have
// the same items would only sometimes be equal. A search of a list just compares its items.
pub fn check_comparable(plan: Plan, id: Int, is_searched: Bool = false) fails Problem {
  variable = plan.variables[id]
  if variable.collected_levels > (if is_searched { 1 } else { 0 }) {
    fail :unordered_list(variable.name)
  }
}

fn check_term(plan: Plan, term: Term) -> Reading fails Problem {
  if not is_known(plan, term) { fail :from_another_query("{term}") }
  variable = plan.variables[term.variable]
  match term.properties {
    [] => Reading { variable: term.variable }
    [property] if variable.properties.has(property) => Reading { variable: term.variable, property }
    else => fail :unknown_property("{term}")
  }
}

// Says whether this plan's query could have made the term. It makes none for a grouped property.
fn is_known(plan: Plan, term: Term) -> Bool {
  plan.variables.get(term.variable) is some(variable)
    and variable.property is none
    and variable.name == term.name
    and variable.unnamed_link == term.unnamed_link
}

// Returns the condition as a filter, and the parts that its comparisons would go in by themselves.
pub fn resolve_condition(plan: Plan, take condition: Condition) -> (Filter, Set<Int>)
    fails Problem {
  proved require not plan.stages.is_empty()

  claim if succeeds {
    every variable: Int {
      if result.0.reads(variable) { is_readable(plan, variable) }
    }
  }

  var pieces = List<Piece>(), homes = Set<Int>()
  for token in condition.as_conjunct() {
    invariant every piece in pieces {
      if piece is :reading(reading) { is_readable(plan, reading.variable) }
    }

    match token {
      :syntax(syntax) => pieces.push(:syntax(syntax))
      :check(check) => {
        resolved = Filter { pieces: resolve_check(plan, check) }
        homes.add(placement.home(plan, resolved.variables()))
        pieces.append(resolved.pieces)
      }
    }
  }

  (Filter { pieces }, homes)
}

fn resolve_check(plan: Plan, check: Check) -> List<Piece> fails Problem {
  match check {
    :compare(left, operator, right) => {
      (left_piece, left_type) = resolve_side(plan, left)
      (right_piece, right_type) = resolve_side(plan, right)
      if not operator.accepts(left_type, right_type) {
        fail :type_mismatch(
          "{described(left, left_type)} {operator.symbol} {described(right, right_type)}"
        )
      }

      if left_piece is :reading(reading) { check_comparable(plan, reading.variable) }
      if right_piece is :reading(reading) {
        check_comparable(plan, reading.variable, is_searched: operator == :is_in)
      }

      [left_piece, :syntax(" {operator.symbol} "), right_piece]
    }
    :is_missing(term) => {
      // A node or a relationship is never null in the clause that matches it.
      reading = resolve_for_part(plan, term)
      if term.properties.is_empty() and not plan.variables[reading.variable].may_be_missing() {
        fail :not_a_property("{term}")
      }

      [:reading(reading), :syntax(" IS NULL")]
    }
  }
}

fn resolve_side(plan: Plan, side: Side) -> (Piece, Type) fails Problem {
  match side {
    :value(value, kind) => (:value(value), kind)
    :term(term) => {
      reading = resolve_for_part(plan, term)
      (:reading(reading), plan.type_of(reading))
    }
  }
}

// A value is left out, since it may be private and a failure may be logged.
fn described(side: Side, kind: Type) -> Text {
  if side is :term(term) { "{term} ({kind})" } else { "a value ({kind})" }
}
