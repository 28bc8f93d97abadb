// The conditions that filters are made of.
import ./operators { Operator }
import ./schema { Type }
import ./terms { Term }
import ./values { Scalar, Value }

// One side of a comparison.
pub type Side = term(Term) | value(Value, Type)

// What a term can be compared with.
pub trait Operand { side(self) -> Side }

pub Term is Operand {
  fn side(self) -> Side { :term(self) }
}

pub Str is Operand {
  fn side(self) -> Side { scalar_side(self) }
}

pub Text is Operand {
  fn side(self) -> Side { scalar_side(self) }
}

pub Int is Operand {
  fn side(self) -> Side { scalar_side(self) }
}

pub F64 is Operand {
  fn side(self) -> Side { scalar_side(self) }
}

pub Bool is Operand {
  fn side(self) -> Side { scalar_side(self) }
}

fn scalar_side<T: Scalar>(scalar: T) -> Side { :value(scalar.value(), T.kind()) }

internal type Check = compare(Side, Operator, Side) | is_missing(Term)
internal type Token = syntax(Text) | check(Check)
type Joiner = all | either

// A condition is kept in the order that it's written and not as a tree, so a long one needs no
// recursion. It can grow at either end. The joiner is its outermost AND or OR, if it has one.
pub type Condition { tokens: Deque<Token>, joiner: Joiner? = none }

internal fn Condition.of(take check: Check) -> Condition {
  Condition { tokens: Deque.of([Token.check(check)]) }
}

pub fn Condition.and_also(take self, take other: Condition) -> Condition { @joined(:all, other) }
pub fn Condition.or_else(take self, take other: Condition) -> Condition { @joined(:either, other) }

pub fn Condition.negated(take self) -> Condition {
  Condition { tokens: enclosed("NOT (", @tokens) }
}

// Returns tokens that keep their meaning when an AND is put beside them.
internal fn Condition.as_conjunct(take self) -> List<Token> { @as_operand_of(:all).into_list() }

fn Condition.joined(take self, joiner: Joiner, take other: Condition) -> Condition {
  var tokens = @as_operand_of(joiner)
  tokens.push_back(:syntax(match joiner {
    :all => " AND "
    :either => " OR "
  }))

  Condition { tokens: concatenated(tokens, other.as_operand_of(joiner)), joiner }
}

// Only the shorter side is moved, so adding to a long condition doesn't take longer as it grows.
fn concatenated(take left: Deque<Token>, take right: Deque<Token>) -> Deque<Token> {
  if left.size < right.size {
    while left.pop_back() is some(token) { right.push_front(token) }
    return right
  }

  while right.pop_front() is some(token) { left.push_back(token) }
  left
}

fn Condition.as_operand_of(take self, joiner: Joiner) -> Deque<Token> {
  if @joiner is none or @joiner == joiner { @tokens } else { enclosed("(", @tokens) }
}

fn enclosed(opening: Str, take tokens: Deque<Token>) -> Deque<Token> {
  tokens.push_front(:syntax(opening))
  tokens.push_back(:syntax(")"))
  tokens
}
