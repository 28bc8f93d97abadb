// The tests that a filter can make, and the types that each one suits.
import ./schema { Type }

pub table Operator | symbol: Str {
  equals           | "="
  differs_from     | "<>"
  less_than        | "<"
  at_most          | "<="
  more_than        | ">"
  at_least         | ">="
  starts_with      | "STARTS WITH"
  ends_with        | "ENDS WITH"
  contains         | "CONTAINS"
  is_in            | "IN"
}

// Cypher accepts a comparison between any types, but one that doesn't fit has the same answer for
// every row, so it's almost surely a mistake.
pub fn Operator.accepts(self, left: Type, right: Type) -> Bool {
  match self {
    :equals | :differs_from => can_be_equal(left, right)
    :less_than | :at_most | :more_than | :at_least =>
      are_numbers(left, right) or are_texts(left, right)
    :starts_with | :ends_with | :contains => are_texts(left, right)
    :is_in => right is :list(item) and can_be_equal(left, item)
  }
}

fn can_be_equal(left: Type, right: Type) -> Bool {
  match (left, right) {
    (:node(_), :node(_)) => true  // One node may have both labels.
    (:list(a), :list(b)) => can_be_equal(a, b)
    else => left == right or are_numbers(left, right)
  }
}

fn are_numbers(left: Type, right: Type) -> Bool {
  left is :integer | :float and right is :integer | :float
}

fn are_texts(left: Type, right: Type) -> Bool { left is :text and right is :text }
