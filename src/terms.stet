// The handles that a query gives its caller, and the conditions that can be made from them.
import ./conditions { Condition, Operand, Side }
import ./operators { Operator }
import ./plan { UnnamedLink }
import ./values { Scalar }

// Stands for something that a query can read: one of its variables, or a property of one. Use it
// only with the query that returned it, or with a copy of that query.
pub type Term {
  internal variable: Size,

  // These have to match the variable's, in case the term came from another query.
  internal name: Text,
  internal unnamed_link: UnnamedLink?,
  internal properties: List<Text> = [],
}

Term is Shown {
  fn text(self) -> Text { ([@name].list() + @properties).join(".") }
}

// Returns a property of this node or relationship. It's checked against the schema where it's used.
pub fn Term.property(self, name: Str) -> Term {
  Term { ..self, properties: @properties + [Text(name)] }
}

// Each comparison takes a text, a number, a Bool or another term. As in Cypher, a comparison with
// something that's missing doesn't pass, and nor does its negation. The exception is a search of an
// empty list, by `has` or `is_in`.
pub fn Term.equals(self, other: any Operand) -> Condition { compare(self, :equals, other) }

pub fn Term.differs_from(self, other: any Operand) -> Condition {
  compare(self, :differs_from, other)
}

pub fn Term.less_than(self, other: any Operand) -> Condition { compare(self, :less_than, other) }
pub fn Term.at_most(self, other: any Operand) -> Condition { compare(self, :at_most, other) }
pub fn Term.more_than(self, other: any Operand) -> Condition { compare(self, :more_than, other) }
pub fn Term.at_least(self, other: any Operand) -> Condition { compare(self, :at_least, other) }

pub fn Term.starts_with(self, other: any Operand) -> Condition {
  compare(self, :starts_with, other)
}

pub fn Term.ends_with(self, other: any Operand) -> Condition { compare(self, :ends_with, other) }
pub fn Term.contains(self, other: any Operand) -> Condition { compare(self, :contains, other) }

// Tests whether this list has an item. If the list is empty, its negation passes even where the
// item is missing.
pub fn Term.has(self, item: any Operand) -> Condition { compare(item, :is_in, self) }

// Tests whether this is one of the values, which are sent as one parameter. If there are no values,
// its negation passes even where this is missing.
pub fn Term.is_in<T: Scalar>(self, values: [T]) -> Condition {
  list = Side.value(:list(values.map(value => value.value())), :list(T.kind()))
  Condition.of(:compare(:term(self), :is_in, list))
}

// Tests whether a node or a relationship lacks this property, or whether an average, a least or a
// greatest had no values.
pub fn Term.is_missing(self) -> Condition { Condition.of(:is_missing(self)) }

fn compare(left: any Operand, operator: Operator, right: any Operand) -> Condition {
  Condition.of(:compare(left.side(), operator, right.side()))
}
