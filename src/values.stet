// The values that a query's parameters hold.
import ./schema { Type }

pub type Value = text(Text) | integer(Int) | float(F64) | boolean(Bool) | list(List<Value>)

// This is for people to read. It isn't Cypher, and doesn't escape anything.
Value is Shown {
  fn text(self) -> Text {
    match self {
      :text(text) => "'{text}'"
      :integer(number) => "{number}"
      :float(number) => "{number}"
      :boolean(truth) => "{truth}"
      :list(items) => "[{items.map(item => item.text()).join(", ")}]"
    }
  }
}

// A type of Stet's that can be sent as a parameter.
pub trait Scalar {
  kind() -> Type
  value(self) -> Value
}

pub Str is Scalar {
  fn kind() -> Type { :text }
  fn value(self) -> Value { :text(self) }
}

pub Text is Scalar {
  fn kind() -> Type { :text }
  fn value(self) -> Value { :text(self) }
}

pub Int is Scalar {
  fn kind() -> Type { :integer }
  fn value(self) -> Value { :integer(self) }
}

pub F64 is Scalar {
  fn kind() -> Type { :float }
  fn value(self) -> Value { :float(self) }
}

pub Bool is Scalar {
  fn kind() -> Type { :boolean }
  fn value(self) -> Value { :boolean(self) }
}
