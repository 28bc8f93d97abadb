// The labels, relationships and properties that a database has.
import ./names { check_name }
import ./problem { Problem, Signature }

// The type of a property or a column. A node has its label, and a relationship has its type.
pub type Type = text | integer | float | boolean | list(Type) | node(Text) | relationship(Text)

Type is Shown {
  fn text(self) -> Text {
    match self {
      :text => "text"
      :integer => "integer"
      :float => "float"
      :boolean => "boolean"
      :list(item) => "list of {item}"
      :node(label) => "{label} node"
      :relationship(relationship) => "{relationship} relationship"
    }
  }
}

pub type Properties = Map<Text, Type>

pub type Schema { labels: Map<Text, Properties>, links: Map<Signature, Properties> }

pub fn Schema.new() -> Schema { Schema { labels: Map(), links: Map() } }

// Declares a label, and the properties that its nodes may have.
pub fn Schema.add_label(edit self, label: Str, properties: [(Str, Type)] = []) fails Problem {
  check_name(label)
  if @labels.has(label) { fail :duplicate_name(label) }
  @labels[label] = checked_properties(properties)
}

// Declares that a type of relationship may point from one label to another. If it joins several
// pairs of labels, declare it once for each.
pub fn Schema.add_relationship(
  edit self,
  from: Str,
  relationship: Str,
  to: Str,
  properties: [(Str, Type)] = [],
) fails Problem {
  check_name(relationship)
  if not @labels.has(from) { fail :unknown_label(from) }
  if not @labels.has(to) { fail :unknown_label(to) }
  signature = Signature { from, relationship, to }
  if @links.has(signature) { fail :duplicate_name("{signature}") }
  @links[signature] = checked_properties(properties)
}

// Returns the properties of a label's nodes.
pub fn Schema.node_properties(self, label: Str) -> Properties fails Problem {
  @labels.get(label) else fail :unknown_label(label)
}

// Returns the properties of a link's relationships. A link that points the wrong way is refused
// and not turned around, since the caller may have had the wrong nodes or the wrong type in mind.
pub fn Schema.link_properties(self, link: Signature) -> Properties fails Problem {
  claim succeeds == @links.has(link)

  if @links.get(link) is some(properties) { return properties }
  is_backward = @links.has(Signature { ..link, from: link.to, to: link.from })
  fail if is_backward { :backward_link(link) } else { :unknown_link(link) }
}

fn checked_properties(declared: [(Str, Type)]) -> Properties fails Problem {
  var properties = Properties()
  for (name, kind) in declared {
    check_name(name)
    if properties.has(name) { fail :duplicate_name(name) }
    if not kind.is_storable() { fail :invalid_property_type(name) }
    properties[name] = kind
  }

  properties
}

fn Type.is_storable(self) -> Bool {
  if self is :list(item) { item.is_scalar() } else { @is_scalar() }
}

fn Type.is_scalar(self) -> Bool { self is :text | :integer | :float | :boolean }
