// Stands for something that a query can read: one of its variables, or a property of one. Use it
// only with the query that returned it, or with a copy of that query.
pub type Term { internal variable: Size, internal name: Text, internal properties: List<Text> = [] }

Term is Shown {
  fn text(self) -> Text { ([@name].list() + @properties).join(".") }
}

// Returns a property of this node or relationship. It's checked against the schema where it's used.
pub fn Term.property(self, name: Str) -> Term {
  Term { ..self, properties: @properties + [Text(name)] }
}
