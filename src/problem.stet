// A link as the schema sees it: the labels at its ends, and the type of its relationship.
pub data Signature { from: Text, relationship: Text, to: Text }

Signature is Shown {
  fn text(self) -> Text { "(:{@from})-[:{@relationship}]->(:{@to})" }
}

// Why a call was refused. A refused call changes nothing.
pub type Problem =
  | invalid_name(Text)
  | duplicate_name(Text)
  | invalid_property_type(Text)
  | unknown_label(Text)
  | unknown_link(Signature)
  | backward_link(Signature)
  | unknown_property(Text)
  | not_a_node(Text)
  | from_another_query(Text)
  | type_mismatch(Text)
  | cannot_total(Text, Text)
  | not_a_property(Text)
  | unordered_list(Text)
  | ambiguous_filter
  | from_later_part(Text)
  | filter_on_empty_part
  | from_earlier_stage
  | needs_optional_part(Text)
  | optional_answer(Text)
  | inside_side_part(Text)
  | not_a_side_part
  | closed_side_part
  | empty_side_part
  | unanswered_side_part
  | cut_without_sort
  | not_carried(Text)
  | no_grouping
  | empty_grouping
  | unknown_column(Text)
  | no_columns

Problem is Shown {
  fn text(self) -> Text {
    match self {
      :invalid_name(name) => "the name '{name}' is empty, or has a backslash or a control character"
      :duplicate_name(name) => "'{name}' is declared twice"
      :invalid_property_type(name) =>
        "the property '{name}' has to be a text, a number, a boolean or a list of one of those"
      :unknown_label(label) => "the schema has no label '{label}'"
      :unknown_link(link) => "the schema has no link {link}"
      :backward_link(link) => "the schema has no link {link}, but has one that points the other way"
      :unknown_property(term) => "the schema has no property {term}"
      :not_a_node(term) => "{term} isn't a node, so it can't be linked"
      :from_another_query(what) => "{what} belongs to another query"
      :type_mismatch(comparison) => "these types can't be compared in that way: {comparison}"
      :cannot_total(total, kind) => "the {total} can't be taken of a term whose type is {kind}"
      :not_a_property(term) =>
        "{term} can't be tested for being missing: only a property, average, least or greatest can"
      :unordered_list(name) =>
        "{name} is collected in no particular order, so it can't be used to tell rows apart"
      :ambiguous_filter =>
        "this filter tests several parts, so split it, or name the optional part that it's for"
      :from_later_part(name) => "{name} comes from a part that isn't before the one that uses it"
      :filter_on_empty_part => "an optional part has a filter, but no nodes or links"
      :from_earlier_stage => "the part belongs to a stage that group_by has ended"
      :needs_optional_part(name) =>
        "{name} is optional, so using it outside an optional part would discard rows"
      :optional_answer(name) =>
        "a main part can't filter on {name} if its side part uses anything that's optional"
      :inside_side_part(name) =>
        "{name} belongs to a side part, and only that part's answers can be used outside it"
      :not_a_side_part => "this call takes a side part, and was given an optional part"
      :closed_side_part => "a side part can't be changed once it has an answer"
      :empty_side_part => "a side part needs a node or a link before it can answer"
      :unanswered_side_part => "a side part has something in it, but no answer"
      :cut_without_sort => "a side part has to be sorted before it's cut"
      :not_carried(term) => "carrying {term} past group_by would change the groups: use it earlier, group by it or collect it"
      :no_grouping => "a total has to follow its group_by, before any more nodes or links"
      :empty_grouping => "a group_by has no keys, and counts or collects nothing"
      :unknown_column(column) => "the query has no column '{column}'"
      :no_columns => "the query has no columns to return"
    }
  }
}
