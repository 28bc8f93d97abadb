// The calls that build a query. Each one checks all that it's given before it changes anything.
import ./conditions { Condition }
import ./cypher { Statement }
import ./names { check_name }
import ./paths { Edge }
import ./placement
import ./plan { Origin, Part, Plan, Variable, main_part }
import ./problem { Problem, Signature }
import ./resolving { resolve_condition, resolve_term }
import ./schema { Schema }
import ./terms { Term }

pub type Query {
  schema: Schema,
  plan: Plan = Plan {},
  given_names: Set<Text> = Set(),
  unnamed_links: Map<UnnamedLink, Term> = Map(),
}

// What makes two links that have no names the same link.
type UnnamedLink { part: Int, from: Int, relationship: Text, to: Int }

// Stands for an optional part. Like a Term, it's only for the query that returned it.
pub type OptionalPart { number: Size }

pub fn Query.new(take schema: Schema) -> Query { Query { schema } }

// Starts an optional part. It matches as a whole or not at all, and where it doesn't, the row is
// kept with nulls for its nodes and links. It can use the nodes of the parts that came before it.
pub fn Query.optional_part(edit self) -> OptionalPart {
  @plan.parts.push(Part {})
  OptionalPart { number: @plan.parts.size - 1 }
}

// Adds a node that has this label, to the main part or to an optional one. The name is its variable
// in the text.
pub fn Query.node(edit self, name: Str, label: Str, part: OptionalPart? = none) -> ignorable Term
    fails Problem {
  @check_new_name(name)
  properties = @schema.node_properties(label)
  origin = Origin { part: @place([], part) }
  node = @declare(Variable { name, is_named: true, kind: :node(label), properties, origin })
  @plan.parts[origin.part].nodes.push(node.variable)
  node
}

// Adds a relationship that points from one node to another, and returns it. Adding the same link
// again returns the same relationship. To ask for two between the same nodes, give them names.
//
// Unless a part is named, the link goes in the later of its nodes' parts.
pub fn Query.link(
  edit self,
  from: Term,
  relationship: Str,
  to: Term,
  part: OptionalPart? = none,
  name: Str? = none,
) -> ignorable Term fails Problem {
  if name is some(given) { @check_new_name(given) }
  signature = Signature { from: @label_of(from), relationship, to: @label_of(to) }
  properties = @schema.link_properties(signature)
  origin = Origin { part: @place([from.variable, to.variable], part) }
  unnamed = UnnamedLink { part: origin.part, from: from.variable, relationship, to: to.variable }
  if name is none and @unnamed_links.get(unnamed) is some(earlier) { return earlier }

  link = @declare(Variable {
    name: name else relationship,
    is_named: name is not none,
    kind: :relationship(relationship),
    properties,
    origin,
  })

  @plan.parts[origin.part].edges.push(Edge {
    id: link.variable,
    from: from.variable,
    to: to.variable,
  })

  if name is none { @unnamed_links[unnamed] = link }
  link
}

// Keeps only the matches that pass a condition. Unless a part is named, the filter goes with the
// latest part that it reads. On an optional part, it only decides whether that part matches.
pub fn Query.filter(edit self, take condition: Condition, part: OptionalPart? = none)
    fails Problem {
  (filter, homes) = resolve_condition(@plan, condition)

  // Moving a test of the main part into an optional one would let through the rows that it was
  // meant to stop, so the caller has to ask for that.
  if part is none and homes.size > 1 { fail :ambiguous_filter }
  number = @place(filter.variables(), part)
  @plan.parts[number].filters.push(filter)
}

// Adds a column to the result.
pub fn Query.output(edit self, column: Str, term: Term) fails Problem {
  check_name(column)
  if @plan.outputs.has(column) { fail :duplicate_name(column) }
  @plan.outputs[column] = resolve_term(@plan, term)
}

// Writes the query. It can still be added to, and built again.
pub fn Query.build(self) -> Statement fails Problem {
  if @plan.outputs.is_empty() { fail :no_columns }
  if @plan.parts.any(part => part.is_empty() and not part.filters.is_empty()) {
    fail :filter_on_empty_part
  }

  cypher.write(@plan)
}

fn Query.check_new_name(self, name: Str) fails Problem {
  check_name(name)
  if @given_names.has(name) { fail :duplicate_name(name) }
}

fn Query.declare(edit self, take variable: Variable) -> Term {
  term = Term { variable: @plan.variables.size, name: variable.name }
  if variable.is_named { @given_names.add(variable.name) }
  @plan.variables.push(variable)
  term
}

// Returns the number of the part for something that uses these variables.
fn Query.place(self, variables: [Int], part: OptionalPart?) -> Int fails Problem {
  if part is some(named) and named.number >= @plan.parts.size {
    fail :from_another_query("the optional part")
  }

  placement.place(@plan, variables, part?.number)
}

fn Query.label_of(self, term: Term) -> Text fails Problem {
  :node(label) = @plan.type_of(resolve_term(@plan, term)) else fail :not_a_node("{term}")
  label
}
