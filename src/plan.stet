// What a caller has asked for, once it has been checked. Variables are known by their positions.
import ./paths { Edge }
import ./schema { Properties, Type }
import ./values { Value }

// Parts are numbered in the order that they're matched. The main part is first, and the rest are
// optional.
pub const main_part = 0

// Where a variable gets its value.
pub data Origin { part: Int }

pub fn Origin.is_optional(self) -> Bool { @part != main_part }

pub data Variable {
  // If the caller gave no name, this is only a hint for making one up.
  name: Text,
  is_named: Bool,
  kind: Type,
  properties: Properties,
  origin: Origin,
}

// A variable, or a property of one, where the query reads it.
pub data Reading { variable: Int, property: Text? = none }

// A condition, in the order that it's written. Its syntax never comes from the caller.
pub data Filter { pieces: List<Piece> }
pub type Piece = syntax(Text) | reading(Reading) | value(Value)

pub fn Filter.variables(self) -> List<Int> {
  @pieces.filter_map(piece => if piece is :reading(reading) { reading.variable } else { none })
}

// What one MATCH clause finds. An edge's id is the variable of its relationship.
pub data Part { nodes: List<Int> = [], edges: List<Edge> = [], filters: List<Filter> = [] }

pub fn Part.is_empty(self) -> Bool { @nodes.is_empty() and @edges.is_empty() }

pub data Plan {
  variables: List<Variable> = [],
  parts: List<Part> = [Part {}],
  outputs: Map<Text, Reading> = Map(),
}

pub fn Plan.type_of(self, reading: Reading) -> Type {
  variable = @variables[reading.variable]
  if reading.property is some(name) { variable.properties[name] } else { variable.kind }
}

// Any property may be missing from the data.
pub fn Plan.may_be_null(self, reading: Reading) -> Bool {
  reading.property is not none or @variables[reading.variable].origin.is_optional()
}

// Returns the variables that anything but a pattern reads.
pub fn Plan.read_variables(self) -> Set<Int> {
  filtered = @parts.flat_map(part => part.filters).flat_map(filter => filter.variables())
  Set.of(filtered + @outputs.map((_, reading) => reading.variable))
}
