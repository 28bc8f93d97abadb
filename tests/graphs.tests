// A small graph database's data. A random graph has just one property, an integer. The tests call
// it x, and the graph has its name in the schema.
pub data Node { label: Text, properties: Map<Text, Cell> = Map() }
pub data Relationship { from: Int, kind: Text, to: Int, properties: Map<Text, Cell> = Map() }
pub data Graph { nodes: List<Node>, relationships: List<Relationship>, x_name: Text = "x" }

// A value in a row.
pub type Cell =
  | null
  | boolean(Bool)
  | integer(Int)
  | float(F64)
  | text(Text)
  | node(Int)
  | relationship(Int)
  | list(List<Cell>)

pub fn Graph.property(self, owner: Cell, name: Str) -> Cell {
  match owner {
    :node(id) => @nodes[id].properties.get(name) else :null
    :relationship(id) => @relationships[id].properties.get(name) else :null
    :null => :null
    else => panic("{owner} has no properties")
  }
}

pub fn with_number(name: Str, number: Int) -> Map<Text, Cell> {
  Map<Text, Cell>.of_pairs([(name, :integer(number))])
}

fn sorted_list(cells: [Cell]) -> Cell { :list(cells.sorted_by(cell => "{cell}")) }

// Shows rows in a form that doesn't depend on their order, or on that of the lists in them.
pub fn shown(rows: [List<Cell>]) -> List<Text> {
  rows.map(row => "{row.map(cell => in_order(cell))}").sorted()
}

fn in_order(cell: Cell) -> Cell {
  if cell is :list(items) { sorted_list(items.map(item => in_order(item))) } else { cell }
}
