// A small graph database's data. Everything has at most one property, an integer. The tests call it
// x, and the graph has its name in the schema.
pub data Node { label: Text, x: Int? }
pub data Relationship { from: Int, kind: Text, to: Int, x: Int? }
pub data Graph { nodes: List<Node>, relationships: List<Relationship>, x_name: Text = "x" }

// A value in a row.
pub type Cell =
  | null
  | boolean(Bool)
  | integer(Int)
  | node(Int)
  | relationship(Int)
  | list(List<Cell>)

pub fn Graph.x_of(self, owner: Cell) -> Cell {
  x = match owner {
    :node(id) => @nodes[id].x
    :relationship(id) => @relationships[id].x
    :null => none
    else => panic("{owner} has no properties")
  }

  if x is some(number) { :integer(number) } else { :null }
}

pub fn sorted_list(cells: [Cell]) -> Cell { :list(cells.sorted_by(cell => "{cell}")) }

// Shows rows in a form that doesn't depend on their order, or on that of the lists in them.
pub fn shown(rows: [List<Cell>]) -> List<Text> {
  rows.map(row => "{row.map(cell => in_order(cell))}").sorted()
}

fn in_order(cell: Cell) -> Cell {
  if cell is :list(items) { sorted_list(items.map(item => in_order(item))) } else { cell }
}
