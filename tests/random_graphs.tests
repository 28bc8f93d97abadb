// Makes small random graphs, in the words of a random caller's schema.
import ./caller { Caller }
import ./graphs { Cell, Graph, Node, Relationship, with_number }

fn Caller.any_x(edit self) -> Map<Text, Cell> {
  if @one_in(5) { Map() } else { with_number(@words.x, @rng.below(3)) }
}

// Some graphs lack a label altogether, so that a stage has no rows.
pub fn any_graph(edit caller: Caller) -> Graph {
  nodes = List.filled_by(2 + caller.rng.below(4), _ => Node {
    label: caller.any_label(),
    properties: caller.any_x(),
  })

  relationships = List.filled_by(caller.rng.below(5 * nodes.size), _ => Relationship {
    from: caller.rng.below(nodes.size),
    kind: caller.any_kind(),
    to: caller.rng.below(nodes.size),
    properties: caller.any_x(),
  })

  Graph { nodes, relationships, x_name: caller.words.x }
}
