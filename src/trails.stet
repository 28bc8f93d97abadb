// Finds an order in which to walk a graph's edges, lifting the pen as seldom as possible.
//
// A trail has to end at each node that has an odd number of edges. So each of those gets an extra
// edge to an imaginary hub, which makes every degree even. Hierholzer's algorithm then finds a
// circuit through each connected piece, and cutting out the hub leaves the fewest trails.

// A walk along the edge at this position, with its arrow or against it.
pub data Move { edge: Int, is_forward: Bool }

type Node = real(Int) | hub

// A way to leave a node. Edges to the hub are numbered after the real ones.
type Exit { move: Move, to: Node }

// Each node's exits that haven't been tried yet, best first, and whether each edge has been walked.
type Walker { exits: Map<Node, Deque<Exit>> = Map(), is_walked: List<Bool> = [] }

// Returns a move for each edge, given as its `from` and `to`. Each trail's moves are together, and
// at least half of them follow their arrows.
pub fn tour(edges: [(Int, Int)]) -> List<Move> {
  var walker = Walker.new(edges), moves = List<Move>()
  for start in [Node.hub].list() + edges.map(((from, _)) => Node.real(from)) {
    circuit = walker.circuit(start)
    for trail in circuit.split_where(move => move.edge >= edges.size) {
      moves.append(mostly_forward(trail))
    }
  }

  moves
}

fn mostly_forward(trail: [Move]) -> List<Move> {
  if 2 * trail.count(move => move.is_forward) >= trail.size { return copy trail }
  trail.reversed().map(move => Move { ..move, is_forward: not move.is_forward })
}

// A walk follows an arrow where it can, and only goes to the hub when it has to.
fn Walker.new(edges: [(Int, Int)]) -> Walker {
  var walker = Walker { is_walked: List.filled(edges.size, false) }
  for edge, (from, to) in edges { walker.add_exit(:real(from), edge, true, :real(to)) }
  for edge, (from, to) in edges { walker.add_exit(:real(to), edge, false, :real(from)) }

  // A trail reads best from a node that arrows leave, so the hub leads to those first.
  var odd_nodes = walker.exits.filter((_, exits) => exits.size % 2 == 1).into_list()
  odd_nodes.sort_by(((_, exits)) => 2 * exits.count(exit => exit.move.is_forward) < exits.size)
  for (node, _) in odd_nodes {
    edge = walker.is_walked.size
    walker.is_walked.push(false)
    walker.add_exit(:hub, edge, true, node)
    walker.add_exit(node, edge, false, :hub)
  }

  walker
}

fn Walker.add_exit(edit self, from: Node, edge: Int, is_forward: Bool, to: Node) {
  @exits.get_or_insert(from, Deque()).push_back(Exit { move: Move { edge, is_forward }, to })
}

// Walks every edge that's left in the start's piece of the graph. On reaching a dead end, it backs
// up to a node that still has an exit, and splices in the loop that starts there.
fn Walker.circuit(edit self, start: Node) -> List<Move> {
  var walk = List<Exit>(), backed_over = List<Move>()
  loop {
    if @leave(walk.last()?.to else start) is some(exit) {
      walk.push(exit)
    } else {
      last = walk.pop() else return backed_over.reversed()
      backed_over.push(last.move)
    }
  }
}

// Takes the best exit whose edge hasn't been walked.
fn Walker.leave(edit self, node: Node) -> Exit? {
  edit exits = try @exits.get(node)
  while exits.pop_front() is some(exit) {
    if not replace(edit @is_walked[exit.move.edge], true) { return exit }
  }

  none
}
