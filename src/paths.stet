// Strings edges into paths. The module `trails` chooses the order, and this one builds the paths in
// a way that can't lose, repeat or turn an edge, whatever that order is.
import ./trails

// An edge between two nodes. All three numbers are the caller's own ids.
pub data Edge { id: Int, from: Int, to: Int }

// A move along an edge to the next node. It's forward if the arrow points at that node.
pub data Hop { edge: Int, is_forward: Bool, to: Int }
pub data Path { start: Int, hops: List<Hop> }

// The edges that someone would read from a path, each from its arrow's tail to its head.
pub spec fn arrows(path: Path) -> [Edge] {
  range_list(0, path.hops.size).map(at => {
    hop = path.hops[at]
    before = if at == 0 { path.start } else { path.hops[at - 1].to }
    if hop.is_forward {
      Edge { id: hop.edge, from: before, to: hop.to }
    } else {
      Edge { id: hop.edge, from: hop.to, to: before }
    }
  })
}

// An edge with its place in the order, and the direction in which it's walked.
type Step { edge: Edge, rank: Int, is_forward: Bool }

// Returns as few paths as can hold every edge once.
pub fn chain(edges: [Edge]) -> List<Path> {
  claim is_permutation(result.flat_map(path => arrows(path)), edges)

  var steps = edges.map(edge => Step { edge, rank: 0, is_forward: true })
  for rank, move in trails.tour(edges.map(edge => (edge.from, edge.to))) {
    invariant steps.map(step => step.edge) == edges

    steps[move.edge].rank = rank
    steps[move.edge].is_forward = move.is_forward
  }

  steps.sort_by(step => step.rank)
  join(steps)
}

// Starts a new path wherever a step doesn't begin at the end of the one before.
fn join(steps: [Step]) -> List<Path> {
  claim result.flat_map(path => arrows(path)) == steps.map(step => step.edge)

  var paths = List<Path>()
  for at, step in steps {
    invariant paths.flat_map(path => arrows(path)) == steps[..at].map(done => done.edge)

    Edge { id, from, to } = step.edge
    (start, end) = if step.is_forward { (from, to) } else { (to, from) }
    hop = Hop { edge: id, is_forward: step.is_forward, to: end }
    if paths.last()?.hops.last()?.to == start {
      paths[paths.size - 1].hops.push(hop)
    } else {
      paths.push(Path { start, hops: [hop] })
    }
  }

  paths
}
