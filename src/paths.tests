type SmallNode = Int where 0 <= it < 7

fn numbered(ends: [(Int, Int)]) -> List<Edge> {
  List.filled_by(ends.size, id => Edge { id, from: ends[id].0, to: ends[id].1 })
}

fn drawn(ends: [(Int, Int)]) -> Text {
  chain(numbered(ends))
    .map(path => {
      "{path.start}"
        + path.hops.map(hop => "{if hop.is_forward { ">" } else { "<" }}{hop.to}").join("")
    })
    .join(" ")
}

test drawn {
  []                               => ""
  [(2, 3), (1, 2), (3, 4)]         => "1>2>3>4"
  [(1, 2), (3, 2)]                 => "1>2<3"
  [(2, 1), (2, 3), (3, 4)]         => "1<2>3>4"
  [(1, 2), (3, 2), (4, 3)]         => "4>3>2<1"
  [(1, 1)]                         => "1>1"
  [(1, 2), (1, 2)]                 => "1>2<1"
  [(1, 2), (2, 3), (3, 1)]         => "1>2>3>1"
  [(1, 2), (3, 4)]                 => "1>2 3>4"
  [(1, 2), (3, 2), (2, 4)]         => "1>2>4 3>2"
  [(1, 2), (2, 5), (2, 3), (3, 2)] => "1>2>3>2>5"
}

// By Euler's theorem, each connected piece needs a path for every two nodes of odd degree, and at
// least one.
fn fewest_paths(edges: [Edge]) -> Int {
  var pieces = List.filled_by(7, node => node), degrees = List.filled(7, 0)
  for edge in edges {
    degrees[edge.from] += 1
    degrees[edge.to] += 1
    (kept, merged) = (pieces[edge.from], pieces[edge.to])
    pieces = pieces.map(piece => if piece == merged { kept } else { piece })
  }

  Set.of(edges.map(edge => pieces[edge.from])).keys().sum(piece => {
    max(
      1,
      List
          .filled_by(7, node => pieces[node] == piece and degrees[node] % 2 == 1)
          .count(is_odd => is_odd)
        / 2,
    )
  })
}

test "the fewest paths hold each edge once, the right way" (ends: List<(SmallNode, SmallNode)>) {
  edges = numbered(ends.map(((from, to)) => (Int(from), Int(to))))
  paths = chain(edges)
  var found = List<Edge>()
  for path in paths {
    var at = path.start
    for hop in path.hops {
      (from, to) = if hop.is_forward { (at, hop.to) } else { (hop.to, at) }
      found.push(Edge { id: hop.edge, from, to })
      at = hop.to
    }

    expect 2 * path.hops.count(hop => hop.is_forward) >= path.hops.size
  }

  expect found.sorted_by(edge => edge.id) == edges
  expect paths.size == fewest_paths(edges)
}
