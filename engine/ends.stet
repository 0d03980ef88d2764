// The edges of a graph, filed under the nodes that they touch.

import ./network { Arc, RankedEdge }

// There's an arc for each end of each edge, so a loop has two. Its kind is twice the edge's rank,
// plus 1 at the head of a directed edge. Each node's arcs are sorted by target and then by kind.
pub type Ends { starts: List<u32>, pub readonly arcs: List<Arc> }

pub fn Ends.size(self) -> Size { @starts.size - 1 }

pub fn Ends.at(self, node: Int) -> [Arc] {
  claim result == @row(node)

  @arcs[@starts[node]..@starts[node + 1]]
}

// What `at` returns, for claims. It's empty where `at` would panic.
pub spec fn Ends.row(self, node: Int) -> [Arc] {
  if 0 <= node < @starts.size - 1 {
    arcs_in_range(@arcs, @starts[node], @starts[node + 1])
  } else {
    []
  }
}

// Whether each node's row has its ends of these edges, and nothing else.
pub spec fn Ends.holds(self, is_directed: Bool, size: Int, edges: [RankedEdge]) -> Bool {
  every node in 0..size {
    every arc: Arc {
      @row(node).count_of(arc) == ends_like(is_directed, edges, node, arc)
    }
  }
}

// How many of the edges' ends at this node the arc stands for.
pub spec fn ends_like(is_directed: Bool, edges: [RankedEdge], node: Int, arc: Arc) -> Int {
  edges.count(edge => edge.from == node and edge.to == arc.target and 2 * edge.rank == arc.kind)
    + edges.count(
      edge => edge.to == node
        and edge.from == arc.target
        and 2 * edge.rank + Int(is_directed) == arc.kind
    )
}

pub spec fn are_within(edges: [RankedEdge], size: Int) -> Bool {
  every edge in edges { edge.from < size and edge.to < size }
}

pub fn Ends.new(is_directed: Bool, size: Size, edges: [RankedEdge]) -> Ends {
  proved require are_within(edges, size)
  claim result.holds(is_directed, size, edges)

  var ends = unsorted(is_directed, size, edges)
  spec before = ends
  for node in 0..size {
    invariant every other in 0..size { is_permutation(ends.row(other), before.row(other)) }

    spec earlier = ends
    sort_arcs(edit ends.arcs[ends.starts[node]..ends.starts[node + 1]])
    prove every other in 0..size { other == node or ends.row(other) == earlier.row(other) }
    prove is_permutation(ends.row(node), earlier.row(node))
  }

  ends
}

// The ends of both sets of edges. Each of the other's edges has to touch a node that these lack,
// which keeps the rows sorted.
pub fn Ends.joined(self, other: Ends) -> Ends {
  var result = Ends { starts: [0], arcs: [] }
  for node in 0..other.size() {
    if node < @size() { result.arcs.extend(@at(node)) }
    result.arcs.extend(other.at(node))
    result.starts.push(u32(result.arcs.size))
  }

  result
}

fn sort_arcs(edit arcs: [Arc]) { arcs.sort_by_int(arc => (Int(arc.target) << 32) + arc.kind) }

// A counting sort. Each row is filled from its end, which leaves `starts` at the beginnings.
fn unsorted(is_directed: Bool, size: Size, edges: [RankedEdge]) -> Ends {
  proved require are_within(edges, size)
  claim result.holds(is_directed, size, edges)
  claim result.starts.size == size + 1
  claim every later in 0..size + 1 {
    every node in 0..later { result.starts[node] <= result.starts[later] }
  }

  var starts = row_ends(size, edges)
  spec limits = starts
  var arcs = List.filled(2 * edges.size, Arc { target: 0, kind: 0 })
  for i, edge in edges {
    invariant starts.size == size + 1 and arcs.size == 2 * edges.size
    invariant every node in 0..size + 1 { starts[node] == limits[node] - degree(edges[..i], node) }
    invariant every node in 0..size {
      every arc: Arc {
        arcs_in_range(arcs, starts[node], limits[node]).count_of(arc)
          == ends_like(is_directed, edges[..i], node, arc)
      }
    }

    prove every node in 0..size + 1 { degree(edges[..i + 1], node) <= degree(edges, node) } by {
      degree_grows(edges, i, node)
    }

    prove every node in 0..size + 1 {
      degree(edges[..i + 1], node)
        == degree(edges[..i], node) + Int(edge.from == node) + Int(edge.to == node)
    } by {
      degree_grows(edges, i, node)
    }

    tail = Arc { target: edge.to, kind: 2 * edge.rank }
    head = Arc { target: edge.from, kind: 2 * edge.rank + u32(is_directed) }
    prove every node in 0..size {
      every arc: Arc {
        ends_like(is_directed, edges[..i + 1], node, arc)
          == ends_like(is_directed, edges[..i], node, arc)
            + Int(node == edge.from and arc == tail)
            + Int(node == edge.to and arc == head)
      }
    }

    prepend(edit starts, edit arcs, edge.from, tail, proof_only(limits))
    prepend(edit starts, edit arcs, edge.to, head, proof_only(limits))
  }

  prove edges[..edges.size] == edges
  prove every node in 0..size { starts[node + 1] == limits[node] }
  Ends { starts, arcs }
}

// Where each node's row ends. There's one more for an empty row after the last.
fn row_ends(size: Size, edges: [RankedEdge]) -> List<u32> {
  claim result.size == size + 1
  claim result[0] == degree(edges, 0)
  claim every node in 0..size { result[node + 1] == result[node] + degree(edges, node + 1) }
  claim every later in 0..size + 1 {
    every node in 0..later { result[node] <= result[later] - degree(edges, later) }
  }

  var counts = List.filled(size + 1, u32(0))
  for i, edge in edges {
    invariant every node in 0..size + 1 { counts[node] == degree(edges[..i], node) }

    counts[edge.from] += 1
    counts[edge.to] += 1
  }

  for node in 0..size {
    invariant every later in node + 1..size + 1 { counts[later] == degree(edges, later) }
    invariant every done in 0..node { counts[done + 1] == counts[done] + degree(edges, done + 1) }

    counts[node + 1] += counts[node]
  }

  counts
}

// Puts an arc at the front of a node's row, which runs from its start to its limit.
inline fn prepend(
  edit starts: [u32],
  edit arcs: [Arc],
  node: u32,
  new: Arc,
  limits: ProofOnly<List<u32>>,
) {
  proved require limits.size == starts.size and node < starts.size
  proved require every row in 0..starts.size { starts[row] <= limits[row] }
  proved require every row in 0..node { limits[row] < starts[node] }
  proved require every row in node + 1..starts.size { limits[node] <= starts[row] }
  claim starts == (old starts).with_item_at(node, starts[node])
    and starts[node] == (old starts)[node] - 1
  claim arcs.size == old arcs.size
  claim every row in 0..starts.size {
    every arc: Arc {
      arcs_in_range(arcs, starts[row], limits[row]).count_of(arc)
        == arcs_in_range(old arcs, (old starts)[row], limits[row]).count_of(arc)
          + Int(row == node and arc == new)
    }
  }

  starts[node] -= 1
  arcs[starts[node]] = new
}

// The items `from..to`, as far as there are any.
spec fn arcs_in_range(arcs: [Arc], from: Int, to: Int) -> [Arc] {
  end = min(to, arcs.size)
  if 0 <= from <= end { arcs[from..end] } else { [] }
}

spec fn degree(edges: [RankedEdge], node: Int) -> Int {
  edges.count(edge => edge.from == node) + edges.count(edge => edge.to == node)
}

proof fn degree_grows(edges: [RankedEdge], i: Int, node: Int) {
  require 0 <= i < edges.size
  claim degree(edges[..i + 1], node)
    == degree(edges[..i], node) + Int(edges[i].from == node) + Int(edges[i].to == node)
  claim degree(edges[..i + 1], node) <= degree(edges, node)
}
