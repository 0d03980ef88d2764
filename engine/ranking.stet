// Ranks a graph's colours by the caller's orderings, so that nothing else has to compare them.

import ../graphform { Graph, Problem }
import ../specs/true_ranks { are_total, follow_orderings, tell_colours_apart }
import ./colours { ranks }

// The rank of each node's colour, and of each edge's and then each relation's. Two orderings give a
// graph the same ranks exactly when they agree on its colours.
pub data ColourRanks { nodes: List<u32> = [], edges: List<u32> = [] }

ColourRanks is Ordered

pub fn colour_ranks<N: Owned + Copy + Equal, E: Owned + Copy + Equal>(
  graph: Graph<N, E>,
  node_before: fn(N, N) -> Bool,
  edge_before: fn(E, E) -> Bool,
) -> ColourRanks fails Problem {
  // This one is false of floats, since 0.0 and -0.0 share a rank. See checked_solver.stet.
  claim if succeeds { tell_colours_apart(result, graph) }
  claim if succeeds { result.nodes.size == graph.colours.size }
  claim if succeeds and are_total(graph, node_before, edge_before) {
    follow_orderings(result, graph, node_before, edge_before)
  }

  nodes = ranks(graph.colours, (a, b) => a == b, node_before) else fail :unordered_node_colours
  edges = edge_ranks(graph, edge_before) else fail :unordered_edge_colours
  ColourRanks { nodes, edges }
}

// Ranks the colours of the edges and then of the relations, taking both together.
fn edge_ranks<N: Owned, E: Owned + Copy + Equal>(
  graph: Graph<N, E>,
  before: fn(E, E) -> Bool,
) -> List<u32>? {
  // This spares a graph without relations from copying its colours.
  if graph.relations.is_empty() {
    return ranks(graph.edges, (a, b) => a.colour == b.colour, (a, b) => before(a.colour, b.colour))
  }

  all = graph.edges.map(edge => edge.colour) + graph.relations.map(relation => relation.colour)
  ranks(all, (a, b) => a == b, before)
}
