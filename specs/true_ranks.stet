// What the ranks of a graph's colours have to say about the colours themselves. Nothing here is
// compiled, and it shares no code with what it judges.

import ../engine/colours { are_ranks, is_total }
import ../engine/network { RankedEdge }
import ../engine/ranking { ColourRanks }
import ../engine/relations { RankedRelation }
import ../graphform { Edge, Graph, Relation }
import ./meaning { least_list }

// The edges, and then a stand-in edge with each relation's colour. The prover can't make a list of
// just the colours if they're `()`.
pub spec fn edges_and_relations<N: Owned, E: Owned + Copy>(graph: Graph<N, E>) -> [Edge<E>] {
  graph.edges + graph.relations.map(relation => Edge { from: 0, to: 0, colour: relation.colour })
}

// Whether both orderings are total on the colours that the graph has.
pub spec fn are_total<N: Owned + Equal, E: Owned + Copy + Equal>(
  graph: Graph<N, E>,
  node_before: fn(N, N) -> Bool,
  edge_before: fn(E, E) -> Bool,
) -> Bool {
  is_total(graph.colours, (a, b) => a == b, node_before)
    and is_total(
      edges_and_relations(graph),
      (a, b) => a.colour == b.colour,
      (a, b) => edge_before(a.colour, b.colour),
    )
}

// Whether these are the ranks that the two orderings give the graph's colours.
pub spec fn follow_orderings<N: Owned + Copy, E: Owned + Copy>(
  ranks: ColourRanks,
  graph: Graph<N, E>,
  node_before: fn(N, N) -> Bool,
  edge_before: fn(E, E) -> Bool,
) -> Bool {
  are_ranks(ranks.nodes, graph.colours, node_before)
    and are_ranks(
      ranks.edges,
      edges_and_relations(graph),
      (a, b) => edge_before(a.colour, b.colour),
    )
}

// Whether each of the graph's colours has a rank, and only identical ones share one.
pub spec fn tell_colours_apart<N: Owned + Copy, E: Owned + Copy>(
  ranks: ColourRanks,
  graph: Graph<N, E>,
) -> Bool {
  others = edges_and_relations(graph)
  ranks.nodes.size == graph.colours.size
    and ranks.edges.size == others.size
    and (every rank in ranks.edges { rank < others.size })
    and (every i in 0..ranks.nodes.size {
      every j in 0..ranks.nodes.size {
        ranks.nodes[i] != ranks.nodes[j] or identical(graph.colours[i], graph.colours[j])
      }
    })
    and every i in 0..others.size {
      every j in 0..others.size {
        ranks.edges[i] != ranks.edges[j] or identical(others[i].colour, others[j].colour)
      }
    }
}

// Whether these are the graph's nodes and edges, and only equal colours share a rank.
pub spec fn stand_for_nodes_and_edges<N: Owned + Copy, E: Owned + Copy>(
  graph: Graph<N, E>,
  nodes: [u32],
  edges: [RankedEdge],
) -> Bool {
  nodes.size == graph.colours.size <= network.max_size
    and edges.size == graph.edges.size
    and (every i, edge in edges {
      edge.from == graph.edges[i].from
        and edge.to == graph.edges[i].to
        and edge.rank < network.max_size
    })
    and (every i in 0..nodes.size {
      every j in 0..nodes.size {
        nodes[i] != nodes[j] or identical(graph.colours[i], graph.colours[j])
      }
    })
    and every i in 0..edges.size {
      every j in 0..edges.size {
        edges[i].rank != edges[j].rank or identical(graph.edges[i].colour, graph.edges[j].colour)
      }
    }
}

// Whether these are the same relations, and only equal colours share a rank.
pub spec fn stand_for_relations<E: Owned + Copy>(
  ranked: [RankedRelation],
  relations: [Relation<E>],
) -> Bool {
  ranked.size == relations.size
    and (every i, relation in relations {
      ranked[i].kind == relation.kind()
        and ranked[i].nodes == least_list(relation.kind(), relation.nodes)
    })
    and every i in 0..ranked.size {
      every j in 0..ranked.size {
        ranked[i].rank != ranked[j].rank or identical(relations[i].colour, relations[j].colour)
      }
    }
}
