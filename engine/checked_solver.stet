// The way into the engine. It encodes a caller's graph, solves it, and checks the generators.
//
// A program that imports the package proves each `proved require` again for its own colours, along
// with the claims and steps that lead to it. So all of those have to hold for floats too, where
// equal colours needn't be identical: 0.0 and -0.0 share a rank. That's why `tell_colours_apart` is
// a condition here, and never required. test/float_colours.sh checks that such a program is proved.

import ../graphform { Graph }
import ../lemmas/edge_checker_is_sound { kept_rows_make_a_symmetry }
import ../lemmas/relation_checker_is_sound { kept_counts_keep_relations }
import ../specs/isomorphism { are_symmetries, is_isomorphism }
import ../specs/meaning { fits, least_fits, least_list }
import ../specs/true_ranks { stand_for_nodes_and_edges, stand_for_relations, tell_colours_apart }
import ./budget { Budget }
import ./checker
import ./ends { Ends, are_within }
import ./helpers
import ./network { RankedEdge }
import ./partition { Partition }
import ./ranking { ColourRanks }
import ./relation_checker
import ./relations { RankedRelation, fit_and_are_least, tally }
import ./solver { Solution }
import ./spelling

// Whether the graph has more nodes or edges than the engine can number, counting its helpers.
pub fn is_too_large<N: Owned, E: Owned>(graph: Graph<N, E>) -> Bool {
  nodes = graph.relations.sum(relation => helpers.extra_nodes(relation.kind(), relation.nodes.size))
  edges = graph.relations.sum(relation => helpers.extra_edges(relation.kind(), relation.nodes.size))
  max(graph.colours.size + nodes, graph.edges.size + edges) > network.max_size
}

// Puts the graph's nodes in canonical order, and finds its symmetries. It mustn't be too large.
pub fn solve<N: Owned + Copy, E: Owned + Copy>(
  graph: Graph<N, E>,
  ranks: ColourRanks,
  edit budget: Budget,
) -> Solution {
  spec size = graph.colours.size
  spec is_faithful = tell_colours_apart(ranks, graph)
    and max(size, graph.edges.size + graph.relations.size) <= network.max_size
  proved require ranks.nodes.size == size
  claim budget.limit == old budget.limit
  claim if succeeds {
    every generator in result.generators { generator.is_tidy(size) }
  }

  claim if succeeds and is_faithful { are_symmetries(result.generators, graph) }

  (edges, relations) = (ranked_edges(graph, ranks), ranked_relations(graph, ranks))
  ends = Ends.new(graph.is_directed, graph.colours.size, edges)
  counts = tally(relations)
  encoded = helpers.encode(ranks.nodes, ends, counts)
  var partition = Partition.new(encoded.classes, helpers: encoded.classes.size - graph.colours.size)
  partition.refine(encoded.network, edit budget)
  found = helpers.removed(solver.solve(encoded.network, partition, edit budget), graph.colours.size)

  checker.confirm(found.generators, ranks.nodes, ends, edit budget)
  relation_checker.confirm(found.generators, graph.colours.size, relations, counts, edit budget)
  proof if is_faithful {
    prove stand_for_nodes_and_edges(graph, ranks.nodes, edges)
    prove stand_for_relations(relations, graph.relations)
    prove every generator in found.generators {
      is_isomorphism(graph, generator.images(size), graph)
    } by {
      kept_counts_keep_relations(graph.relations, relations, generator.images(size))
      kept_rows_make_a_symmetry(graph, ranks.nodes, edges, ends, generator.images(size))
    }
  }

  found
}

fn ranked_edges<N: Owned, E: Owned>(graph: Graph<N, E>, ranks: ColourRanks) -> List<RankedEdge> {
  List.filled_by(graph.edges.size, i => RankedEdge {
    from: u32(graph.edges[i].from),
    to: u32(graph.edges[i].to),
    rank: ranks.edges[i],
  })
}

fn ranked_relations<N: Owned, E: Owned>(
  graph: Graph<N, E>,
  ranks: ColourRanks,
) -> List<RankedRelation> {
  claim result.size == graph.relations.size and fit_and_are_least(result, graph.colours.size)
  claim every i, relation in graph.relations {
    result[i].kind == relation.kind()
      and result[i].nodes == least_list(relation.kind(), relation.nodes)
      and ranks.edges.get(graph.edges.size + i) == result[i].rank
  }

  relations = List.filled_by(graph.relations.size, i => RankedRelation {
    kind: graph.relations[i].kind(),
    nodes: spelling.least(graph.relations[i].kind(), graph.relations[i].nodes),
    rank: ranks.edges[graph.edges.size + i],
  })

  prove every i, relation in graph.relations {
    fits(relation.kind(), relations[i].nodes, graph.colours.size)
      and relations[i].nodes == least_list(relation.kind(), relations[i].nodes)
  } by {
    least_fits(relation.kind(), relation.nodes, graph.colours.size)
  }

  relations
}
