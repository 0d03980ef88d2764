// How mirror images and isomorphisms go together.

import ../graphform { Graph }
import ../specs/isomorphism {
  are_isomorphic, has_no_hand, is_isomorphism, is_mirror_image, meanings, moved_meanings,
}
import ../specs/meaning { Meaning, meaning, reflected, reflecting_keeps_meaning, renumbered }

pub proof fn no_hand_is_its_own_mirror<N: Owned + Copy, E: Owned + Copy>(
  graph: Graph<N, E>,
  mirror: Graph<N, E>,
) {
  require has_no_hand(graph), is_mirror_image(graph, mirror)
  claim are_isomorphic(mirror, graph)

  unmoved = range_list(0, graph.colours.size)
  prove identical(meanings(graph.relations), moved_meanings(mirror.relations, unmoved))
}

// A renumbering that carries one graph onto another does the same for their mirror images.
pub proof fn mirroring_keeps_isomorphism(
  a: Graph<Int, Int>,
  images: [Int],
  b: Graph<Int, Int>,
  mirror_a: Graph<Int, Int>,
  mirror_b: Graph<Int, Int>,
) {
  require is_isomorphism(a, images, b), is_mirror_image(a, mirror_a), is_mirror_image(b, mirror_b)
  claim is_isomorphism(mirror_a, images, mirror_b)

  (of_a, of_b) = (moved_meanings(a.relations, images), meanings(b.relations))
  permutation_map(of_b, of_a, what => turned(what))
  prove every i, relation in b.relations { turned(of_b[i]) == meanings(mirror_b.relations)[i] } by {
    reflecting_keeps_meaning(relation.kind(), relation.nodes)
  }

  prove every i, relation in a.relations {
    turned(of_a[i]) == moved_meanings(mirror_a.relations, images)[i]
  } by {
    reflecting_keeps_meaning(relation.kind(), renumbered(relation.nodes, images))
    prove reflected(relation.kind(), renumbered(relation.nodes, images))
      == renumbered(reflected(relation.kind(), relation.nodes), images)
  }

  prove of_b.map(what => turned(what)) == meanings(mirror_b.relations)
  prove of_a.map(what => turned(what)) == moved_meanings(mirror_a.relations, images)
}

spec fn turned(what: Meaning<Int>) -> Meaning<Int> {
  meaning(what.kind, reflected(what.kind, what.nodes), what.colour)
}
