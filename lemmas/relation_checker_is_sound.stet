// Why a permutation that the checker of relations accepts keeps the caller's own relations. The
// checker sees ranks and counts, and this carries its verdict back to colours.

import ../engine/relation_checker { keeps_relations }
import ../engine/relations { RankedRelation, fit_and_are_least, meaning_of }
import ../engine/spelling { Kind }
import ../graphform { Relation }
import ../specs/isomorphism {
  is_numbering, meanings, moved_meanings, origin, origin_undoes, undoing,
}
import ../specs/meaning {
  Meaning, fits, least_list, renumbered, renumbered_meaning, renumbering_keeps_meaning,
}
import ../specs/true_ranks { stand_for_relations }
import ./counting { kept_counts_permute }

pub proof fn kept_counts_keep_relations<E: Owned + Copy>(
  relations: [Relation<E>],
  ranked: [RankedRelation],
  images: [Int],
) {
  require stand_for_relations(ranked, relations), fit_and_are_least(ranked, images.size)
  require is_numbering(images, images.size), images.size <= 1 << 56, keeps_relations(images, ranked)
  claim is_permutation(meanings(relations), moved_meanings(relations, images))

  before = ranked.map(other => meaning_of(other))
  after = before.map(what => renumbered_meaning(what, images))
  prove every i in 0..ranked.size {
    renumbered_meaning(after[i], undoing(images)) == before[i]
  } by {
    carrying_back(ranked[i].kind, ranked[i].nodes, images)
  }

  kept_counts_permute(before, after)
  if relations.size > 0 {
    permutation_map(before, after, what => coloured(what, relations, ranked))
    prove every i in 0..ranked.size {
      identical(coloured(after[i], relations, ranked), moved_meanings(relations, images)[i])
    } by {
      renumbering_keeps_meaning(relations[i].kind(), relations[i].nodes, images)
    }

    prove identical(before.map(what => coloured(what, relations, ranked)), meanings(relations))
  }
}

// Puts back the colour that a rank stands for.
spec fn coloured<E: Owned + Copy>(
  what: Meaning<u32>,
  originals: [Relation<E>],
  ranked: [RankedRelation],
) -> Meaning<E> {
  require originals.size == ranked.size > 0

  at = ranked.find_where(other => other.rank == what.colour) else 0
  Meaning { kind: what.kind, nodes: what.nodes, colour: originals[at].colour }
}

pub proof fn carrying_back(kind: Kind, nodes: [Int], images: [Int]) {
  require is_numbering(images, images.size), images.size <= 1 << 56, fits(kind, nodes, images.size)
  claim least_list(kind, renumbered(least_list(kind, renumbered(nodes, images)), undoing(images)))
    == least_list(kind, nodes)

  renumbering_keeps_meaning(kind, renumbered(nodes, images), undoing(images))
  prove renumbered(renumbered(nodes, images), undoing(images)) == nodes
}
