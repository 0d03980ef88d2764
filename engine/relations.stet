// Relations as the engine sees them.

import ../specs/meaning { Meaning, fits, least_list }
import ./spelling { Kind }

// A relation that's written as its least list, and whose colour has been replaced by its rank. So
// two of these are equal exactly when they mean the same.
pub data RankedRelation { kind: Kind, nodes: List<Int>, rank: u32 }

// Whether they're all relations of a graph of this size, and are written as their least lists.
pub spec fn fit_and_are_least(relations: [RankedRelation], size: Int) -> Bool {
  every relation in relations {
    fits(relation.kind, relation.nodes, size)
      and relation.nodes == least_list(relation.kind, relation.nodes)
  }
}

pub spec fn meaning_of(relation: RankedRelation) -> Meaning<u32> {
  Meaning { kind: relation.kind, nodes: relation.nodes, colour: relation.rank }
}

// How often each relation was added.
pub type Tally = Map<RankedRelation, Int>

pub spec fn is_tally(counts: Tally, relations: [RankedRelation]) -> Bool {
  every relation: RankedRelation {
    (counts.get(relation) else 0) == relations.count_of(relation)
  }
}

pub fn tally(relations: [RankedRelation]) -> Tally {
  claim is_tally(result, relations)

  var counts = Map<RankedRelation, Int>()
  for i, relation in relations {
    invariant is_tally(counts, relations[..i])

    counts.increment(relation)
  }

  counts
}
