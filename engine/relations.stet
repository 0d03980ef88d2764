// Relations as the engine sees them.

import ./spelling { Kind }

// A relation that's written as its least list, and whose colour has been replaced by its rank. So
// two of these are equal exactly when they mean the same.
pub data RankedRelation { kind: Kind, nodes: List<Int>, rank: u32 }

// How often each relation was added.
pub type Tally = Map<RankedRelation, Int>

pub fn tally(relations: [RankedRelation]) -> Tally {
  var counts = Map<RankedRelation, Int>()
  for relation in relations { counts.increment(relation) }
  counts
}
