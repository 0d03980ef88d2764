// Checks that what the search calls a symmetry keeps the relations, by their own lists and not by
// their helpers. Like the check on edges, it only looks at what a symmetry moves.

import ./budget { Budget }
import ./relations { RankedRelation, Tally }
import ./spelling
import ./symmetry { Symmetry }

// A relation that has a moved node may be searched for both the node and its image.
const steps_for_each_holder = 2

// Panics unless every generator carries each relation to one that was added as often.
pub fn confirm(
  generators: [Symmetry],
  size: Size,
  relations: [RankedRelation],
  tally: Tally,
  edit budget: Budget,
) {
  if generators.is_empty() or relations.is_empty() { return }
  holders = holders_of(relations, size)
  for generator in generators {
    budget.spend(steps_for_each_holder * generator.moves.sum(move => holders[move.from].size))
    for index in disturbed_by(generator, relations, holders) {
      relation = relations[index]
      budget.spend(relation.nodes.size)
      nodes = spelling.least(relation.kind, relation.nodes.map(node => generator.image(node)))
      if tally.get(RankedRelation { ..relation, nodes }) != tally.get(relation) {
        panic("a generator doesn't keep the relations")
      }
    }
  }
}

// For each node, the indexes of the relations that have it.
fn holders_of(relations: [RankedRelation], size: Size) -> List<List<Int>> {
  var holders = List.filled(size, List<Int>())
  for index, relation in relations {
    for node in relation.nodes {
      if holders[node].last() != index { holders[node].push(index) }
    }
  }

  holders
}

// The indexes of the relations that a symmetry may change. A set isn't changed by moves among nodes
// that it has equally often. Rewriting it for each of those generators would take quadratic time.
fn disturbed_by(symmetry: Symmetry, relations: [RankedRelation], holders: [List<Int>]) -> Set<Int> {
  var disturbed = Set<Int>()
  for move in symmetry.moves {
    for index in holders[move.from] {
      RankedRelation { kind, nodes, .. } = relations[index]
      if kind is not :set or times_in(nodes, move.from) != times_in(nodes, move.to) {
        disturbed.add(index)
      }
    }
  }

  disturbed
}

fn times_in(sorted: [Int], node: Int) -> Int {
  sorted.partition_point(other => other <= node) - sorted.partition_point(other => other < node)
}
