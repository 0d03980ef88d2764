// Checks that what the search calls a symmetry keeps the relations, by their own lists and not by
// their helpers. Like the check on edges, it only looks at what a symmetry moves.

import ../lemmas/counting { counts_match, kept_counts_permute }
import ../specs/isomorphism { is_numbering }
import ../specs/meaning {
  ascending, fits, least_list, renumbered, renumbered_meaning, same_exactly_if_least_is,
}
import ./budget { Budget }
import ./relations { RankedRelation, Tally, fit_and_are_least, is_tally, meaning_of }
import ./spelling
import ./symmetry { Move, Symmetry }

// Whether `images` carries each relation to one that was added as often.
pub spec fn keeps_relations(images: [Int], relations: [RankedRelation]) -> Bool {
  every relation in relations { keeps_count(images, relation, relations) }
}

pub spec fn keeps_count(
  images: [Int],
  relation: RankedRelation,
  relations: [RankedRelation],
) -> Bool {
  all = relations.map(other => meaning_of(other))
  all.count_of(renumbered_meaning(meaning_of(relation), images))
    == all.count_of(meaning_of(relation))
}

// A relation that has a moved node may be searched for both the node and its image.
const steps_for_each_holder = 2

// Panics unless every generator keeps the relations. They have to be permutations of the nodes.
pub fn confirm(
  generators: [Symmetry],
  size: Size,
  relations: [RankedRelation],
  tally: Tally,
  edit budget: Budget,
) {
  proved require fit_and_are_least(relations, size), is_tally(tally, relations)
  proved require every generator in generators { is_numbering(generator.images(size), size) }
  claim budget.limit == old budget.limit
  claim if succeeds {
    every generator in generators { keeps_relations(generator.images(size), relations) }
  }

  if generators.is_empty() or relations.is_empty() { return }
  holders = holders_of(relations, size)
  for generator in generators {
    confirm_one(generator, relations, tally, holders, edit budget)
  }
}

fn confirm_one(
  generator: Symmetry,
  relations: [RankedRelation],
  tally: Tally,
  holders: [List<Int>],
  edit budget: Budget,
) {
  spec size = holders.size
  spec images = generator.images(size)
  proved require fit_and_are_least(relations, size), is_tally(tally, relations)
  proved require are_holders(holders, relations, relations.size), is_numbering(images, size)
  claim budget.limit == old budget.limit
  claim if succeeds { keeps_relations(images, relations) }

  budget.spend(steps_for_each_holder * generator.moves.sum(move => holders[move.from].size))
  disturbed = disturbed_by(generator, relations, holders)
  for index in disturbed {
    invariant budget.limit == old budget.limit
    invariant every i, relation in relations {
      _rest.has(i) or not disturbed.has(i) or keeps_count(images, relation, relations)
    }

    budget.spend(relations[index].nodes.size)
    if not is_count_kept(
      generator,
      relations[index],
      tally,
      proof_only(size),
      proof_only(relations),
    ) {
      panic("a generator doesn't keep the relations")
    }
  }

  prove every i, relation in relations {
    if not disturbed.has(i) { keeps_count(images, relation, relations) }
  } by {
    undisturbed_stays(generator, size, relation)
  }
}

fn is_count_kept(
  symmetry: Symmetry,
  relation: RankedRelation,
  tally: Tally,
  size: ProofOnly<Size>,
  relations: ProofOnly<List<RankedRelation>>,
) -> Bool {
  spec images = symmetry.images(size)
  proved require is_tally(tally, relations), fits(relation.kind, relation.nodes, size)
  claim if result { keeps_count(images, relation, relations) }

  nodes = relation.nodes.map(node => symmetry.image(node))
  prove nodes == renumbered(relation.nodes, images)
  image = RankedRelation { ..relation, nodes: spelling.least(relation.kind, nodes) }
  spec all = relations.map(other => meaning_of(other))
  proof counts_match(relations, all, image, meaning_of(image))
  proof counts_match(relations, all, relation, meaning_of(relation))
  tally.get(image) == tally.get(relation)
}

// Whether each node lists those of the first `count` relations that have it.
spec fn are_holders(holders: [List<Int>], relations: [RankedRelation], count: Int) -> Bool {
  every index, relation in relations {
    index >= count or every node in relation.nodes { is_listed(holders, node, index) }
  }
}

spec fn is_listed(holders: [List<Int>], node: Int, index: Int) -> Bool {
  0 <= node < holders.size and holders[node].has(index)
}

// For each node, the indexes of the relations that have it.
fn holders_of(relations: [RankedRelation], size: Size) -> List<List<Int>> {
  claim result.size == size and are_holders(result, relations, relations.size)

  var holders = List.filled(size, List<Int>())
  for index, relation in relations {
    for node in relation.nodes {
      if holders[node].last() != index { holders[node].push(index) }
    }
  }

  holders
}

// A set isn't changed by moves among nodes that it has equally often.
spec fn disturbs(move: Move, relation: RankedRelation) -> Bool {
  nodes = relation.nodes
  nodes.has(move.from)
    and (relation.kind is not :set or nodes.count_of(move.from) != nodes.count_of(move.to))
}

// The indexes of the relations that a symmetry may change. Rewriting a large set for each of the
// generators that only move nodes inside it would take quadratic time.
fn disturbed_by(symmetry: Symmetry, relations: [RankedRelation], holders: [List<Int>]) -> Set<Int> {
  proved require fit_and_are_least(relations, holders.size),
    are_holders(holders, relations, relations.size)
  claim every index, relation in relations {
    result.has(index) or every move in symmetry.moves { not disturbs(move, relation) }
  }

  var disturbed = Set<Int>()
  for done, move in symmetry.moves {
    invariant every index, relation in relations {
      disturbed.has(index) or every i in 0..done { not disturbs(symmetry.moves[i], relation) }
    }

    row = holders[move.from]
    for place, index in row {
      invariant every other in row[..place] {
        0 <= other < relations.size
          and (disturbed.has(other) or not disturbs(move, relations[other]))
      }

      RankedRelation { kind, nodes, .. } = relations[index]
      if kind is not :set or times_in(nodes, move.from) != times_in(nodes, move.to) {
        disturbed.add(index)
      }
    }
  }

  disturbed
}

fn times_in(sorted: [Int], node: Int) -> Int {
  proved require sorted.sorted((a, b) => a < b)
  claim result == sorted.count_of(node)

  start = sorted.partition_point(other => other < node)
  end = sorted.partition_point(other => other <= node)
  end - start
}

proof fn undisturbed_stays(symmetry: Symmetry, size: Int, relation: RankedRelation) {
  require is_numbering(symmetry.images(size), size), fits(relation.kind, relation.nodes, size)
  require relation.nodes == least_list(relation.kind, relation.nodes)
  require every move in symmetry.moves { not disturbs(move, relation) }
  claim renumbered_meaning(meaning_of(relation), symmetry.images(size)) == meaning_of(relation)

  (nodes, moved) = (relation.nodes, renumbered(relation.nodes, symmetry.images(size)))
  prove every i in 0..nodes.size { moved[i] == symmetry.destination(nodes[i]) }
  if relation.kind is :set {
    kept_counts_permute(nodes, moved)
    same_exactly_if_least_is(:set, nodes, moved)
  }
}
