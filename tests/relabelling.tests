// How relabelling writes and sorts relations.

import random
import ./model {
  Relation, Sketch, SmallWithRelations, handed, identity, permutations, ring, sequence, set,
  sketch_of, spellings,
}

fn relabelled(relations: [Relation], images: [Int]) -> List<Relation> {
  sketch = Sketch { colours: List.filled(images.size, 0), links: [], relations: relations.list() }
  sketch_of(sketch.graph().relabelled(images)).relations
}

test "relations are renumbered, written as their least lists, and sorted by kind" {
  added: List<Relation> = [
    (handed, [0, 1, 3, 2], 0),
    (ring, [0, 1, 3, 2, 3], 0),
    (set, [0, 0, 2], 0),
    (sequence, [0, 2], 0),
  ]

  expect relabelled(added, [3, 2, 1, 0]) == [
    (sequence, [3, 1], 0),
    (set, [1, 3, 3], 0),
    (ring, [0, 1, 0, 3, 2], 0),
    (handed, [0, 1, 3, 2], 0),
  ]
}

test "one kind is sorted node by node, with a list before a longer one, and then by colour" {
  sorted: List<Relation> = [
    (set, [], 9),
    (set, [0], 7),
    (set, [0], 8),
    (set, [0], 8),
    (set, [0, 1], 1),
    (set, [1], 0),
  ]
  expect relabelled(sorted.reversed(), [0, 1]) == sorted
}

test "equal lists follow the caller's ordering" {
  sketch = Sketch { colours: [0, 0], links: [], relations: [(ring, [0, 1], 1), (ring, [1, 0], 2)] }
  expect sketch_of(sketch.graph().relabelled_with([0, 1], (a, b) => a > b)).relations
    == [(ring, [0, 1], 2), (ring, [0, 1], 1)]
}

fn expect_least(kind: Int, nodes: List<Int>) {
  expect spellings(kind, nodes).min() == relabelled([(kind, nodes, 0)], identity(4))[0].1
}

test "every short list of each kind is written as the least of its spellings" {
  for nodes in permutations(4) { expect_least(handed, nodes) }
  for size in 0..=7 {
    for digits in 0..3.pow(size) {
      nodes = List.filled_by(size, place => digits / 3.pow(place) % 3)
      expect_least(ring, nodes)
      if size <= 4 { expect_least(set, nodes) }
    }
  }
}

test "the order and the spelling of relations make no difference" (
  small: SmallWithRelations,
  seed: u32,
) {
  var rng = random.new(seed)
  sketch = small.sketch()
  var images = identity(sketch.colours.size)
  rng.shuffle(edit images)
  rewritten = sketch.rewritten(edit rng)
  expect sketch_of(sketch.graph().relabelled(images)) == sketch.moved(images)
  expect rewritten.graph().relabelled(images) == sketch.graph().relabelled(images)
}
