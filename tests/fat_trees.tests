// A data centre's network. bench/main.stet has larger ones.

import random
import ./installations { FatTree, fat_tree, recoloured }
import ./model { identity }
import ./survey { answered, survey }

test "a fat tree of 48 ports is answered, with or without colours" {
  set_time_limit(120s)
  expect answered(fat_tree(48, each([0, 0, 0, 0], [0, 1, 2, 3])), 100_000_000).orbit_count == 4
}

test "a fat tree of 4 ports has all its symmetries" {
  expect survey(fat_tree(4, [0, 0, 0, 0])).symmetry_count() == 786_432
}

test "each group or pod of a fat tree adds to the work, and never multiplies it" (seed: u32) {
  set_time_limit(120s)
  var rng = random.new(seed), colours = identity(4)
  rng.shuffle(edit colours)
  shape = FatTree {
    groups: 2 + rng.below(14),
    pods: 2 + rng.below(29),
    cores: 1 + rng.below(if rng.below(4) == 0 { 40 } else { 4 }),
    lowers: 1 + rng.below(6),
    hosts: rng.below(12),
  }

  tree = recoloured(shape.sketch(), colours)
  limit = 25 * (shape.groups + shape.pods) * (tree.colours.size + tree.links.size)
  expect answered(tree, limit).orbit_count == 3 + Int(shape.hosts > 0)
}
