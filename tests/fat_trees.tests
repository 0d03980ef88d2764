// A data centre's network. bench/installations.stet has larger ones.

import ./installations { fat_tree }
import ./survey { answered, survey }

test "a fat tree of 48 ports is answered, with or without colours" {
  set_time_limit(120s)
  expect answered(fat_tree(48, each([0, 0, 0, 0], [0, 1, 2, 3])), 100_000_000).1 == 4
}

test "a fat tree of 4 ports has all its symmetries" {
  expect survey(fat_tree(4, [0, 0, 0, 0])).1 == 786_432
}
