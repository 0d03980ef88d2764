import ./families { complete, product, shrikhande }
import ./installations { requests }
import ./model { sequence }

// test/work.py only notices a large loop that isn't paid for, and these counts notice any charge
// that goes missing. A change to the search will move them. Renew them once that script passes.
test "each part of the search is charged as it was" {
  var rng = random.new(1)
  sketches = [
    binary_tree(63),
    rooks(5),
    corona(cycle(7), cycle(5)),
    cfi(random_cubic(20, edit rng), 1),
    product(shrikhande(), complete(3)),
    with_hubs(union([cycle(4), cycle(6), cycle(20)]), 2),
    paired_hubs(8, union([cycle(3), cycle(4), cycle(5)])).shuffled(edit rng),
    meshed_hubs(30, union([cycle(3), cycle(4)])).shuffled(edit rng),
  ]

  expect sketches.map(sketch => Int(sketch.graph().canonicalise().work))
    == [2075, 5212, 7011, 80_010, 12_495, 3370, 46_359, 6_703_926]
}

test "the search and the check of relations are charged as they were" {
  sketches = [inositol(6, _ => false), all_messages(4), all_but_one(10)]
  expect sketches.map(sketch => Int(sketch.graph().canonicalise().work)) == [2423, 7294, 964]
}

test "graphs with hubs keep their numbers of steps and of generators" {
  found = [
    racks(alternate_crews(14), 7),
    requests(500, 2, sequence),
    fat_tree(16, [0, 0, 0, 0]),
  ].map(sketch => sketch.graph().canonicalise())

  expect found.map(answer => Int(answer.work)) == [28_950, 87_523, 707_457]
  expect found.map(answer => Int(answer.generators.size)) == [28, 500, 89]
}
