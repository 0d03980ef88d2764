// Answers that the spec leaves open, but that mustn't change unnoticed: forms, and counts of steps.

import random { Rng }
import splitmix
import ./answers { form_of }
import ./families {
  all_but_one, all_messages, binary_tree, cfi, complete, corona, cycle, inositol, meshed_hubs,
  paired_hubs, product, random_cubic, random_regular, rooks, shrikhande, union, with_hubs,
}
import ./installations { alternate_crews, fat_tree, racks, requests }
import ./model { Sketch, handed, identity, ring, sequence, set, sketch_of }

// Each of these goes through another part of the search.
fn samples(edit rng: Rng) -> List<Sketch> {
  [
    binary_tree(63),
    rooks(5),
    corona(cycle(7), cycle(5)),
    cfi(random_cubic(20, edit rng), 1),
    product(shrikhande(), complete(3)),
    with_hubs(union([cycle(4), cycle(6), cycle(20)]), 2),
    paired_hubs(8, union([cycle(3), cycle(4), cycle(5)])),
  ]
}

fn samples_with_relations() -> List<Sketch> {
  [inositol(6, _ => false), all_messages(4), all_but_one(10)]
}

// Callers store forms. Before you renew a digest, say in README.md that a catalogue has to be
// rebuilt.
fn digest_of_forms(sketches: [Sketch], edit rng: Rng) -> u64 {
  var digest: u64 = 0
  for sketch in sketches {
    form = sketch_of(form_of(sketch.shuffled(edit rng)).graph)
    links = form.links.flat_map(((from, to, colour)) => [from, to, colour])
    relations =
      form.relations.flat_map(((kind, nodes, colour)) => [kind, nodes.size, colour] + nodes)
    for number in form.colours + links + relations {
      digest = splitmix.mix(digest +% u64.wrap(number))
    }
  }

  digest
}

test "graphs keep the forms that this version gives them" {
  var rng = random.new(1)
  var sketches = samples(edit rng)
  for i in 0..300 {
    var sketch = Sketch {
      ..random_regular(2 + 2 * (i % 7), i % 4, edit rng),
      is_directed: i % 3 == 0,
    }

    for _ in 0..i % 5 {
      sketch.links.push((rng.below(2), rng.below(2), rng.below(3)))
    }

    sketches.push(sketch)
  }

  expect digest_of_forms(sketches, edit rng) == 12_288_122_821_449_288_501
}

test "graphs with relations keep the forms that this version gives them" {
  var rng = random.new(1), sketches = samples_with_relations()
  for kind in [sequence, set, ring] { sketches.push(requests(20, 3, kind)) }
  for i in 0..300 {
    var sketch = Sketch {
      ..random_regular(4 + 2 * (i % 5), i % 3, edit rng),
      is_directed: i % 7 == 0,
    }

    var nodes = identity(sketch.colours.size)
    for _ in 0..1 + i % 4 {
      rng.shuffle(edit nodes)
      kind = rng.below(4)
      length = if kind == handed { 4 } else { rng.below(5) }
      sketch.relations.push((kind, nodes[..length], rng.below(2)))
    }

    sketches.push(sketch)
  }

  expect digest_of_forms(sketches, edit rng) == 16_755_296_291_373_457_209
}

fn steps_of(sketches: [Sketch]) -> List<Int> {
  sketches.map(sketch => Int(sketch.graph().canonicalise().work))
}

// test/work.py only notices a large loop that isn't paid for, and these counts notice any charge
// that goes missing. A change to the search will move them. Renew them once that script passes.
test "each part of the search is charged as it was" {
  var rng = random.new(1)
  var sketches = samples(edit rng)
  sketches[6] = sketches[6].shuffled(edit rng)
  sketches.push(meshed_hubs(30, union([cycle(3), cycle(4)])).shuffled(edit rng))
  expect steps_of(sketches) == [2075, 5212, 7011, 80_010, 12_495, 3370, 46_359, 6_703_926]
}

test "the search and the check of relations are charged as they were" {
  expect steps_of(samples_with_relations()) == [2423, 7294, 964]
}

test "graphs with hubs keep their numbers of steps and of generators" {
  found = [
    racks(alternate_crews(14), 7),
    requests(500, 2, sequence),
    fat_tree(16, [0, 0, 0, 0]),
  ].map(sketch => sketch.graph().canonicalise())

  expect found.map(answer => Int(answer.work)) == [28_950, 87_523, 707_457]
  expect found.map(answer => Int(answer.generators.size)) == [28, 500, 89]
}
