// Callers store forms, so a graph without relations has to keep the answers that it had before
// there were any. The digest comes from that version of the package.

import random
import splitmix
import ./families {
  binary_tree, cfi, complete, corona, cycle, paired_hubs, product, random_cubic, random_regular,
  rooks, shrikhande, union, with_hubs,
}
import ./model { Sketch, sketch_of }

fn answers(sketch: Sketch) -> List<Int> {
  found = sketch.graph().canonicalise()
  form = sketch_of(found.form.graph)
  var numbers = form.colours + found.relabelling + found.orbits + [Int(found.work)]
  for (from, to, colour) in form.links { numbers.extend([from, to, colour]) }
  for generator in found.generators {
    numbers.push(generator.moves.size)
    for move in generator.moves { numbers.extend([Int(move.from), Int(move.to)]) }
  }

  numbers
}

test "graphs without relations keep their forms, relabellings, generators and work" {
  var rng = random.new(1), digest: u64 = 0
  var sketches: List<Sketch> = [
    binary_tree(63),
    rooks(5),
    corona(cycle(7), cycle(5)),
    cfi(random_cubic(20, edit rng), 1),
    product(shrikhande(), complete(3)),
    with_hubs(union([cycle(4), cycle(6), cycle(20)]), 2),
    paired_hubs(8, union([cycle(3), cycle(4), cycle(5)])),
  ]

  for i in 0..300 {
    var sketch = Sketch {
      ..random_regular(2 + 2 * (i % 7), i % 4, edit rng),
      is_directed: i % 3 == 0,
    }

    for _ in 0..i % 5 {
      sketch.links.push((rng.below(2), rng.below(2), rng.below(3)))
    }

    sketches.push(sketch)
  }

  for sketch in sketches {
    for number in answers(sketch.shuffled(edit rng)) {
      digest = splitmix.mix(digest +% u64.wrap(number))
    }
  }

  expect digest == 11_290_832_137_817_961_609
}
