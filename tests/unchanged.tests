// Callers store forms, so a change to them mustn't go unnoticed. Before you renew the digest, say
// in README.md that a catalogue has to be rebuilt.

import random
import splitmix
import ./families {
  binary_tree, cfi, complete, corona, cycle, paired_hubs, product, random_cubic, random_regular,
  rooks, shrikhande, union, with_hubs,
}
import ./model { Sketch, sketch_of }

fn form_in_numbers(sketch: Sketch) -> List<Int> {
  form = sketch_of(sketch.graph().canonicalise().form.graph)
  form.colours + form.links.flat_map(((from, to, colour)) => [from, to, colour])
}

test "graphs keep the forms that this version gives them" {
  var rng = random.new(1), digest: u64 = 0
  var sketches: List<Sketch> = [
    binary_tree(63),
    rooks(5),
    corona(cycle(7), cycle(5)),
    cfi(random_cubic(20, edit rng), 1),
    product(shrikhande(), complete(3)),
    with_hubs(union([cycle(4), cycle(6), cycle(20)]), 2),
    paired_hubs(8, union([cycle(3), cycle(4), cycle(5)])),
  ]

  for i in 0..300 {
    var sketch = Sketch {
      ..random_regular(2 + 2 * (i % 7), i % 4, edit rng),
      is_directed: i % 3 == 0,
    }

    for _ in 0..i % 5 {
      sketch.links.push((rng.below(2), rng.below(2), rng.below(3)))
    }

    sketches.push(sketch)
  }

  for sketch in sketches {
    for number in form_in_numbers(sketch.shuffled(edit rng)) {
      digest = splitmix.mix(digest +% u64.wrap(number))
    }
  }

  expect digest == 12_288_122_821_449_288_501
}
