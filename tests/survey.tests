// The checks that need no right answer, for graphs of any size.

import graphform { Form }
import random
import ./answers { as_lists }
import ./group_order { order_in_primes }
import ./model { Sketch, identity, multiplied, sketch_of }

// The number of symmetries is kept as its prime factors, since it may be too large for an i128.
pub data Survey { form: Form<Int, Int>, count_in_primes: List<Int> }

pub fn Survey.symmetry_count(self) -> i128 { multiplied(@count_in_primes) }

// Checks that several numberings agree, and that their generators are symmetries and have the
// orbits that are returned. It counts the symmetries that they generate.
pub fn survey(sketch: Sketch, numberings: Size = 4) -> Survey {
  size = sketch.colours.size
  var rng = random.new(size), answers = Set<Survey>()
  for _ in 0..numberings {
    shuffled = sketch.shuffled(edit rng)
    found = shuffled.graph().canonicalise()
    expect sketch_of(found.form.graph) == shuffled.moved(found.relabelling)

    generators = as_lists(found.generators, size)
    expect not generators.has(identity(size)) and generators.size < max(size, 1)
    for images in generators {
      expect images.sorted() == identity(size)
      expect shuffled.moved(images) == shuffled.moved(identity(size))
    }

    expect found.orbits == smallest_reachable(generators, size)
    answers.add(Survey { form: found.form, count_in_primes: order_in_primes(generators, size) })
  }

  expect answers.size == 1
  answers.keys()[0]
}

pub data Answer { form: Form<Int, Int>, orbit_count: Size }

// Checks that the graph gets one form within the limit, as it's built and after renumbering.
pub fn answered(sketch: Sketch, work_limit: Size) -> Answer {
  var rng = random.new(sketch.colours.size)
  found = sketch.graph().canonicalise(work_limit)
  other = sketch.shuffled(edit rng).graph().canonicalise(work_limit)
  expect other.form == found.form and Set.of(other.orbits).size == Set.of(found.orbits).size
  Answer { form: found.form, orbit_count: Set.of(found.orbits).size }
}

fn smallest_reachable(generators: [List<Int>], size: Size) -> List<Int> {
  var smallest = identity(size)
  loop {
    lower = identity(size).map(
      node => min(smallest[node], generators.map(images => smallest[images[node]]).min() else node)
    )

    if lower == smallest { return smallest }
    smallest = lower
  }
}
