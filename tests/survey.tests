// The checks that need no right answer, for graphs of any size.

import graphform { Form }
import random
import ./group_order { order_in_primes }
import ./model { Sketch, identity, multiplied, sketch_of }

// Checks that several numberings agree, and that their generators are symmetries and have the
// orbits that are returned. Returns the form, and the order of the group that they generate.
pub fn survey(sketch: Sketch, numberings: Size = 4) -> (Form<Int, Int>, i128) {
  (form, primes) = survey_in_primes(sketch, numberings)
  (form, multiplied(primes))
}

pub fn survey_in_primes(sketch: Sketch, numberings: Size) -> (Form<Int, Int>, List<Int>) {
  size = sketch.colours.size
  var rng = random.new(size), answers = Set<(Form<Int, Int>, List<Int>)>()
  for _ in 0..numberings {
    shuffled = sketch.shuffled(edit rng)
    found = shuffled.graph().canonicalise()
    expect sketch_of(found.form.graph) == shuffled.moved(found.relabelling)

    generators =
      found.generators.map(generator => identity(size).map(node => generator.image(node)))
    expect not generators.has(identity(size)) and generators.size < max(size, 1)
    for images in generators {
      expect images.sorted() == identity(size)
      expect shuffled.moved(images) == shuffled.moved(identity(size))
    }

    expect found.orbits == smallest_reachable(generators, size)
    answers.add((found.form, order_in_primes(generators, size)))
  }

  expect answers.size == 1
  answers.keys()[0]
}

// Checks that the graph gets one form within the limit, as it's built and after renumbering.
// Returns that form, and the number of orbits.
pub fn answered(sketch: Sketch, work_limit: Size) -> (Form<Int, Int>, Size) {
  var rng = random.new(sketch.colours.size)
  found = sketch.graph().canonicalise(work_limit)
  other = sketch.shuffled(edit rng).graph().canonicalise(work_limit)
  expect other.form == found.form and Set.of(other.orbits).size == Set.of(found.orbits).size
  (found.form, Set.of(found.orbits).size)
}

fn smallest_reachable(generators: [List<Int>], size: Size) -> List<Int> {
  var smallest = identity(size)
  loop {
    lower = identity(size).map(
      node => min(smallest[node], generators.map(images => smallest[images[node]]).min() else node)
    )

    if lower == smallest { return smallest }
    smallest = lower
  }
}
