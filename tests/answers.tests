// Short ways to get the package's answers, which several files of tests share.

import graphform { Canonical, Form, Symmetry }
import ./model { Sketch, identity }

pub fn form_of(sketch: Sketch) -> Form<Int, Int> { sketch.graph().canonicalise().form }

// Writes each generator as the model does, with an image for each of the first `size` nodes.
pub fn as_lists(generators: [Symmetry], size: Size) -> List<List<Int>> {
  generators.map(generator => identity(size).map(node => generator.image(node)))
}

// Also checks that the work that's reported is the smallest limit that allows the search. `pick`
// chooses one more of the limits below that to try.
pub fn within_exact_limit(sketch: Sketch, pick: Size = 0) -> Canonical<Int, Int> {
  graph = sketch.graph()
  found = graph.canonicalise()
  expect graph.canonicalise(work_limit: found.work) == found
  if found.work > 0 {
    for limit in [found.work - 1, pick % found.work] {
      expect graph.canonicalise(work_limit: limit) fails :work_limit_exceeded(_)
    }
  }

  found
}
