// Mirroring a form with orderings that may not be those that made it.

import graphform
import ./families { star }
import ./model { Sketch, handed, sketch_of }

fn rising(a: Int, b: Int) -> Bool { a < b }

fn falling(a: Int, b: Int) -> Bool { a > b }

fn atom() -> Sketch {
  Sketch { ..star(5), colours: [0, 1, 2, 3, 4], ties: [(handed, [1, 2, 3, 4], 0)] }
}

test "a form isn't mirrored with its node colours in another order" {
  form = atom().graph().canonicalise_with(falling, rising).form
  expect form.mirrored() fails _
  expect atom().graph().canonicalise().form.mirrored_with(falling, rising) fails _

  mirror = sketch_of(form.mirrored_with(falling, rising).graph)
  expect mirror.colours == [4, 3, 2, 1, 0] and mirror.ties == [(handed, [0, 1, 3, 2], 0)]
}

test "a form isn't mirrored with its edge colours in another order" {
  links = List.filled_by(4, i => (0, i + 1, i + 1))
  graph = Sketch { ..atom(), colours: [0, 0, 0, 0, 0], links }.graph()
  form = graph.canonicalise_with(rising, falling).form
  expect form.mirrored() fails _

  mirror = form.mirrored_with(rising, falling)
  expect mirror != form and mirror == graph.mirrored().canonicalise_with(rising, falling).form
}
