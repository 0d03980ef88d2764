// The mirror image of a form. mirror_orderings.tests tries it under the caller's own orderings.

import graphform { Form, Graph }
import random
import ./answers { form_of }
import ./families { atom, inositol }
import ./model { Link, Sketch, SmallWithRelations, handed, identity, ring, sketch_of }

test "a form's mirror image finds the other hand in a catalogue" {
  left = form_of(atom([0, 1, 2, 3, 4], [1, 2, 3, 4]))
  right = form_of(atom([0, 1, 2, 3, 4], [2, 1, 3, 4]))
  expect sketch_of(left.mirrored().graph) == atom([0, 1, 2, 3, 4], [1, 2, 4, 3])
  expect sketch_of(left.graph) == atom([0, 1, 2, 3, 4], [1, 2, 3, 4])
  expect left < left.mirrored()

  catalogue = Map<Form<Int, Int>, Text>.of_pairs([(left, "left"), (right, "right")])
  expect catalogue.get(left.mirrored()) == "right"
  expect catalogue.get(right.mirrored()) == "left"
}

test "a form's mirror image has its relations sorted again" {
  relations = [(handed, [0, 1, 2, 3].list(), 1), (handed, [0, 1, 3, 2].list(), 2)]
  form = form_of(Sketch { colours: [0, 1, 2, 3], links: [], relations })
  expect sketch_of(form.mirrored().graph).relations
    == [(handed, [0, 1, 2, 3], 2), (handed, [0, 1, 3, 2], 1)]
}

test "a form without a handed relation is its own mirror image, and needs no search" {
  form = form_of(
    each(
      Sketch { colours: [], links: [] },
      Sketch {
        is_directed: true,
        colours: [0, 0, 0],
        links: [(0, 1, 0)],
        relations: [(ring, [0, 1, 2], 0)],
      },
    )
  )

  expect form.mirrored() == form
  expect form.mirrored(work_limit: 0) == form
}

test "a form of 100,000 nodes is mirrored, and mirrored back" {
  set_time_limit(120s)
  relations = identity(99_997).map(i => (handed, [i, i + 1, i + 2, i + 3].list(), 0))
  sketch = Sketch { colours: identity(100_000), links: [], relations }
  form = form_of(sketch)
  mirror = form.mirrored()
  turned = identity(99_997).map(i => (handed, [i, i + 1, i + 3, i + 2].list(), 0))
  expect sketch_of(mirror.graph) == Sketch { ..sketch, relations: turned }
  expect mirror.mirrored() == form
}

// Keeping the nodes' numbers would give this molecule a second form, which no catalogue has.
test "an atom with two like neighbours gets its own form back" {
  form = form_of(atom([0, 1, 1, 2, 3], [1, 2, 3, 4]))
  expect form.mirrored() == form
  expect form.graph.mirrored().relabelled(identity(5)) != form.graph
}

test "butan-2-ol has no symmetry, and its form's mirror image is renumbered all the same" {
  links: List<Link> = [(0, 1, 0), (1, 2, 0), (2, 3, 0), (1, 4, 0), (1, 5, 0)]
  sketch = Sketch { colours: [0, 0, 0, 0, 2, 1], links, relations: [(handed, [0, 2, 4, 5], 0)] }
  form = form_of(sketch)
  expect sketch.graph().canonicalise().generators.is_empty()
  expect form.mirrored() == form_of(sketch.mirrored())
  expect form.mirrored().graph.edges != form.graph.edges
  expect form.graph.mirrored().edges == form.graph.edges

  expected = Sketch {
    colours: [0, 0, 0, 0, 1, 2],
    links: [(0, 1, 0), (1, 3, 0), (2, 3, 0), (3, 4, 0), (3, 5, 0)],
    relations: [(handed, [1, 2, 4, 5], 0)],
  }

  expect sketch.graph().canonicalise().relabelling == [2, 3, 1, 0, 5, 4]
  expect sketch_of(form.graph) == expected
  expect sketch_of(form.mirrored().graph)
    == Sketch { ..expected, links: [(0, 2, 0)] + expected.links[1..] }
}

test "seven inositols are their own mirror images, and the other two are each other's" {
  forms = Set.of(identity(64).map(bits => form_of(inositol(6, i => ((bits >> i) & 1) == 1))))
  expect forms.all(form => forms.has(form.mirrored()))
  expect (forms.size, forms.count(form => form.mirrored() == form)) == (9, 7)
}

test "a form's mirror image is the form of the model's, and mirrors back" (
  small: SmallWithRelations,
  seed: u32,
) {
  var rng = random.new(seed)
  sketch = small.sketch()
  (form, mirror) = (form_of(sketch), form_of(sketch).mirrored())
  expect mirror == form_of(sketch.mirrored().shuffled(edit rng))
  expect mirror.mirrored() == form
  expect (mirror == form) == (sketch.mirrored().least_numbering() == sketch.least_numbering())
  expect mirror.graph == form.graph.mirrored().canonicalise().form.graph
}

type Element = carbon | hydrogen | fluorine | chlorine

test "a form can be mirrored though its colours have no `<`" {
  var graph = Graph<Element, ()>.undirected()
  for element in Element.all { _ = graph.add_node(element) }
  graph.add_relation(:handed, [0, 1, 2, 3], ())
  form = graph.canonicalise_with((a, b) => Int(a) < Int(b), (_, _) => false).form
  mirror = form.mirrored_with((a, b) => Int(a) < Int(b), (_, _) => false)
  expect mirror.graph.colours == Element.all and mirror.graph.relations[0].nodes == [0, 1, 3, 2]
}

test "mirroring a form keeps to the work limit, and refuses an ordering that isn't total" {
  form = form_of(inositol(6, i => i == 0))
  found = form.graph.mirrored().canonicalise()
  expect form.mirrored(work_limit: found.work) == found.form
  expect form.mirrored(work_limit: found.work - 1) fails :work_limit_exceeded(_)
  expect form.mirrored_with((_, _) => false, (a, b) => a < b) fails :unordered_node_colours
}
