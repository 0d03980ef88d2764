// Forms, generators and orbits of graphs with relations.

import graphform { Graph }
import random
import ./answers { form_of }
import ./families { atom, inositol, plain, star }
import ./model {
  Relation, Sketch, SmallWithRelations, handed, identity, permutations, ring, sequence, set,
  sketch_of,
}
import ./survey { survey }

fn orbits_of(sketch: Sketch) -> List<Int> { sketch.graph().canonicalise().orbits }

fn lone_nodes_with(size: Size, relations: [Relation]) -> Sketch {
  Sketch { ..plain(size, []), relations: relations.list() }
}

test "an atom with four different neighbours isn't its own mirror image" {
  colours = [0, 1, 2, 3, 4]
  (left, right) = (form_of(atom(colours, [1, 2, 3, 4])), form_of(atom(colours, [2, 1, 3, 4])))
  expect form_of(atom(colours, [2, 3, 1, 4])) == left
  expect form_of(atom(colours, [2, 1, 4, 3])) == left
  expect form_of(atom(colours, [2, 3, 4, 1])) == right
  expect Set.of([left, right, form_of(Sketch { ..star(5), colours })]).size == 3
  expect (left < right) != (right < left)
}

test "an atom with two like neighbours is its own mirror image, but can't swap them" {
  colours = [0, 1, 1, 2, 3]
  (left, right) = (atom(colours, [1, 2, 3, 4]), atom(colours, [2, 1, 3, 4]))
  expect form_of(left) == form_of(right)
  for sketch in [left, right] {
    expect sketch.graph().canonicalise().generators.is_empty()
    expect orbits_of(sketch) == [0, 1, 2, 3, 4]
  }

  expect orbits_of(Sketch { ..left, relations: [] }) == [0, 1, 1, 3, 4]
}

test "an atom with four like neighbours has twelve symmetries" {
  methane = atom([0, 1, 1, 1, 1], [1, 2, 3, 4])
  expect survey(methane).symmetry_count() == 12
  expect orbits_of(methane) == [0, 1, 1, 1, 1]
}

test "there are nine inositols" {
  forms = Set.of(identity(64).map(bits => form_of(inositol(6, i => ((bits >> i) & 1) == 1))))
  expect forms.size == 9
  for form in forms {
    expect (form.graph.colours.size, form.graph.edges.size, form.graph.relations.size)
      == (18, 18, 6)
  }

  unswapped = inositol(6, _ => false)
  expect survey(unswapped).symmetry_count() == 6
  expect orbits_of(unswapped) == identity(18).map(node => node / 6 * 6)
}

test "each kind leaves its own symmetries" {
  expect survey(lone_nodes_with(3, [(sequence, [0, 1, 2], 0)])).symmetry_count() == 1
  expect survey(lone_nodes_with(3, [(ring, [0, 1, 2], 0)])).symmetry_count() == 3
  expect survey(lone_nodes_with(3, [(set, [0, 1, 2], 0)])).symmetry_count() == 6
  expect orbits_of(lone_nodes_with(3, [(set, [0, 0, 1], 0)])) == [0, 1, 2]
  expect orbits_of(lone_nodes_with(3, [(ring, [0, 1, 0, 2], 0)])) == [0, 1, 1]
}

test "kinds, edges, repeats and empty relations all differ, and add no symmetry" {
  sketches = [
    lone_nodes_with(2, []),
    plain(2, [(0, 1, 0)]),
    lone_nodes_with(2, [(set, [0, 1], 0)]),
    lone_nodes_with(2, [(ring, [0, 1], 0)]),
    lone_nodes_with(2, [(set, [0, 1], 0), (set, [0, 1], 0)]),
    lone_nodes_with(2, [(set, [], 0)]),
    lone_nodes_with(2, [(ring, [], 0)]),
    lone_nodes_with(2, [(sequence, [], 0), (sequence, [], 0)]),
    lone_nodes_with(2, [(ring, [0, 1, 0, 1], 0)]),
  ]

  expect Set.of(sketches.map(sketch => form_of(sketch))).size == sketches.size
  for sketch in sketches {
    generators = sketch.graph().canonicalise().generators
    expect generators.map(generator => (generator.image(0), generator.image(1))) == [(1, 0)]
  }
}

test "nodes are told apart by how often a relation is added, or a ring repeats" {
  expect orbits_of(lone_nodes_with(2, [(set, [0], 0), (set, [1], 0), (set, [1], 0)])) == [0, 1]
  expect orbits_of(lone_nodes_with(2, [(ring, [0, 0], 0), (ring, [1, 1, 1], 0)])) == [0, 1]
  expect orbits_of(lone_nodes_with(2, [(ring, [0, 0], 0), (ring, [1], 0), (ring, [1], 0)]))
    == [0, 1]
}

test "a graph without nodes can have empty relations" {
  sketch = lone_nodes_with(0, [(ring, [], 1), (set, [], 0), (set, [], 0), (sequence, [], 0)])
  expect survey(sketch).symmetry_count() == 1
  expect form_of(sketch).graph.relations.size == 4
}

test "every short ring has the symmetries that trying every permutation finds" {
  for size in 0..=6 {
    for digits in 0..3.pow(size) {
      sketch =
        lone_nodes_with(3, [(ring, List.filled_by(size, place => digits / 3.pow(place) % 3), 0)])
      expect survey(sketch, 2).symmetry_count() == sketch.symmetries().size
    }
  }
}

test "a form is the relabelled graph, however it's numbered and written" (
  small: SmallWithRelations,
  seed: u32,
) {
  var rng = random.new(seed)
  sketch = small.sketch()
  found = sketch.graph().canonicalise()
  expect found.relabelling.sorted() == identity(sketch.colours.size)
  expect sketch_of(found.form.graph) == sketch.moved(found.relabelling)
  expect found.form.graph == sketch.graph().relabelled(found.relabelling)
  expect form_of(sketch.shuffled(edit rng)) == found.form
}

// Two random graphs would nearly always differ, so the second is the first with one list reordered.
test "forms are equal exactly when a permutation maps one graph's relations to the other's" (
  small: SmallWithRelations,
  seed: u32,
) {
  var rng = random.new(seed)
  a = small.sketch()
  var b = a.shuffled(edit rng)
  if edit b.relations.first() is some(relation) { rng.shuffle(edit relation.1) }
  expect (form_of(a) == form_of(b)) == (a.least_numbering() == b.least_numbering())
}

test "edges' and relations' colours have to be ordered together" {
  var graph = Graph<(), Text>.undirected()
  for _ in 0..4 { _ = graph.add_node(()) }
  graph.add_edge(0, 1, "a")
  graph.add_relation(:set, [2, 3], "A")
  expect graph.canonicalise_with(
    (_, _) => false,
    (a, b) => a.lower_ascii() < b.lower_ascii(),
  ) fails :unordered_edge_colours
  expect graph.canonicalise().orbits == [0, 0, 2, 2]
}

test "a circle through the colours of edges and relations is refused" {
  sketch = Sketch { ..plain(1, [(0, 0, 0)]), relations: [(set, [], 1), (ring, [0], 2)] }
  expect sketch.graph()
    .canonicalise_with((a, b) => a < b, (a, b) => (a + 1) % 3 == b) fails :unordered_edge_colours
}

test "the caller's ordering gives one form, and the same orbits" (
  small: SmallWithRelations,
  seed: u32,
) {
  var rng = random.new(seed)
  graph = small.sketch().graph()
  found = graph.canonicalise_with((a, b) => a > b, (a, b) => a > b)
  other = small.sketch().shuffled(edit rng).graph()
  expect other.canonicalise_with((a, b) => a > b, (a, b) => a > b).form == found.form
  expect graph.relabelled_with(found.relabelling, (a, b) => a > b) == found.form.graph
  expect found.orbits == graph.canonicalise().orbits
}
