import graphform { Form, Graph }
import random
import ./answers { within_exact_limit }
import ./model { Link, Sketch, Small, identity, pairs, sketch_of, subset }

test "a form is the relabelled graph, whatever the numbering" (small: Small, seed: u32) {
  var rng = random.new(seed)
  sketch = small.sketch()
  found = sketch.graph().canonicalise()
  expect found.relabelling.sorted() == identity(sketch.colours.size)
  expect sketch_of(found.form.graph) == sketch.moved(found.relabelling)
  expect found.form.graph == sketch.graph().relabelled(found.relabelling)
  expect sketch.shuffled(edit rng).graph().canonicalise().form == found.form
}

test "forms are equal exactly when a permutation maps one graph to the other" (a: Small, b: Small) {
  expect (a.sketch().graph().canonicalise().form == b.sketch().graph().canonicalise().form)
    == (a.sketch().least_numbering() == b.sketch().least_numbering())
}

fn count_forms(is_directed: Bool, size: Size, possible: [Link]) -> Int {
  var forms = Set<Form<Int, Int>>()
  for bits in 0..1 << possible.size {
    forms.add(subset(is_directed, size, possible, bits).graph().canonicalise().form)
  }

  forms.size
}

// The counts are A000088, A000273 and A000595 in the On-Line Encyclopedia of Integer Sequences.
test "there are as many forms as there are known to be graphs" {
  set_time_limit(120s)
  for size, count in [1, 1, 2, 4, 11, 34, 156] {
    expect count_forms(false, size, pairs(size, (a, b) => a < b)) == count
  }

  expect count_forms(true, 4, pairs(4, (a, b) => a != b)) == 218
  expect count_forms(true, 3, pairs(3, (_, _) => true)) == 104
}

test "a directed graph never has an undirected graph's form" {
  expect Graph<(), ()>.directed().canonicalise().form
    != Graph<(), ()>.undirected().canonicalise().form
}

test "forms keep the colours themselves, and can be ordered" {
  low = Sketch { colours: [1, 2], links: [(0, 1, 5)] }.graph().canonicalise().form
  high = Sketch { colours: [1, 2], links: [(0, 1, 6)] }.graph().canonicalise().form
  expect low < high
}

type Element = carbon | oxygen

fn chain(elements: [Element]) -> Form<Element, ()> {
  var graph = Graph<Element, ()>.undirected()
  for element in elements { _ = graph.add_node(element) }
  for node in 1..elements.size { graph.add_edge(node - 1, node, ()) }
  graph.canonicalise_with((a, b) => a.name < b.name, (_, _) => false).form
}

test "colours without < take the caller's ordering" {
  expect chain([:carbon, :carbon, :oxygen]) == chain([:oxygen, :carbon, :carbon])
  expect chain([:carbon, :carbon, :oxygen]) != chain([:carbon, :oxygen, :carbon])
}

fn text_chain(atoms: [Str]) -> Form<Text, Int> {
  var graph = Graph<Text, Int>.undirected()
  for atom in atoms { _ = graph.add_node(atom) }
  for node in 1..atoms.size { graph.add_edge(node - 1, node, 0) }
  graph.canonicalise().form
}

test "forms can be colours" {
  var graph = Graph<Form<Text, Int>, Int>.undirected()
  for atoms in [["C", "C", "O"], ["C", "O", "C"], ["O", "C", "C"]] {
    _ = graph.add_node(text_chain(atoms))
  }

  expect graph.canonicalise().orbits == [0, 1, 0]
}

test "an ordering that ties different colours is refused" {
  graph = Sketch { colours: [1, -1], links: [(0, 1, 2), (0, 1, -2)] }.graph()
  expect graph.canonicalise_with(
    (a, b) => a.abs() < b.abs(),
    (a, b) => a < b,
  ) fails :unordered_node_colours
  expect graph.canonicalise_with(
    (a, b) => a < b,
    (a, b) => a.abs() < b.abs(),
  ) fails :unordered_edge_colours
}

test "a search succeeds exactly when its work is within the limit" (small: Small, pick: u16) {
  _ = within_exact_limit(small.sketch(), pick)
}
