// What happens when the caller's ordering isn't one.

import graphform { Graph }
import random
import ./model { Sketch, identity, permutations }

// Rock, paper and scissors.
fn is_beaten_by(a: Int, b: Int) -> Bool { (a + 1) % 3 == b }

test "an ordering that goes round in a circle is refused" {
  colours = each([0, 1, 2, 0], [0, 0, 1, 2])
  nodes = Sketch { colours: colours.list(), links: [] }.graph()
  expect nodes.canonicalise_with(is_beaten_by, (a, b) => a < b) fails :unordered_node_colours

  loops = Sketch { colours: [0], links: colours.map(colour => (0, 0, colour)) }.graph()
  expect loops.canonicalise_with((a, b) => a < b, is_beaten_by) fails :unordered_edge_colours
}

type Colour = Int where 0 <= it < 5

// Any way to compare the colours, total or not. It's the order of their keys, but for the pairs
// that are flipped.
data Ordering { keys: [u8; 5], flipped: List<(Colour, Colour)> }

fn Ordering.holds(self, a: Int, b: Int) -> Bool {
  ((@keys[a], a) < (@keys[b], b)) != @flipped.any(pair => pair.0 == a and pair.1 == b)
}

// Whether the colours can be lined up so that each comes before just those that follow it.
fn Ordering.lines_up(self, colours: [Int]) -> Bool {
  distinct = Set.of(colours).keys()
  permutations(distinct.size).any(places => every i in 0..distinct.size {
    every j in 0..distinct.size {
      i == j or @holds(distinct[i], distinct[j]) == (places[i] < places[j])
    }
  })
}

// The tests' graphs have the same colours on their nodes as on their loops, in another order.
fn lone_nodes(colours: [Int]) -> Sketch {
  links = identity(colours.size).map(node => (node, node, colours[colours.size - 1 - node]))
  Sketch { colours: colours.list(), links }
}

fn expect_refusal_or_right_answers(ordering: Ordering, colours: [Int], seed: Int) {
  var rng = random.new(seed)
  sketch = lone_nodes(colours)
  graph = sketch.graph()
  if not ordering.lines_up(colours) {
    expect graph.canonicalise_with(
      (a, b) => ordering.holds(a, b),
      (a, b) => a < b,
    ) fails :unordered_node_colours
    expect graph.canonicalise_with(
      (a, b) => a < b,
      (a, b) => ordering.holds(a, b),
    ) fails :unordered_edge_colours
    return
  }

  found = [graph, sketch.shuffled(edit rng).graph()].map(
    each => each.canonicalise_with((a, b) => ordering.holds(a, b), (a, b) => ordering.holds(a, b))
  )

  expect found[0].form == found[1].form
  expect found[0].orbits == graph.canonicalise().orbits
}

test "any ordering gives the right answers if it's total on the colours, and else is refused" (
  keys: [u8; 5],
  swapped: List<(Colour, Colour)>,
  flipped: (Colour, Colour)?,
  colours: List<Colour>,
  seed: u32,
) {
  // Swapping a pair keeps just one of the two first, so only a circle can give it away.
  var ordering = Ordering { keys, flipped: swapped + swapped.map(((a, b)) => (b, a)) }
  if flipped is some(pair) { ordering.flipped.push(pair) }
  expect_refusal_or_right_answers(ordering, colours.map(colour => Int(colour)), seed)
}

test "among 64 colours, any one pair that's the wrong way round is noticed" {
  set_time_limit(120s)
  graph = lone_nodes(identity(64)).graph()
  for high in 2..64 {
    for low in 0..high - 1 {
      expect graph.canonicalise_with(
        (a, b) => (a < b) != (min(a, b) == low and max(a, b) == high),
        (a, b) => a < b,
      ) fails :unordered_node_colours
    }
  }
}

test "among 100 colours, two that are tied are noticed" {
  graph = Sketch { colours: identity(100), links: [] }.graph()
  expect graph.canonicalise_with(
    (a, b) => min(a, 98) < min(b, 98),
    (a, b) => a < b,
  ) fails :unordered_node_colours
  expect graph.canonicalise_with((a, b) => a < b, (a, b) => a < b).orbits == identity(100)
}

test "an ordering that puts another colour between two equal ones is refused" {
  var graph = Graph<Set<Int>, ()>.undirected()
  for members in [[1, 4], [2, 3], [4, 1]] { _ = graph.add_node(Set.of(members)) }
  expect graph.canonicalise_with(
    (a, b) => a.keys() < b.keys(),
    (_, _) => false,
  ) fails :unordered_node_colours
  expect graph.canonicalise_with(
    (a, b) => a.keys().sorted() < b.keys().sorted(),
    (_, _) => false,
  ).orbits == [0, 1, 0]
}

test "a NaN colour is refused, and the two zeros are one colour" {
  var graph = Graph<F64, ()>.undirected()
  for colour in [0.0, 1.0, -0.0] { _ = graph.add_node(colour) }
  expect graph.canonicalise().orbits == [0, 1, 0]
  _ = graph.add_node(0.0 / 0.0)
  expect graph.canonicalise() fails :unordered_node_colours
}

fn float_graph(first_node: F64, edge: F64, relation: F64) -> Graph<F64, F64> {
  var graph = Graph<F64, F64>.undirected()
  for colour in [first_node, 1.5, 2.5, 3.5] { _ = graph.add_node(colour) }
  graph.add_edge(0, 1, edge)
  graph.add_relation(:handed, [0, 1, 2, 3], relation)
  graph
}

test "floats can colour nodes, edges and relations, and the form can be mirrored" {
  found = float_graph(0.5, 1.0, 2.0).canonicalise()
  expect found.orbits == [0, 1, 2, 3]
  expect found.form.mirrored().graph.relations.map(relation => (relation.kind(), relation.nodes))
    == [(:handed, [0, 1, 3, 2])]
}

test "a NaN on an edge or a relation is refused, unless one on a node is first" {
  nan = 0.0 / 0.0
  expect float_graph(0.5, nan, 2.0).canonicalise() fails :unordered_edge_colours
  expect float_graph(0.5, 1.0, nan).canonicalise() fails :unordered_edge_colours
  expect float_graph(nan, nan, 2.0).canonicalise() fails :unordered_node_colours
}
