// The mirror image of a graph.

import graphform { Graph }
import ./families { atom }
import ./model { Sketch, SmallWithRelations, handed, ring, sequence, set, sketch_of }

test "a graph's mirror image has its handed relation swapped, and the original stays as it was" {
  sketch = atom()
  graph = sketch.graph()
  var mirror = graph.mirrored()
  expect sketch_of(mirror) == Sketch { ..sketch, relations: [(handed, [2, 1, 3, 4], 0)] }
  expect mirror.add_node(5) == 5
  mirror.add_relation(:handed, [5, 0, 1, 2], 0)
  expect sketch_of(mirror).relations == [(handed, [2, 1, 3, 4], 0), (handed, [5, 0, 1, 2], 0)]
  expect sketch_of(graph) == sketch
}

test "a graph's mirror image keeps the order and the spelling that things were added in" {
  sketch = Sketch {
    is_directed: true,
    colours: [0, 0, 0, 0],
    links: [(3, 0, 0), (1, 2, 0)],
    relations: [
      (handed, [3, 2, 1, 0], 0),
      (ring, [2, 0, 1], 0),
      (set, [3, 0, 0], 0),
      (sequence, [0, 1, 2, 3], 0),
      (handed, [3, 2, 1, 0], 0),
    ],
  }

  expect sketch_of(sketch.graph().mirrored()) == Sketch {
    ..sketch,
    relations: [
      (handed, [2, 3, 1, 0], 0),
      (ring, [2, 0, 1], 0),
      (set, [3, 0, 0], 0),
      (sequence, [0, 1, 2, 3], 0),
      (handed, [2, 3, 1, 0], 0),
    ],
  }
}

test "a graph without a handed relation is its own mirror image" {
  sketch = each(
    Sketch { colours: [], links: [] },
    Sketch {
      is_directed: true,
      colours: [0, 0, 0],
      links: [(0, 1, 0)],
      relations: [(ring, [0, 1, 2], 0)],
    },
  )

  expect sketch.graph().mirrored() == sketch.graph()
}

test "a graph's mirror image is the model's, and mirrors back" (small: SmallWithRelations) {
  graph = small.sketch().graph()
  expect graph.mirrored() == small.sketch().mirrored().graph()
  expect graph.mirrored().mirrored() == graph
}

unique type Token { number: Int }

test "a graph can be mirrored though its colours can't be copied, compared or ordered" {
  var graph = Graph<Token, Token>.undirected()
  for number in 0..4 { _ = graph.add_node(Token { number }) }
  graph.add_relation(:handed, [0, 1, 2, 3], Token { number: 9 })
  mirror = graph.mirrored()
  expect mirror.colours.map(token => token.number) == [0, 1, 2, 3]
  expect mirror.relations.map(relation => (relation.nodes, relation.colour.number))
    == [([1, 0, 2, 3], 9)]
}
