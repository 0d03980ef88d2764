// Gives the package one node too many, with and without a relation. Nodes without colours take no
// memory, but adding this many is too slow in a test, so it's a script.

import graphform { Graph }

fn lone_nodes(size: Size) -> Graph<(), ()> {
  var graph = Graph<(), ()>.undirected()
  for _ in 0..size { _ = graph.add_node(()) }
  graph
}

fn is_refused(graph: Graph<(), ()>) -> Bool {
  _ = graph.canonicalise() catch :too_large { return true }
  false
}

fn main() -> u8 {
  if not is_refused(lone_nodes((1 << 30) + 1)) {
    Log.line("a graph with too many nodes wasn't refused")
    return 1
  }

  var related = lone_nodes((1 << 30) - 9)
  related.add_relation(:set, [0, 1], ())
  related.add_relation(:ring, [0, 1, 2], ())
  related.add_relation(:handed, [0, 1, 2, 3], ())
  if not is_refused(related) {
    Log.line("a graph that its relations make too large wasn't refused")
    return 1
  }

  0
}
