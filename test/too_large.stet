// Gives the package one node too many. Nodes without colours take no memory, but adding this many
// is too slow in a test, so it's a script.

import graphform { Graph }

fn main() -> u8 {
  var graph = Graph<(), ()>.undirected()
  for _ in 0..=1 << 30 { _ = graph.add_node(()) }
  _ = graph.canonicalise() catch :too_large { return 0 }
  Log.line("a graph with too many nodes wasn't refused")
  1
}
