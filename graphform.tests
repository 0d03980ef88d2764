fn three_nodes(take empty: Graph<Text, Int>) -> Graph<Text, Int> {
  var graph = empty
  for colour in ["a", "b", "c"] { _ = graph.add_node(colour) }
  graph.add_edge(0, 1, 7)
  graph.add_edge(2, 1, 9)
  graph.add_edge(2, 1, 8)
  graph.add_edge(0, 0, 5)
  graph
}

fn triples(graph: Graph<Text, Int>) -> List<(Int, Int, Int)> {
  graph.edges.map(edge => (Int(edge.from), Int(edge.to), edge.colour))
}

test "an edge to a missing node is refused, and changes nothing" {
  var graph = Graph<(), ()>.directed()
  expect graph.add_node(()) == 0
  expect graph.add_edge(0, 1, ()) fails NoSuchNode { node: 1 }
  expect graph.add_edge(-1, 0, ()) fails NoSuchNode { node: -1 }
  expect graph.edges.is_empty()
}

test "relabelling moves the colours and keeps each edge's direction" {
  moved = three_nodes(Graph.directed()).relabelled([2, 0, 1])
  expect moved.colours == ["b", "c", "a"]
  expect triples(moved) == [(1, 0, 8), (1, 0, 9), (2, 0, 7), (2, 2, 5)]
}

test "relabelling lists an undirected edge from its smaller end" {
  moved = three_nodes(Graph.undirected()).relabelled([2, 0, 1])
  expect triples(moved) == [(0, 1, 8), (0, 1, 9), (0, 2, 7), (2, 2, 5)]
}

test "parallel edges follow the caller's ordering" {
  moved = three_nodes(Graph.undirected()).relabelled_with([0, 1, 2], (a, b) => a > b)
  expect triples(moved) == [(0, 0, 5), (0, 1, 7), (1, 2, 9), (1, 2, 8)]
}

test "a relabelling has to list each node once" {
  wrong: List<List<Int>> = [[], [0, 1], [0, 1, 2, 3], [0, 1, 1], [0, 1, 3], [-1, 0, 1]]
  for relabelling in wrong {
    expect three_nodes(Graph.directed()).relabelled(relabelling) fails InvalidRelabelling {}
  }
}

test "each failure says what was wrong" {
  expect "{NoSuchNode { node: -1 }}" == "the graph has no node -1"
  expect "{InvalidRelabelling {}}"
    == "a relabelling must list each of the graph's nodes exactly once"
  expect "{Problem.unordered_node_colours}" == "the node colours aren't in a total order"
  expect "{Problem.unordered_edge_colours}" == "the edge colours aren't in a total order"
  expect "{Problem.too_large}" == "a graph can have at most 1073741824 nodes, and as many edges"
  expect "{Problem.different_orderings}" == "the orderings differ from those that made the form"
}

fn lone_nodes(size: Size) -> Graph<(), Int> {
  var graph = Graph<(), Int>.undirected()
  for _ in 0..size { _ = graph.add_node(()) }
  graph
}

fn relations_of(graph: Graph<(), Int>) -> List<(RelationKind, List<Int>, Int)> {
  graph.relations.map(relation => (relation.kind(), relation.nodes, relation.colour))
}

test "relations are read back as they were added" {
  added: List<(RelationKind, List<Int>, Int)> = [
    (:handed, [3, 1, 0, 2], 7),
    (:ring, [2, 0, 2], 8),
    (:set, [], 9),
    (:sequence, [1, 1], 7),
    (:set, [], 9),
  ]

  var graph = lone_nodes(4)
  for (kind, nodes, colour) in added { graph.add_relation(kind, nodes, colour) }
  expect relations_of(graph) == added
  expect graph.colours.size == 4 and graph.edges.is_empty()
}

test "a relation is refused for its first missing node, and changes nothing" {
  var graph = lone_nodes(4)
  expect graph.add_relation(:set, [0, 4, -1], 0) fails NoSuchNode { node: 4 }
  expect graph.add_relation(:ring, [0, -1, 4], 0) fails NoSuchNode { node: -1 }
  expect graph.add_relation(:handed, [0, 9], 0) fails NoSuchNode { node: 9 }
  expect graph == lone_nodes(4)
}

test "a handed relation without exactly four different nodes is refused, and changes nothing" {
  var graph = lone_nodes(5)
  wrong: List<List<Int>> = [
    [],
    [0, 1, 2],
    [0, 1, 2, 2],
    [0, 1, 2, 0],
    [0, 1, 2, 3, 3],
    [0, 1, 2, 3, 4],
  ]
  for nodes in wrong {
    expect graph.add_relation(:handed, nodes, 0) fails InvalidHandedRelation {}
  }

  expect graph == lone_nodes(5)
  expect "{InvalidHandedRelation {}}" == "a handed relation must have exactly four different nodes"
}
