import /tests/model { Sketch, identity }
import ./fixtures { encoded }

// Every node starts in one cell, so the graph has to be regular.
fn pieces_of(is_directed: Bool, size: Size, steps: [Int], max_piece: Size) -> Pieces? {
  links = identity(size).flat_map(node => steps.map(step => (node, (node + step) % size, 0)))
  graph = encoded(Sketch { is_directed, colours: List.filled(size, 0), links })
  var work = Budget.new(10_000)
  split(graph.network, Partition.new(graph.classes), max_piece, edit work)
}

fn Pieces.sorted_nodes(self) -> List<List<u32>> {
  List.filled_by(@size(), piece => @nodes_of(piece).sorted())
}

test "an octahedron falls into its three opposite pairs" {
  expect pieces_of(false, 6, [1, 2], 2) is some(all)
    and all.sorted_nodes() == [[0, 3], [1, 4], [2, 5]]
  expect pieces_of(false, 6, [1, 2], 1) is none
}

// Dropping either kind would leave arcs without their partners.
test "a kind that reaches exactly half of a cell is kept" {
  expect pieces_of(true, 7, [1, 2, 4], 7) is some(all) and all.network_of(0).arcs.size == 7 * 6
}

test "a main piece has more than half the nodes" {
  expect pieces_of(false, 10, [1], 10) is some(one) and one.main_piece(depth: 1) == 0
  expect pieces_of(false, 10, [2], 10) is some(two) and two.main_piece(depth: 1) is none
}

fn of_sizes(sizes: [Int]) -> Pieces {
  starts = List.filled_by(sizes.size + 1, i => u32(sizes[..i].sum()))
  Pieces { nodes: List.filled_by(sizes.sum(), node => u32(node)), starts, rows: Network.new() }
}

test "a deep search goes on in a smaller piece, unless that has a rival" {
  expect of_sizes([2, 2, 5, 2, 2, 2]).main_piece(depth: 3) is none
  expect of_sizes([2, 2, 5, 2, 2, 2]).main_piece(depth: 4) == 2
  expect of_sizes([2, 3, 5, 2, 2, 1]).main_piece(depth: 4) is none
}
