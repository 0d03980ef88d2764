// Finds a network's hubs: a few nodes that hold many pieces together, as servers do their clients.
//
// Singling out a client only takes that one off the rest, so a search would need a level for each.
// Singling out the servers takes a few levels, and then all the clients fall apart.

import graph { UnionFind }
import ./budget { Budget }
import ./network { Network }
import ./partition { Partition }

// With more hubs than one in this many nodes, the largest cell is the better place to search.
const nodes_for_each_hub = 4

// Each list is the fewest of the most prominent nodes that will do. Both are whole cells, and which
// ones doesn't depend on the numbering.
pub data Hubs {
  nodes: List<u32>,  // They leave no piece over half the network, or else a great many pieces.
  cut: List<u32>?,   // They leave no piece over half the network.
}

// What's left of a network without its `count` most prominent nodes.
type Removal { count: Size, piece_count: Int, largest_piece: Int }

fn Removal.halves(self, size: Size) -> Bool { 2 * @largest_piece <= size }

fn Removal.leaves_many_pieces(self) -> Bool { @piece_count > @count.pow(2) }

// Returns none if there are no hubs. The network has to be in one piece, and the partition
// equitable.
pub fn find(network: Network, partition: Partition, edit budget: Budget) -> Hubs? {
  claim if succeeds { Budget.spend never failed }

  size = network.size()
  budget.spend(size)
  if partition.has_even_cells() { return none }

  // A node stands out by having many arcs, and few others like it. The shift keeps the fraction.
  prominence = List.filled_by(size, node => {
    (network.arcs_of(node).size << 30) / partition.cell_size(partition.cell_of(node))
  })

  var nodes = copy partition.order
  nodes.sort_by_int(node => prominence[node])
  removals = possible_removals(network, nodes, prominence, edit budget)
  fewest = try removals.last_where(removal => removal.halves(size) or removal.leaves_many_pieces())
  halving = removals.last_where(removal => removal.halves(size))
  Hubs {
    nodes: nodes.last_items(fewest.count),
    cut: halving.map(removal => nodes.last_items(removal.count).list()),
  }
}

// Each way to take a few nodes off the end of the list, from the most to the fewest. The list is in
// order of prominence, and nodes that are equally prominent go or stay together.
fn possible_removals(
  network: Network,
  nodes: [u32],
  prominence: [Int],
  edit budget: Budget,
) -> List<Removal> {
  size = nodes.size
  common = prominence[nodes[size - 1 - size / nodes_for_each_hub]]
  if common == prominence[nodes[size - 1]] { return [] }

  var rest = Subnetwork { sizes: List.filled(size, 0) }, removals = List<Removal>()
  for place, node in nodes {
    if prominence[node] > common and prominence[node] > prominence[nodes[place - 1]] {
      removals.push(Removal {
        count: size - place,
        piece_count: rest.piece_count,
        largest_piece: rest.largest,
      })
    }

    budget.spend(1 + network.arcs_of(node).size)
    rest.add(network, node)
  }

  removals
}

// Some of a network's nodes, and the pieces that they form.
type Subnetwork {
  pieces: UnionFind = UnionFind.new(),
  sizes: List<Int>,  // For the node that names a piece, its size. It's 0 for a node that's absent.
  piece_count: Int = 0,
  largest: Int = 0,
}

fn Subnetwork.add(edit self, network: Network, node: u32) {
  @sizes[node] = 1
  @piece_count += 1
  for arc in network.arcs_of(node) {
    if @sizes[arc.target] == 0 { continue }
    joined = @sizes[@pieces.find(node)] + @sizes[@pieces.find(arc.target)]
    if @pieces.union(node, arc.target) {
      @sizes[@pieces.find(node)] = joined
      @piece_count -= 1
    }
  }

  @largest = max(@largest, @sizes[@pieces.find(node)])
}
