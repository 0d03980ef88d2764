// Finds a network's hubs: a few nodes that hold many pieces together, as servers do their clients.
//
// Singling out a client only takes that one off the rest, so a search would need a level for each.
// Singling out the servers takes a few levels, and then all the clients fall apart.

import graph { UnionFind }
import ./budget { Budget }
import ./network { Network }
import ./partition { Partition }

// With more hubs than one in this many nodes, the largest cell is the better place to search.
const nodes_for_each_hub = 4

// Both lists are whole cells, and which ones doesn't depend on the numbering.
pub data Hubs {
  targets: List<u32>,   // The nodes that a search should single out. They aren't all helpers.
  cut: List<u32> = [],  // Hubs that leave no piece over half the network, if there are such.
}

// The network has to be in one piece, and the partition equitable. If there are no hubs, every node
// is a target.
pub fn find(network: Network, partition: Partition, edit budget: Budget) -> Hubs {
  claim if succeeds { Budget.spend never failed }

  size = network.size()
  budget.spend(size)
  if partition.has_even_cells() { return Hubs { targets: partition.order } }

  // A node stands out by having many arcs, and few others like it. The shift keeps the fraction.
  prominence = List.filled_by(size, node => {
    (network.arcs_of(node).size << 30) / partition.cell_size(partition.cell_of(node))
  })

  var nodes = copy partition.order
  nodes.sort_by_int(node => prominence[node])
  common = prominence[nodes[size - 1 - size / nodes_for_each_hub]]
  if common == prominence[nodes[size - 1]] { return Hubs { targets: partition.order } }

  // The hubs are the fewest nodes from the end that leave no piece over half the network, or else
  // leave far more pieces than there are hubs.
  var rest = Subnetwork { sizes: List.filled(size, 0) }, first_hub = size, first_cut = size
  for place, node in nodes {
    if prominence[node] > common and prominence[node] > prominence[nodes[place - 1]] {
      is_halved = 2 * rest.largest <= size
      if is_halved { first_cut = place }
      if is_halved or rest.piece_count > (size - place).pow(2) { first_hub = place }
    }

    budget.spend(1 + network.arcs_of(node).size)
    rest.add(network, node)
  }

  Hubs { targets: targets_for(nodes[first_hub..], network, partition), cut: nodes[first_cut..] }
}

// A search can't single out helpers, so where all the hubs are those, their neighbours stand in.
fn targets_for(hubs: [u32], network: Network, partition: Partition) -> List<u32> {
  if partition.helpers_among(hubs) < hubs.size { return hubs }
  neighbours = hubs.flat_map(hub => network.arcs_of(hub).map(arc => arc.target))
  if partition.helpers_among(neighbours) < neighbours.size { neighbours } else { partition.order }
}

// Some of a network's nodes, and the pieces that they form.
type Subnetwork {
  pieces: UnionFind = UnionFind.new(),
  sizes: List<Int>,  // For the node that names a piece, its size. It's 0 for a node that's absent.
  piece_count: Int = 0,
  largest: Int = 0,
}

fn Subnetwork.add(edit self, network: Network, node: u32) {
  @sizes[node] = 1
  @piece_count += 1
  for arc in network.arcs_of(node) {
    if @sizes[arc.target] == 0 { continue }
    joined = @sizes[@pieces.find(node)] + @sizes[@pieces.find(arc.target)]
    if @pieces.union(node, arc.target) {
      @sizes[@pieces.find(node)] = joined
      @piece_count -= 1
    }
  }

  @largest = max(@largest, @sizes[@pieces.find(node)])
}
