// The form of graph that the search works on. It has no loops, and all the edges between two nodes
// are merged into one arc in each direction. An arc's kind stands for their colours and directions.

import ./ends { Ends }

pub data Arc { target: u32, kind: u32 }

// The arcs of each node are `arcs[starts[node]..starts[node + 1]]`. Every arc has a partner that
// runs the other way, and the kind of one determines the kind of the other.
pub type Network { starts: List<u32>, pub readonly arcs: List<Arc> }

// Nodes, arcs and kinds are numbered in 32 bits. There are at most three kinds for each edge.
pub const max_size = 1 << 30

pub fn Network.new() -> Network { Network { starts: [0], arcs: [] } }

pub fn Network.add_node(edit self, arcs: [Arc]) {
  @arcs.extend(arcs)
  @starts.push(u32(@arcs.size))
}

pub fn Network.size(self) -> Size { @starts.size - 1 }

pub fn Network.arcs_of(self, node: Int) -> [Arc] { @arcs[@starts[node]..@starts[node + 1]] }

// The nodes `from..to` as a network of their own. The targets of their arcs are left as they are.
pub fn Network.rows(self, from: Int, to: Int) -> Network {
  offset = @starts[from]
  Network { starts: @starts[from..to + 1].map(at => at - offset), arcs: @arcs[offset..@starts[to]] }
}

// An edge whose colour has been replaced by its rank.
pub data RankedEdge { from: u32, to: u32, rank: u32 }

// Two nodes have the same class if they have the same colour and the same loops. Neither classes
// nor kinds depend on how the nodes are numbered.
pub data Encoded { network: Network, classes: List<Int> }

pub fn encode(node_ranks: [u32], ends: Ends) -> Encoded {
  network = merge_parallel(ends)

  var result = Encoded { network: Network.new(), classes: [] }, row = List<Arc>()
  for node, rank in node_ranks {
    var class = Int(rank) << 32
    row.clear()
    for arc in network.arcs_of(node) {
      if arc.target == node { class += Int(arc.kind) + 1 } else { row.push(arc) }
    }

    result.network.add_node(row)
    result.classes.push(class)
  }

  result
}

// Replaces each bundle of arcs that have the same ends by one arc, whose kind stands for the
// bundle.
fn merge_parallel(ends: Ends) -> Network {
  first_free_kind = (ends.arcs.max_by(arc => arc.kind)?.kind else 0) + 1
  var merged = Network.new(), row = List<Arc>()
  var bundles = Map<List<u32>, u32>(), bundle = List<u32>()
  for node in 0..ends.size() {
    arcs = ends.at(node)
    row.clear()
    for i, arc in arcs {
      bundle.push(arc.kind)
      if i + 1 < arcs.size and arcs[i + 1].target == arc.target { continue }
      unused = first_free_kind + u32(bundles.size)
      kind = if bundle.size == 1 { arc.kind } else { bundles.get_or_insert(bundle, unused) }
      row.push(Arc { target: arc.target, kind })
      bundle.clear()
    }

    merged.add_node(row)
  }

  // The bundles were numbered as they were met, which depends on the numbering of the nodes.
  var final_kinds = List.filled(bundles.size, u32(0))
  for rank, entry in bundles.entry_list().sorted_by(entry => entry.key[..]) {
    final_kinds[entry.value - first_free_kind] = first_free_kind + u32(rank)
  }

  for edit arc in merged.arcs {
    if arc.kind >= first_free_kind { arc.kind = final_kinds[arc.kind - first_free_kind] }
  }

  merged
}

// Returns the arcs that the network would have if its nodes were numbered by their place in
// `order`, with each row sorted. Among orders that have the same degrees in the same places,
// certificates are equal exactly when the renumbered networks are.
pub fn Network.certificate(self, order: [u32]) -> List<u64> {
  var next_slot = List.filled(order.size, u32(0)), slot: u32 = 0
  for node in order {
    next_slot[node] = slot
    slot += @starts[node + 1] - @starts[node]
  }

  // Each arc is listed in the row of its target, so the rows come out sorted.
  var result = List.filled(@arcs.size, u64(0))
  for place, node in order {
    for arc in @arcs_of(node) {
      result[next_slot[arc.target]] = (u64(place) << 32) | u64(arc.kind)
      next_slot[arc.target] += 1
    }
  }

  result
}
