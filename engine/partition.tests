import random
import /tests/families { random_cubic, random_regular }
import /tests/model { Sketch }
import ./fixtures { encoded, equitable }

const size = 9

type Member = u32 where it < size
type Link { from: Member, to: Member, is_red: Bool }

fn network_of(is_directed: Bool, drawn: [Link]) -> Network {
  links = drawn.map(link => (Int(link.from), Int(link.to), Int(link.is_red)))
  encoded(Sketch { is_directed, colours: List.filled(size, 0), links }).network
}

fn refined(arcs: Network) -> Partition { equitable(arcs, List.filled(arcs.size(), 0)) }

// Individualises a node unless it's alone already, and returns the fingerprints.
fn Partition.single_out(edit self, arcs: Network, node: u32) -> List<u64> {
  var fingerprints = List<u64>(), work = Budget.new(1_000_000)
  if @cell_size(@cell_of(node)) > 1 { @individualise(node) }
  while @refine_step(arcs, edit work) is some(fingerprint) { fingerprints.push(fingerprint) }
  fingerprints
}

fn Partition.all_cells(self) -> List<Int> { List.filled_by(size, node => Int(@cell_of(node))) }

// A plain version of refinement. It names each class by its smallest node.
fn coarsest_equitable(arcs: Network, start: [Int]) -> List<Int> {
  var classes = start.list()
  for _ in 0..size {
    views = List.filled_by(
      size,
      node => (
        classes[node],
        arcs.arcs_of(node).map(arc => (classes[arc.target], arc.kind)).sorted(),
      ),
    )
    classes = views.map(view => views.find(view) else panic("it's in the list"))
  }

  classes
}

fn by_smallest_node(cells: [Int]) -> List<Int> {
  cells.map(cell => cells.find(cell) else panic("it's in the list"))
}

test "refinement finds the coarsest equitable partition" (
  is_directed: Bool,
  links: List<Link>,
  node: Member,
) {
  arcs = network_of(is_directed, links)
  var partition = refined(arcs), classes = List.filled(size, 0)
  expect by_smallest_node(partition.all_cells()) == coarsest_equitable(arcs, classes)

  _ = partition.single_out(arcs, node)
  classes[node] = 1
  expect by_smallest_node(partition.all_cells()) == coarsest_equitable(arcs, classes)
}

test "cells and fingerprints don't depend on the numbering" (
  is_directed: Bool,
  links: List<Link>,
  node: Member,
) {
  arcs = network_of(is_directed, links)
  mirrored_arcs = network_of(is_directed, links.map(link => Link {
    ..link,
    from: size - 1 - link.from,
    to: size - 1 - link.to,
  }))

  var plain = refined(arcs), mirrored = refined(mirrored_arcs)
  expect plain.single_out(arcs, node) == mirrored.single_out(mirrored_arcs, size - 1 - node)
  expect plain.all_cells() == mirrored.all_cells().reversed()
}

// For each position, its node's cell, and the cells that its arcs reach.
fn Partition.outline(self, arcs: Network) -> List<(u32, List<(u32, u32)>)> {
  @order.map(
    node => (
      @cell_of(node),
      arcs.arcs_of(node).map(arc => (@cell_of(arc.target), arc.kind)).sorted(),
    )
  )
}

fn expect_no_false_ties(sketch: Sketch) {
  // Two more nodes stay in one cell, as the rest of a larger graph would, so refinement finishes.
  count = sketch.colours.size
  arcs = encoded(Sketch { ..sketch, colours: sketch.colours + [0, 0] }).network
  start = refined(arcs)
  results = List.filled_by(count, node => {
    var partition = copy start
    fingerprints = partition.single_out(arcs, u32(node))
    (fingerprints, partition.outline(arcs))
  })

  for a in 0..count {
    for b in 0..a {
      if start.cell_of(a) != start.cell_of(b) { continue }
      expect (results[a].0 == results[b].0) == (results[a].1 == results[b].1)
    }
  }
}

// Each tie between unlike children can double the search.
test "fingerprints are equal exactly when refinement can't tell two nodes apart" (seed: u32) {
  var rng = random.new(seed)
  for count in 4..20 by 2 {
    expect_no_false_ties(random_cubic(count, edit rng))
    expect_no_false_ties(Sketch {
      ..random_regular(count, 4, edit rng),
      is_directed: rng.below(2) == 0,
    })
  }
}

test "restoring brings the old cells back" (links: List<Link>, nodes: List<Member>) {
  arcs = network_of(false, links)
  var partition = refined(arcs)
  before = copy partition
  for node in nodes { _ = partition.single_out(arcs, node) }
  partition.restore(before.mark())
  expect partition.all_cells() == before.all_cells() and partition.cell_count == before.cell_count
  for cell in before.all_cells() {
    expect partition.members(cell).sorted() == before.members(cell).sorted()
  }
}

test "classes become cells in ascending order" {
  partition = Partition.new([7, -2, 7, 0])
  expect partition.members(0) == [1] and partition.members(1) == [3]
  expect partition.members(2) == [0, 2] and not partition.is_discrete()
}
