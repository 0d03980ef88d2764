import /tests/families { complete, corona, cycle, plain, product, union, with_hubs }
import /tests/installations { alternate_crews, fat_tree, racks }
import /tests/model { Sketch }
import ./ends { Ends }
import ./network { RankedEdge }

// The nodes of the greatest colour can be helpers.
fn targets_of(sketch: Sketch, helpers: Size = 0) -> List<u32> {
  edges = sketch.links.map(((from, to, _)) => RankedEdge { from: u32(from), to: u32(to), rank: 0 })
  ends = Ends.new(false, sketch.colours.size, edges)
  arcs = network.encode(List.filled(sketch.colours.size, u32(0)), ends).network
  var partition = Partition.new(sketch.colours, helpers), work = Budget.new(1_000_000)
  partition.refine(arcs, edit work)
  find(arcs, partition, edit work).targets.sorted()
}

test "the hubs are the switches, though a rack has more edges, or the racks if they're far fewer" {
  expect targets_of(racks(alternate_crews(10), 20)) == [0, 1]
  state = racks(alternate_crews(3), 20, switches: 10)
  expect targets_of(state).map(node => state.colours[node]) == [3, 3, 3]
}

test "a fat tree's hubs are its cores" {
  expect targets_of(fat_tree(4, [0, 0, 0, 0])) == [0, 1, 2, 3]
}

test "hubs may leave one large piece if they also leave many small ones" {
  sketch = with_hubs(union([cycle(100), plain(10, [])]), 2)
  expect targets_of(sketch) == [110, 111]
}

test "any node will do if none stands out, or too many do" {
  sketch =
    each(product(cycle(9), complete(3)), corona(cycle(9), plain(2, [])), with_hubs(cycle(20), 2))
  expect targets_of(sketch).size == sketch.colours.size
}

test "hubs that are helpers give way to their neighbours" {
  state = racks(alternate_crews(10), 20)
  expect targets_of(state, helpers: 2).map(node => state.colours[node]) == List.filled(20, 2)
}
