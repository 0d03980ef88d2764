import /tests/families { cycle, with_hubs }
import /tests/installations { alternate_crews, racks }
import /tests/model { Sketch, identity }
import ./fixtures { encoded, equitable }

// The nodes of the greatest colours can be helpers.
fn targets_of(sketch: Sketch, helpers: Size = 0) -> List<u32> {
  arcs = encoded(Sketch { ..sketch, is_directed: false }).network
  partition = equitable(arcs, sketch.colours, helpers)
  var work = Budget.new(1_000_000)
  targets_for(hubs.find(arcs, partition, edit work), arcs, partition).sorted()
}

test "a search singles out the hubs" { expect targets_of(racks(alternate_crews(10), 20)) == [0, 1] }

test "any node will do if there are no hubs" {
  sketch = with_hubs(cycle(20), 2)
  expect targets_of(sketch).map(node => Int(node)) == identity(22)
}

test "hubs that are helpers give way to their neighbours" {
  state = racks(alternate_crews(10), 20)
  expect targets_of(state, helpers: 2).map(node => state.colours[node]) == List.filled(20, 2)
}

test "any node will do if the hubs and their neighbours are all helpers" {
  state = racks(alternate_crews(10), 20)
  helpers = state.colours.count(colour => colour >= 2)
  expect targets_of(state, helpers).size == state.colours.size
}
