import /tests/families { complete, corona, cycle, paired_copies, plain, product, union, with_hubs }
import /tests/installations { alternate_crews, fat_tree, racks }
import /tests/model { Sketch }
import ./fixtures { encoded, equitable }

fn hubs_of(sketch: Sketch) -> Hubs? {
  arcs = encoded(Sketch { ..sketch, is_directed: false }).network
  var work = Budget.new(1_000_000)
  find(arcs, equitable(arcs, sketch.colours), edit work)
}

fn hub_nodes(sketch: Sketch) -> List<u32> {
  found = hubs_of(sketch) else panic("the graph has no hubs")
  found.nodes.sorted()
}

test "the hubs are the switches, though a rack has more edges, or the racks if they're far fewer" {
  expect hub_nodes(racks(alternate_crews(10), 20)) == [0, 1]
  state = racks(alternate_crews(3), 20, switches: 10)
  expect hub_nodes(state).map(node => state.colours[node]) == [3, 3, 3]
}

test "a fat tree's hubs are its cores" {
  expect hub_nodes(fat_tree(4, [0, 0, 0, 0])) == [0, 1, 2, 3]
}

test "hubs may leave one large piece if they also leave many small ones" {
  sketch = with_hubs(union([cycle(100), plain(10, [])]), 2)
  expect hub_nodes(sketch) == [110, 111]
  expect hubs_of(sketch)?.cut is none
}

test "there are no hubs if no node stands out, or too many do" {
  sketch =
    each(product(cycle(9), complete(3)), corona(cycle(9), plain(2, [])), with_hubs(cycle(20), 2))
  expect hubs_of(sketch) is none
}

// tests/many_choices.tests relies on this to reach the search's look-ahead.
test "paired copies have no hubs" {
  rings = union([cycle(3), cycle(each(4, 20))])
  expect hubs_of(paired_copies(each(8, 12, 16), rings)) is none
}
