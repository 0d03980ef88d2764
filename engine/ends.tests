import /tests/families { plain }
import /tests/model { Sketch }
import ./fixtures { ends_of }

test "a node's ends are sorted, and show the direction of each edge" {
  sketch = plain(4, [(2, 0, 1), (0, 1, 3), (0, 0, 2), (0, 1, 0)])
  directed = ends_of(Sketch { ..sketch, is_directed: true })
  expect directed.at(0).map(arc => (arc.target, arc.kind))
    == [(0, 4), (0, 5), (1, 0), (1, 6), (2, 3)]
  expect directed.size() == 4 and directed.at(3).is_empty()
  expect ends_of(sketch).at(1).map(arc => (arc.target, arc.kind)) == [(0, 0), (0, 6)]
}
