// What happens when the caller's ordering isn't one.

import ./model { Sketch }

// Rock, paper and scissors.
fn is_beaten_by(a: Int, b: Int) -> Bool { (a + 1) % 3 == b }

test "an ordering that goes round in a circle is refused" {
  colours = each([0, 1, 2, 0], [0, 0, 1, 2])
  nodes = Sketch { colours: colours.list(), links: [] }.graph()
  expect nodes.canonicalise_with(is_beaten_by, (a, b) => a < b) fails :unordered_node_colours

  loops = Sketch { colours: [0], links: colours.map(colour => (0, 0, colour)) }.graph()
  expect loops.canonicalise_with((a, b) => a < b, is_beaten_by) fails :unordered_edge_colours
}
