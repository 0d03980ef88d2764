// Turns the tests' sketches into what the engine works on. Their colours serve as their ranks.

import /tests/model { Sketch }
import ./budget { Budget }
import ./ends { Ends }
import ./network { Encoded, Network, RankedEdge }
import ./partition { Partition }

pub fn narrow(numbers: [Int]) -> List<u32> { numbers.map(number => u32(number)) }

pub fn ends_of(sketch: Sketch) -> Ends {
  edges = sketch.links.map(((from, to, rank)) => RankedEdge {
    from: u32(from),
    to: u32(to),
    rank: u32(rank),
  })

  Ends.new(sketch.is_directed, sketch.colours.size, edges)
}

// It leaves out the nodes' colours, so the classes only tell their loops apart.
pub fn encoded(sketch: Sketch) -> Encoded {
  network.encode(List.filled(sketch.colours.size, u32(0)), ends_of(sketch))
}

// The nodes of the greatest classes can be helpers.
pub fn equitable(arcs: Network, classes: [Int], helpers: Size = 0) -> Partition {
  var result = Partition.new(classes, helpers), work = Budget.new(1_000_000)
  result.refine(arcs, edit work)
  result
}
