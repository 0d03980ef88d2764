// Computers and the links between them. These graphs have many symmetries, but none is hard.

import ./families { cycle, union }
import ./model { Sketch }

fn add_node(edit sketch: Sketch, colour: Int) -> Int {
  sketch.colours.push(colour)
  sketch.colours.size - 1
}

// Adds a node, and an edge to it from its owner.
fn add_owned(edit sketch: Sketch, owner: Int, colour: Int) -> Int {
  node = add_node(edit sketch, colour)
  sketch.links.push((owner, node, 0))
  node
}

// Has a rack for each crew of busy workers, which also has idle ones, and a link to each switch.
// Busy workers, idle workers, links, racks and switches have the colours 0 to 4.
pub fn racks(crews: [Sketch], idle: Size, switches: Size = 2) -> Sketch {
  var state = Sketch { is_directed: true, colours: List.filled(switches, 4), links: [] }
  for crew in crews {
    rack = add_node(edit state, 3)
    for switch in 0..switches {
      link = add_owned(edit state, rack, 2)
      state.links.push((link, switch, 0))
    }

    for _ in 0..idle { _ = add_owned(edit state, rack, 1) }
    busy = crew.colours.map(_ => add_owned(edit state, rack, 0))
    for (from, to, colour) in crew.links { state.links.push((busy[from], busy[to], colour)) }
  }

  state
}

// One cycle of six and two cycles of three in turn, which refinement can't tell apart.
pub fn alternate_crews(count: Size) -> List<Sketch> {
  List.filled_by(count, i => if i % 2 == 0 { cycle(6) } else { union([cycle(3), cycle(3)]) })
}

// Each client has a request to each server, which is a relation of this kind. The clients come
// first and have the colour 0, and the servers have 1.
pub fn requests(clients: Size, servers: Size, kind: Int) -> Sketch {
  var state = Sketch { colours: List.filled(clients, 0) + List.filled(servers, 1), links: [] }
  for client in 0..clients {
    for server in clients..clients + servers { state.relations.push((kind, [client, server], 0)) }
  }

  state
}

// Each pod has an upper switch for each group of cores. The other numbers are for each group, each
// pod and each lower switch.
pub data FatTree { groups: Size, pods: Size, cores: Size, lowers: Size, hosts: Size }

// Cores, upper switches, lower switches and hosts have the colours 0 to 3.
pub fn FatTree.sketch(self) -> Sketch {
  var tree = Sketch { colours: List.filled(@groups * @cores, 0), links: [] }
  for _ in 0..@pods {
    uppers = List.filled_by(@groups, _ => add_node(edit tree, 1))
    for core in 0..@groups * @cores { tree.links.push((core, uppers[core / @cores], 0)) }
    for _ in 0..@lowers {
      lower = add_node(edit tree, 2)
      for upper in uppers { tree.links.push((upper, lower, 0)) }
      for _ in 0..@hosts { _ = add_owned(edit tree, lower, 3) }
    }
  }

  tree
}

// The usual fat tree, with a colour for each layer.
pub fn fat_tree(ports: Size, colours: [Int]) -> Sketch {
  half = ports / 2
  recoloured(
    FatTree { groups: half, pods: ports, cores: half, lowers: half, hosts: half }.sketch(),
    colours,
  )
}

pub fn recoloured(sketch: Sketch, colours: [Int]) -> Sketch {
  Sketch { ..sketch, colours: sketch.colours.map(colour => colours[colour]) }
}
