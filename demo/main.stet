// A catalogue that spots duplicate molecules, however their atoms are numbered.

import graphform { Canonical, Form, Graph }

type Element = carbon | oxygen

// A bond has its two atoms, and its order as a colour. Hydrogen atoms are left out.
data Molecule { name: Text, atoms: List<Element>, bonds: List<(Int, Int, Int)> }

fn analyse(molecule: Molecule) -> Canonical<Element, Int> {
  var graph = Graph<Element, Int>.undirected()
  for atom in molecule.atoms { _ = graph.add_node(atom) }
  for (a, b, order) in molecule.bonds { graph.add_edge(a, b, order) }

  // A variant has no <, so we say how to order the colours.
  graph.canonicalise_with((a, b) => a.name < b.name, (a, b) => a < b)
}

fn main() {
  molecules = [
    Molecule { name: "ethanol", atoms: [:carbon, :carbon, :oxygen], bonds: [(0, 1, 1), (1, 2, 1)] },
    Molecule { name: "ethanal", atoms: [:carbon, :carbon, :oxygen], bonds: [(0, 1, 1), (1, 2, 2)] },
    Molecule { name: "ether", atoms: [:carbon, :oxygen, :carbon], bonds: [(0, 1, 1), (1, 2, 1)] },
    Molecule { name: "alcohol", atoms: [:oxygen, :carbon, :carbon], bonds: [(2, 0, 1), (1, 2, 1)] },
  ]

  var catalogue = Map<Form<Element, Int>, Text>()
  for molecule in molecules {
    found = analyse(molecule)
    if catalogue.get(found.form) is some(earlier) {
      Console.print("{molecule.name} is the same as {earlier}")
      continue
    }

    catalogue[found.form] = molecule.name
    Console.print("{molecule.name} is new, and its atoms' orbits are {found.orbits}")
    for generator in found.generators {
      moves = generator.moves.map(move => "{move.from} to {move.to}")
      Console.print("  a symmetry moves {moves.join(", ")}")
    }
  }
}
