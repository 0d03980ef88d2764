#!/bin/sh
# Checks that a program whose colours are F64 passes `stet prove`, which proves parts of this
# package again for them. engine/checked_solver.stet says what can go wrong.
set -e
package=$PWD
folder=$(mktemp -d)
trap 'rm -rf "$folder"' EXIT
cd "$folder"
stet new importer tool empty
cd importer
stet add "$package" me/graphform

cat > src/main.stet <<'END'
import me/graphform { Graph }

fn main() {
  var graph = Graph<F64, F64>.undirected()
  for colour in [0.0, -0.0, 2.5, 3.5] { _ = graph.add_node(colour) }
  graph.add_edge(0, 1, 1.0)
  graph.add_relation(:handed, [0, 1, 2, 3], 2.0)

  found = graph.canonicalise()
  Console.print("{graph.relabelled(found.relabelling) == found.form.graph}")
  Console.print("{graph.mirrored().canonicalise().form == found.form.mirrored()}")

  form = graph.canonicalise_with((a, b) => a > b, (a, b) => a > b).form
  Console.print("{form.mirrored_with((a, b) => a > b, (a, b) => a > b) == form}")
}
END

stet prove --time-limit none
