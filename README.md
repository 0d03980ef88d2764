# graphform

Gives a coloured graph a canonical form, which is equal to another's exactly when the two graphs are
isomorphic. It also finds generators of the graph's symmetries, and the orbits of its nodes. Graphs
can be directed or undirected, and can have loops and parallel edges.

Add it to a Stet project with `stet add PATH/TO/graphform me/graphform`, and then:

```stet
import me/graphform { Form, Graph }

// The nodes are coloured by Text, and the edges have no colour.
fn chain(atoms: [Str]) -> Graph<Text, ()> {
  var graph = Graph<Text, ()>.undirected()
  for atom in atoms { _ = graph.add_node(atom) }
  for node in 1..atoms.size { graph.add_edge(node - 1, node, ()) }
  graph
}

fn main() {
  var names = Map<Form<Text, ()>, Text>()
  names[chain(["C", "C", "O"]).canonicalise().form] = "ethanol"
  Console.print(names.get(chain(["O", "C", "C"]).canonicalise().form) else "unknown")  // ethanol
  Console.print("{chain(["C", "O", "C"]).canonicalise().orbits}")  // [0, 1, 0]
}
```

demo/main.stet is a longer example, whose colours are a variant.

| Call | What it does |
|-|-|
| `Graph<N, E>.undirected()`, `.directed()` | Makes an empty graph, with node colours N and edge colours E. |
| `add_node(colour)` | Returns the new node's number, counting from 0. |
| `add_edge(from, to, colour)` | Fails with `NoSuchNode` if an end is missing. |
| `canonicalise(work_limit)` | Returns the fields below, for colours that have `<`. The limit is optional. |
| `canonicalise_with(node_before, edge_before, work_limit)` | The same, with your own orderings. |
| `relabelled(relabelling)`, `relabelled_with(relabelling, edge_before)` | Renumbers the nodes and sorts the edges. |

| Field | What it holds |
|-|-|
| `form` | The canonical form. It has `==` and `<`, and is a map key, if its colours are. `form.graph` is the graph itself. |
| `relabelling` | Each node's number in the form, so `graph.relabelled(relabelling) == form.graph`. |
| `generators` | Symmetries of your graph that generate all the others. Each has `image(node)`, and lists its `moves`. |
| `orbits` | For each of your nodes, the smallest node in its orbit. |
| `work` | The steps that the search took. |

An ordering has to be total. One that ties two unequal colours, or a NaN colour, fails with
`:unordered_node_colours` or `:unordered_edge_colours`. One that isn't transitive may go unnoticed,
and give isomorphic graphs different forms. Only compare forms that came from the same orderings and
the same version of this package.

## The work limit
Hard graphs can take exponential time, so a search that needs more than `work_limit` steps fails
with `:work_limit_exceeded`. A step is roughly one visit to a node or an edge, and the default of a
billion takes about 5 to 20 seconds. The count is the same on every run, but depends on how the graph
is numbered. It leaves out the sorting before and after the search. A graph with over 2^30 nodes or
edges fails with `:too_large`.

These times are from bench/main.stet, on one core:

| Graph | Nodes | Edges | Time |
|-|-:|-:|-:|
| Like a small molecule | 30 | 31 | 11 µs |
| Random | 1,000,000 | 3,000,000 | 1.6 s |
| Complete binary tree | 1,048,575 | 1,048,574 | 2.0 s |
| Random, of degree 3 | 50,000 | 75,000 | 0.5 s |
| Cai-Fürer-Immerman | 4,000 | 6,000 | 0.8 s |
| Random Latin square | 400 | 11,400 | 0.8 s |

It's slowest where a deep search keeps meeting nodes that look alike but aren't. A
Cai-Fürer-Immerman graph of 8,000 nodes can exceed the default limit.

## What's proved
The proofs are for Int colours, and for calls that return an answer.
- The form is your graph, renumbered by the returned relabelling, with every colour, direction and
  parallel edge. That the search's order has each node once is checked on every call.
- So two graphs with equal forms are isomorphic (proved.stet).
- `relabelled` renumbers a graph in the same way, and refuses exactly the lists that aren't
  permutations of its nodes.
- An answer's `work` is never over the limit.

## What's only tested
- Isomorphic graphs get equal forms, and a form's edges are sorted. The tests shuffle graphs, compare
  small ones with a model that tries every permutation, and count the forms of all graphs of up to
  six nodes.
- The generators are symmetries and generate them all, and the orbits are exact. Small graphs are
  compared with the model, and the groups of hard ones with their known sizes.
- The search finishes on the graphs above, and fails only when it needs more steps than the limit.
- Building a graph, and the checks on orderings.

Indexes and arithmetic that the compiler couldn't prove are checked as the program runs.
