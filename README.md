# graphform

Gives a coloured graph a canonical form, which is equal to another's exactly when the two graphs are
isomorphic. It also finds generators of the graph's symmetries, and the orbits of its nodes. Graphs
can be directed or undirected, and can have loops, parallel edges and relations among several nodes.

Add it to a Stet project with `stet add PATH/TO/graphform me/graphform`, and then:

```stet
import me/graphform { Form, Graph }

// The nodes are coloured by Text, and the edges have no colour.
fn chain(atoms: [Str]) -> Graph<Text, ()> {
  var graph = Graph<Text, ()>.undirected()
  for atom in atoms { _ = graph.add_node(atom) }
  for node in 1..atoms.size { graph.add_edge(node - 1, node, ()) }
  graph
}

fn main() {
  var names = Map<Form<Text, ()>, Text>()
  names[chain(["C", "C", "O"]).canonicalise().form] = "ethanol"
  Console.print(names.get(chain(["O", "C", "C"]).canonicalise().form) else "unknown")  // ethanol
  Console.print("{chain(["C", "O", "C"]).canonicalise().orbits}")  // [0, 1, 0]
}
```

demo/main.stet is a longer example, whose colours are a variant.

| Call | What it does |
|-|-|
| `Graph<N, E>.undirected()`, `.directed()` | Makes an empty graph, with colours N for nodes, and E for edges and relations. |
| `add_node(colour)` | Returns the new node's number, counting from 0. |
| `add_edge(from, to, colour)` | Fails with `NoSuchNode` if an end is missing. |
| `add_relation(kind, nodes, colour)` | Fails with `NoSuchNode` for the first missing node, and otherwise with `InvalidHandedRelation` if a handed one doesn't have exactly four different nodes. |
| `canonicalise(work_limit)` | Returns the fields below, for colours that have `<`. The limit is optional. |
| `canonicalise_with(node_before, edge_before, work_limit)` | The same, with your own orderings. |
| `relabelled(relabelling)`, `relabelled_with(relabelling, edge_before)` | Renumbers the nodes, and sorts the edges and relations. |
| `mirrored()` | Returns the graph's mirror image. It never fails. |
| `form.mirrored(work_limit)`, `form.mirrored_with(node_before, edge_before, work_limit)` | Returns the form of the mirror image. The limit is optional. |

| Field | What it holds |
|-|-|
| `form` | The canonical form. It has `==` and `<`, and is a map key, if its colours are. `form.graph` is the graph itself. |
| `relabelling` | Each node's number in the form, so `graph.relabelled(relabelling) == form.graph`. |
| `generators` | Symmetries of your graph that generate all the others. Each has `image(node)`, and lists its `moves`. |
| `orbits` | For each of your nodes, the smallest node in its orbit. |
| `work` | The steps that the search took. |

An ordering has to be total. If it ties two of the graph's unequal colours or goes round in a circle,
or a colour is NaN, canonicalising fails with `:unordered_node_colours` or `:unordered_edge_colours`.
Relations' colours count as edge colours, and the two are checked together.
Two faults can go unnoticed, and give isomorphic graphs different forms, or orbits that are too small:
- an ordering that isn't transitive, in a graph with over 64 distinct node colours or edge colours
- an ordering that tells equal colours apart, as one that reads a Set's members unsorted does

Only compare forms that came from the same orderings and the same version of this package.
`relabelled` and `relabelled_with` don't check the ordering.

**This version gives some graphs other forms than earlier ones did, so a catalogue has to be rebuilt.**

## Relations
A relation has a kind, a list of nodes and a colour. Its kind says which lists mean the same:

| `RelationKind` | Lists that mean the same |
|-|-|
| `:sequence` | Only the very same list. |
| `:set` | The list in any order. |
| `:ring` | The list rotated, but not reversed. |
| `:handed` | The list of four different nodes, after an even number of swaps of two places. |

The first three may have any length, even zero, and a repeated node counts each time. A relation
that's added twice counts twice. It's never the same as an edge, or as one of another kind, and
whether the graph is directed has no bearing on it.

A handed relation tells a molecule from its mirror image, and a sequence can be a model checker's
message:

```stet
import me/graphform { Form, Graph }

// Carbon 0 has four different neighbours. Seen from the first listed, the rest go clockwise.
fn halomethane(neighbours: [Int]) -> Graph<Text, ()> {
  var graph = Graph<Text, ()>.undirected()
  for atom in ["C", "H", "F", "Cl", "Br"] { _ = graph.add_node(atom) }
  for node in 1..=4 { graph.add_edge(0, node, ()) }
  graph.add_relation(:handed, neighbours, ())
  graph
}

// Five processes, and a message in flight from one to another about a third.
fn state(from: Int, to: Int, about: Int) -> Graph<(), Text> {
  var graph = Graph<(), Text>.directed()
  for _ in 0..5 { _ = graph.add_node(()) }
  graph.add_relation(:sequence, [from, to, about], "suspect")
  graph
}

fn main() {
  molecule = halomethane([1, 2, 3, 4]).canonicalise().form
  Console.print("{halomethane([2, 1, 3, 4]).canonicalise().form == molecule}")  // false: mirrored
  Console.print("{halomethane([2, 3, 1, 4]).canonicalise().form == molecule}")  // true: turned

  // Is a molecule's mirror image in the catalogue already?
  var catalogue = Map<Form<Text, ()>, Text>()
  catalogue[molecule] = "left"
  Console.print(catalogue.get(molecule.mirrored()) else "unknown")  // unknown
  catalogue[halomethane([2, 1, 3, 4]).canonicalise().form] = "right"
  Console.print(catalogue.get(molecule.mirrored()) else "unknown")  // right

  found = state(0, 1, 2).canonicalise()
  Console.print("{state(4, 0, 3).canonicalise().form == found.form}")  // true
  Console.print("{found.orbits}")  // [0, 1, 2, 3, 3]
  for relation in found.form.graph.relations {
    Console.print("{relation.kind()} of {relation.nodes.size}: {relation.colour}")
  }
}
```

`graph.relations` lists them as they were added, each with `kind()`, `nodes` and `colour`. In a form
or a relabelled graph, each is written as the least list that means the same, and they're sorted by
kind in the order above, then by list, then by colour.

## Mirror images
`graph.mirrored()` swaps the first two places of every handed relation, and changes nothing else:
every node keeps its number, and the edges and relations keep their order. Your graph stays as it
was, unless its colours can't be copied. Then it moves into the result, and mirroring that gives it
back.

`form.mirrored()` is the form of the mirror image, so it equals `form` exactly when the molecule is
its own mirror image.
- **Use the orderings that made the form,** so one from `canonicalise_with` needs `mirrored_with`.
  Orderings that put any two of the form's node colours in another order, or any two of its edges'
  and relations' colours, fail with `:different_orderings`, whatever the work limit. One that isn't
  total is refused first. Orderings that agree on the form's colours count as the same.
- **It may renumber the nodes,** since it's canonical. That happens even in a molecule with no
  symmetry, such as butan-2-ol. To carry your notes over, call `form.graph.mirrored().canonicalise()`,
  whose `relabelling` gives each node's number in the mirrored form.
- **It searches again,** and can fail as `canonicalise` does. It may take more steps or fewer than the
  form did. A form with no handed relation is returned as it is, with no search, and never fails.

## The work limit
Hard graphs can take exponential time, so a search that needs more than `work_limit` steps fails
with `:work_limit_exceeded`. A step is roughly one visit to a node or an edge. The count is the same
on every run, but depends on how the graph is numbered. It includes searching relations and checking
the generators, and leaves out the sorting before and after the search.

The default of a billion takes about 5 to 200 seconds, and for most graphs no more than about 30. The
slow end is reached by sparse graphs with hundreds of thousands of nodes or more that all look alike
and are joined at random, since nearly every step then waits for memory. Two rings through 400,000 or
4,000,000 nodes, one of them shuffled, take 100 to 150 seconds to fail, and a random graph of degree 3
with 4,000,000 nodes takes 90.

A graph with over 2^30 nodes or edges fails with `:too_large`. Each relation counts towards both, by
the length k of its list:

| Kind | Nodes | Edges |
|-|-:|-:|
| Sequence or set | 1 | k + 1 |
| Ring | k | 2k + 1 |
| Handed | 6 | 25 |

These times are from the programs in bench/, on one core:

| Graph | Nodes | Edges | Time |
|-|-:|-:|-:|
| Like a small molecule | 30 | 31 | 11 µs |
| Random | 1,000,000 | 3,000,000 | 1.3 s |
| Complete binary tree | 1,048,575 | 1,048,574 | 2.2 s |
| Random, of degree 3 | 50,000 | 75,000 | 0.6 s |
| Cai-Fürer-Immerman | 4,000 | 6,000 | 1.1 s |
| Random Latin square | 400 | 11,400 | 1.0 s |
| Cycle of 100,000 handed carbons | 300,000 | 300,000 | 2.7 s |
| One set of all the nodes | 1,000,000 | 0 | 1.2 s |
| 2,000 look-alike racks on two switches | 58,002 | 72,000 | 0.3 s |
| 20,000 clients, with a sequence for each of two servers | 20,002 | 0 | 0.2 s |
| Fat tree of 48 ports | 30,528 | 82,944 | 1.3 s |

Where a few hubs, such as servers or switches, hold many parts together, the work is roughly in
proportion to the graph's size times the number of hubs. These kinds of graph are slow:
- **A deep search that keeps meeting nodes that look alike but aren't.** A Cai-Fürer-Immerman graph of
  8,000 nodes can exceed the default limit.
- **A large graph whose nodes all look alike, with little or no symmetry.** A random one of degree 3
  with 600,000 nodes exceeds the limit. So do two rings through just 8,000 nodes, if they're the same
  but for one swap.
- **Many like hubs that share many like parts.** 20,000 clients of 30 servers are answered, and so is
  a fat tree of 96 ports. With 50 servers or 100 ports they exceed the limit, and so does the product
  of two stars of 300.
- **Deeply nested symmetries.** A tree in which every inner node is handed and has like branches takes
  75 million steps at 1,457 nodes, and each level more multiplies that by about 9. The product of two
  complete binary trees of 255 nodes takes over 300 million.

There's no separate limit on memory. A search keeps every symmetry that it finds, and on a large graph
can use over a gigabyte before the default limit stops it.

## What's proved
The proofs show that a match is never a false one. That no match is missed is only tested: that
isomorphic graphs get equal forms, that a lookup finds a mirror image that's there, and that no
symmetry is left out. Nor is it proved that a graph gets an answer: even an easy one may run out of
steps.

The proofs are for Int colours, and for their `<` unless they say otherwise. They say nothing about a
call that panics, and they rely on the claims of Stet's own libraries. The laws about several calls
are in proved.stet.

Building a graph:
- `add_node`, `add_edge` and `add_relation` add exactly what you ask for, and change nothing else.
- An edge or a relation is refused exactly when one of its nodes is missing, or it's a handed relation
  without four different nodes. The graph then stays as it was. A relation's `NoSuchNode` names the
  first missing node.

Forms and orbits:
- The form is your graph, renumbered by the returned relabelling, with every colour, direction,
  parallel edge and relation, and nothing more. So two graphs with equal forms are isomorphic.
- A form's edges and relations are sorted, and `graph.relabelled(relabelling) == form.graph`.
- In a form, each relation is written as the least list that means the same. Two lists are written
  alike exactly when they mean the same. One swap in a handed relation always changes its meaning, and
  a second restores it.
- `relabelled` refuses exactly the lists that don't have each node once. Its result doesn't depend on
  the order in which the edges and relations were added, or on how a relation was written.
- Two nodes share an orbit exactly when the returned generators can carry one to the other, so never
  unless some symmetry does. Each orbit is named by its smallest node.

Mirror images:
- A graph's mirror image differs from it only by the swap in each handed relation, and asking for it
  never panics. Mirroring a graph twice gives it back.
- A graph is `==` to its mirror image exactly when it has no handed relation. So to ask whether a
  molecule is its own mirror image, compare forms and not graphs.
- Looking up a form's mirror image never finds the wrong molecule: any graph that has that form is
  isomorphic to your graph's mirror image.
- A form's mirror image is sorted and written as any form is. For a form from `canonicalise`, it only
  fails for the work limit or for size. A form with no handed relation always gets itself back.
- A form with a handed relation is never mirrored with two of its colours in another order than the
  one that made it. This holds for every total order of Int colours.

The work limit:
- The search starts with exactly the steps that you allow, and never gives an answer if it runs out.
  `canonicalise` only fails for that, or because the graph is too large.
- An answer's `work` is never over the limit. That it's the steps that were taken is only tested.
- Three of the search's main loops count a step for each neighbour that they visit. That the rest of
  its work is counted, so that the limit bounds the time, is only tested.

## What's checked on every call
The search itself isn't proved. These parts of its answer are checked, for every type of colour, and
the call panics if one is wrong. Only a bug in this package could cause that. Nothing checks that the
form is the canonical one, or that no generator is missing.
- Each generator maps your graph onto itself, relations included, and moves only your nodes. For Int
  colours, it's proved that this check lets no wrong generator through.
- The relabelling gives each node a number of its own.
- Indexes and arithmetic that the compiler couldn't prove.

The check on generators visits the edges and relations of each node that they move. Without relations,
it adds up to about a tenth to most of the benchmark's times, and doubles that of a dense graph with
hundreds of large generators.

## What's only tested
- Isomorphic graphs get equal forms. The tests shuffle graphs, compare small ones with a model that
  tries every permutation, and count the forms of all graphs of up to six nodes.
- The generators generate all the symmetries, and so no orbit is too small. Small graphs are compared
  with that model. Hard ones of up to about 60 nodes, which mix colours, loops, parallel edges and
  directions, are compared with a backtracking model. Larger ones have groups of known sizes.
- Both of those for graphs with relations. Small ones are compared with the model that tries every
  permutation, and ones of up to about 40 nodes with a graph that spells the relations out as edges.
- A form's mirror image is the form of the mirrored graph, and mirroring it again gives the form back.
  Both rest on isomorphic graphs getting equal forms.
- Your own orderings make equal forms, and can mirror each other's, if they agree on a graph's colours.
  If they don't, the failure is `:different_orderings`, whatever the work limit.
- Some hundreds of graphs' forms are pinned, so that a change to them is noticed.
- No generator is the identity, and they're fewer than the nodes.
- The limit bounds the time. test/work.py measures what the search really does for each step that it
  counts, on graphs that stress its different parts, and other tests pin the counts. slow/limit.py,
  which the gate doesn't run, times the default limit against the range above.
- Racks, clients of servers and fat trees take polynomial work. The tests draw their shapes,
  numberings and orders of colours.
- The checks above never panic, and the search finishes on the benchmark's graphs.
- Colours of other types, your own orderings, and the refusal of one that isn't total.

A graph with one node too many is tested to fail with `:too_large`, with and without relations. No
test has too many edges, or a graph that's just within the limits, since those need many gigabytes.
