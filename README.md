# graphform

This Stet package tells you whether two graphs are the same apart from how their nodes are numbered.
Such graphs are called isomorphic.

The same molecule can be entered with its atoms in any order, and a model checker can reach the same
state with its processes swapped. `==` takes those for different graphs, and testing a new graph
against every one that you've stored is slow. So this package renumbers a graph in a standard way. The
result is its *canonical form*, and two graphs have equal forms exactly when they're isomorphic. A form
can be a map's key, so one lookup tells you whether you've seen a graph before.

The package also finds a graph's *symmetries*, which are the renumberings that leave it as it is, and
its *orbits*, which are the groups of nodes that those can interchange.

Graphs can be directed or undirected, and can have loops, parallel edges and relations among several
nodes. Each node, edge and relation has a *colour*, which is a label of any type that you can order.

## Spotting a duplicate
Add the package to a Stet project with `stet add PATH/TO/graphform me/graphform`. Put this program in
src/main.stet, and start it with `stet run`:

```stet
import me/graphform { Form, Graph }

// The nodes are coloured by Text, and the edges have no colour.
fn chain(atoms: [Str]) -> Graph<Text, ()> {
  var graph = Graph<Text, ()>.undirected()
  for atom in atoms { _ = graph.add_node(atom) }
  for node in 1..atoms.size { graph.add_edge(node - 1, node, ()) }
  graph
}

fn main() {
  var names = Map<Form<Text, ()>, Text>()
  names[chain(["C", "C", "O"]).canonicalise().form] = "ethanol"

  backwards = chain(["O", "C", "C"]).canonicalise()
  Console.print("O-C-C is {names.get(backwards.form) else "unknown"}")

  ether = chain(["C", "O", "C"]).canonicalise()
  Console.print("C-O-C is {names.get(ether.form) else "unknown"}")
  Console.print("its orbits are {ether.orbits}")
}
```

It finds ethanol although the atoms were added backwards. The last line says that the two carbons of
C-O-C, nodes 0 and 2, are interchangeable:

```text
O-C-C is ethanol
C-O-C is unknown
its orbits are [0, 1, 0]
```

demo/main.stet is a longer example, whose colours are a variant.

Only compare forms that came from the same version of this package, and from the same orderings of
their colours.
**This version gives some graphs other forms than earlier ones did, so an older catalogue has to be
rebuilt.**

## The calls
| Call | What it does |
|-|-|
| `Graph<N, E>.undirected()`, `.directed()` | Makes an empty graph, with colours N for nodes, and E for edges and relations. |
| `add_node(colour)` | Adds a node, and returns its number, counting from 0. |
| `add_edge(from, to, colour)` | Adds an edge. It fails with `NoSuchNode` if an end is missing. |
| `add_relation(kind, nodes, colour)` | Adds a relation. It fails with `NoSuchNode` for the first missing node, and otherwise with `InvalidHandedRelation` if a handed one doesn't have exactly four different nodes. |
| `canonicalise(work_limit)` | Returns the fields below, for colours that have `<`. The limit is optional. |
| `canonicalise_with(node_before, edge_before, work_limit)` | Does the same with your own orderings. |
| `relabelled(relabelling)`, `relabelled_with(relabelling, edge_before)` | Renumbers the nodes, and sorts the edges and relations. |
| `mirrored()` | Returns the graph's mirror image. It never fails, whatever the colours. |
| `form.mirrored(work_limit)`, `form.mirrored_with(node_before, edge_before, work_limit)` | Returns the form of the mirror image. The limit is optional. |

| Field | What it holds |
|-|-|
| `form` | The canonical form. It has `==` and `<`, and is a map key, if its colours are. `form.graph` is the graph itself. |
| `relabelling` | Each node's number in the form, so `graph.relabelled(relabelling) == form.graph`. |
| `generators` | Symmetries of your graph that generate all the others. Each has `image(node)`, and lists its `moves`. |
| `orbits` | For each of your nodes, the smallest node in its orbit. |
| `work` | The steps that the search took. |

## Ordering the colours
An ordering has to be total. If it ties two of the graph's unequal colours or goes round in a circle,
or a colour is NaN, canonicalising fails with `:unordered_node_colours` or `:unordered_edge_colours`.
Relations' colours count as edge colours, and the two are checked together.

Two faults can go unnoticed, and give isomorphic graphs different forms, or orbits that are too small:
- The ordering isn't transitive, and the graph has over 64 distinct node colours or edge colours.
- The ordering tells equal colours apart, as one that reads a Set's members unsorted does.

`relabelled` and `relabelled_with` don't check the ordering at all.

## Relations
A relation joins several nodes at once. It has a kind, a list of nodes and a colour, and its kind says
which lists mean the same:

| `RelationKind` | Lists that mean the same |
|-|-|
| `:sequence` | Only the very same list. |
| `:set` | The list in any order. |
| `:ring` | The list rotated, but not reversed. |
| `:handed` | The list of four different nodes, after an even number of swaps of two places. |

The first three may have any length, even zero, and a repeated node counts each time. A relation
that's added twice counts twice. It's never the same as an edge, or as one of another kind, and
whether the graph is directed has no bearing on it.

A handed relation tells a molecule from its mirror image, and a sequence can be a model checker's
message:

```stet
import me/graphform { Form, Graph }

// Carbon 0 has four different neighbours. Seen from the first listed, the rest go clockwise.
fn halomethane(neighbours: [Int]) -> Graph<Text, ()> {
  var graph = Graph<Text, ()>.undirected()
  for atom in ["C", "H", "F", "Cl", "Br"] { _ = graph.add_node(atom) }
  for node in 1..=4 { graph.add_edge(0, node, ()) }
  graph.add_relation(:handed, neighbours, ())
  graph
}

// Five processes, and a message in flight from one to another about a third.
fn state(from: Int, to: Int, about: Int) -> Graph<(), Text> {
  var graph = Graph<(), Text>.directed()
  for _ in 0..5 { _ = graph.add_node(()) }
  graph.add_relation(:sequence, [from, to, about], "suspect")
  graph
}

fn main() {
  left = halomethane([1, 2, 3, 4]).canonicalise().form
  right = halomethane([2, 1, 3, 4]).canonicalise().form
  Console.print("same after one swap: {right == left}")
  Console.print("same after two: {halomethane([2, 3, 1, 4]).canonicalise().form == left}")

  // Is a molecule's mirror image in the catalogue already?
  var catalogue = Map<Form<Text, ()>, Text>()
  catalogue[left] = "left"
  Console.print("mirror image: {catalogue.get(left.mirrored()) else "unknown"}")
  catalogue[right] = "right"
  Console.print("mirror image: {catalogue.get(left.mirrored()) else "unknown"}")

  found = state(0, 1, 2).canonicalise()
  Console.print("same state: {state(4, 0, 3).canonicalise().form == found.form}")
  Console.print("orbits: {found.orbits}")
  for relation in found.form.graph.relations {
    Console.print("{relation.kind()} of {relation.nodes.size}: {relation.colour}")
  }
}
```

It prints:

```text
same after one swap: false
same after two: true
mirror image: unknown
mirror image: right
same state: true
orbits: [0, 1, 2, 3, 3]
sequence of 3: suspect
```

`graph.relations` lists the relations as they were added and written, each with `kind()`, `nodes` and
`colour`. In a form or a relabelled graph, each is written as the least list that means the same, and
they're sorted by kind in the order above, then by list, then by colour.

## Mirror images
`graph.mirrored()` swaps the first two places of every handed relation, and changes nothing else:
every node keeps its number, and the edges and relations keep their order. Your graph stays as it
was, unless its colours can't be copied. Then it moves into the result, and mirroring that gives it
back.

`form.mirrored()` is the form of the mirror image, so it equals `form` exactly when the molecule is
its own mirror image.
- **Use the orderings that made the form,** so one from `canonicalise_with` needs `mirrored_with`.
  Orderings that put any two of the form's node colours in another order, or any two of its edges'
  and relations' colours, fail with `:different_orderings`, whatever the work limit. One that isn't
  total is refused first. Orderings that agree on the form's colours count as the same.
- **It may renumber the nodes,** since it's canonical. That happens even in a molecule with no
  symmetry, such as butan-2-ol. To carry your notes over, call `form.graph.mirrored().canonicalise()`,
  whose `relabelling` gives each node's number in the mirrored form.
- **It searches again,** and can fail as `canonicalise` does. It may take more steps or fewer than the
  form did. A form with no handed relation is returned as it is, with no search, and never fails.

## Time and limits
A small molecule takes microseconds, and many graphs of a million nodes take a second or two. But hard
graphs can take exponential time, so every search has a work limit.

### Typical times
These times are from bench/main.stet, on one core:

| Graph | Nodes | Edges | Time |
|-|-:|-:|-:|
| Like a small molecule | 30 | 31 | 11 µs |
| Random | 1,000,000 | 3,000,000 | 1.3 s |
| Complete binary tree | 1,048,575 | 1,048,574 | 2.2 s |
| Random, of degree 3 | 50,000 | 75,000 | 0.6 s |
| Cai-Fürer-Immerman | 4,000 | 6,000 | 1.1 s |
| Random Latin square | 400 | 11,400 | 1.0 s |
| Cycle of 100,000 handed carbons | 300,000 | 300,000 | 2.7 s |
| One set of all the nodes | 1,000,000 | 0 | 1.2 s |
| 2,000 look-alike racks on two switches | 58,002 | 72,000 | 0.3 s |
| 20,000 clients, with a sequence for each of two servers | 20,002 | 0 | 0.2 s |
| Fat tree of 48 ports | 30,528 | 82,944 | 1.3 s |

Where a few hubs, such as servers or switches, hold many parts together, the work is roughly in
proportion to the graph's size times the number of hubs.

### The work limit
A search that needs more than `work_limit` steps fails with `:work_limit_exceeded`, and gives no form.
A step is roughly one visit to a node or an edge. The count is the same on every run, but depends on
how the graph is numbered. It includes searching relations and checking the generators, and leaves out
the sorting before and after the search.

The default of a billion takes about 5 to 200 seconds, and for most graphs no more than about 30.

The slow end is reached by sparse graphs with hundreds of thousands of nodes or more that all look
alike and are joined at random, since nearly every step then waits for memory. Two rings through
400,000 or 4,000,000 nodes, one of them shuffled, take 100 to 150 seconds to fail. A random graph of
degree 3 with 4,000,000 nodes takes 90.

### Graphs that are slow
"The limit" here is the default one.

**A deep search is slow if it keeps meeting nodes that look alike but aren't.**
- A Cai-Fürer-Immerman graph of 8,000 nodes can exceed the limit.

**A large graph is slow if its nodes all look alike, but it has little or no symmetry.**
- A random graph of degree 3 with 600,000 nodes exceeds the limit.
- Two rings through just 8,000 nodes exceed it, if they're the same but for one swap.
- A 200 by 200 torus in which two edges have traded ends exceeds it in some numberings.

**Many like hubs are slow if they share many like parts.**
- 20,000 clients of 30 servers are answered, but with 50 servers they exceed the limit.
- A fat tree of 96 ports is answered, but one of 100 ports exceeds it.
- The product of two stars of 300 exceeds it.
- 700 nodes exceed it, if each two are joined through a node of their own.

**Deeply nested symmetries are slow.**
- A tree in which every inner node is handed and has like branches takes 75 million steps at 1,457
  nodes, and each level more multiplies that by about 9.
- The product of two complete binary trees of 255 nodes takes over 300 million steps.

### Size and memory
A graph with over 2^30 nodes or edges fails with `:too_large`. Each relation counts towards both, by
the length k of its list:

| Kind | Nodes | Edges |
|-|-:|-:|
| Sequence or set | 1 | k + 1 |
| Ring | k | 2k + 1 |
| Handed | 6 | 25 |

There's no separate limit on memory. A search keeps every symmetry that it finds, and on a large graph
can use over a gigabyte before the default limit stops it.

## How far you can trust it
For Int colours, it's proved that a match is never a false one. That no match is missed is only tested.

| Question | If the answer is yes | If the answer is no |
|-|-|-|
| Are these two forms equal? | It's proved that the graphs are isomorphic. | It's only tested that they aren't. |
| Do these two nodes share an orbit? | It's proved that a symmetry carries one to the other. | It's only tested that none does. |
| Is this form's mirror image in my catalogue? | It's proved that what you found is its mirror image. | It's only tested that it isn't there. |

It isn't proved that a graph gets an answer, so even an easy one may run out of steps.

### What's proved
The proofs are for Int colours, and for their `<` unless they say otherwise. They say nothing about a
call that panics, and they rely on the claims of Stet's own libraries.

#### Building a graph
- `add_node`, `add_edge` and `add_relation` add exactly what you ask for, and change nothing else.
- An edge or a relation is refused exactly when one of its nodes is missing, or it's a handed relation
  without four different nodes. The graph then stays as it was.
- A relation's `NoSuchNode` names the first missing node.

#### Forms
- The form is your graph, renumbered by the returned relabelling, with every colour, direction,
  parallel edge and relation, and nothing more. So two graphs with equal forms are isomorphic.
- A form's edges and relations are sorted, and `graph.relabelled(relabelling) == form.graph`.
- In a form, each relation is written as the least list that means the same. Two lists are written
  alike exactly when they mean the same.
- One swap in a handed relation always changes its meaning, and a second restores it.
- `relabelled` refuses exactly the lists that don't have each node once. Its result doesn't depend on
  the order in which the edges and relations were added, or on how a relation was written.

#### Orbits
- Two nodes share an orbit exactly when the returned generators can carry one to the other, so never
  unless some symmetry does.
- Each orbit is named by its smallest node.

#### Mirroring
- A graph's mirror image differs from it only by the swap in each handed relation, and asking for it
  never panics. Mirroring a graph twice gives it back.
- A graph is `==` to its mirror image exactly when it has no handed relation. So to ask whether a
  molecule is its own mirror image, compare forms and not graphs.
- Looking up a form's mirror image never finds the wrong molecule: any graph that has that form is
  isomorphic to your graph's mirror image.
- A form's mirror image is sorted and written as any form is.
- Mirroring a form from `canonicalise` only fails for the work limit or for size. A form with no
  handed relation always gets itself back.
- A form with a handed relation is never mirrored with two of its colours in another order than the
  one that made it. This holds for every total order of Int colours.

#### Counting work
- The search starts with exactly the steps that you allow, and never gives an answer if it runs out.
  `canonicalise` only fails for that, or because the graph is too large.
- An answer's `work` is never over the limit.
- Three of the search's main loops count a step for each neighbour that they visit.

### What's checked on every call
The search itself isn't proved. Instead, these things are checked on every call, for every type of
colour. The call panics if one is wrong, which only a bug in this package could cause.
- Each generator maps your graph onto itself, relations included, and moves only your nodes. For Int
  colours, it's proved that this check lets no wrong generator through.
- The relabelling gives each node a number of its own.
- Any index or arithmetic that the compiler couldn't prove is in range.

Nothing checks that the form is the canonical one, or that no generator is missing.

The check on generators visits the edges and relations of each node that they move. Without relations,
it adds up to about a tenth to most of the benchmark's times, and doubles that of a dense graph with
hundreds of large generators.

### What's only tested
- **Isomorphic graphs get equal forms.** The tests shuffle graphs, compare small ones with a model that
  tries every permutation, and count the forms of all graphs of up to six nodes.
- **The generators generate all the symmetries,** and so no orbit is too small. Small graphs are
  compared with that model, and hard ones of up to about 60 nodes with a backtracking model. Those mix
  colours, loops, parallel edges and directions. Larger ones have groups of known sizes.
- **Both of those hold for graphs with relations.** Small ones are compared with the model that tries
  every permutation, and ones of up to about 40 nodes with a graph that spells the relations out as
  edges.
- **No generator is the identity,** and they're fewer than the nodes.
- **A form's mirror image is the form of the mirrored graph,** and mirroring it again gives the form
  back. Both rest on isomorphic graphs getting equal forms.
- **Other types of colour and your own orderings work,** and an ordering that isn't total is refused.
  A program with F64 colours still passes `stet prove`, though that doesn't extend the proofs to them.
- **Orderings that agree on a graph's colours make equal forms,** and can mirror each other's. If they
  don't agree, the failure is `:different_orderings`, whatever the work limit.
- **Forms don't change unnoticed.** Those of some hundreds of graphs are pinned, with and without
  relations.
- **`work` is the steps that were taken, and the limit bounds the time.** test/work.py measures what
  the search really does for each step that it counts, and other tests pin the counts. slow/limit.py,
  which is run by hand, times the default limit against the range above.
- **Racks, clients of servers and fat trees take polynomial work.** The tests draw their shapes,
  numberings and orders of colours.
- **The checks above never panic,** and the search finishes on the benchmark's graphs.
- **A graph with one node too many fails with `:too_large`,** with and without relations. No test has
  too many edges, or a graph that's just within the limits, since those need many gigabytes.

## Working on the package
| Path | What's there |
|-|-|
| graphform.stet | All that a user can call, with the claims about each call. |
| proved.stet | The laws about several calls. |
| engine/ | The search and its checks. Start at checked_solver.stet. |
| specs/ | The terms that the claims are written in, such as "isomorphism" and "sorted". |
| lemmas/ | The longer arguments that the proofs rely on. |
| proofs/ | What `stet prove` has saved of its long searches. |
| tests/ | The tests of the public calls, with the slow models and the families of graphs. |
| test/ | The scripts that `stet test --scripts` runs. One of them runs this page's examples. |
| bench/, slow/ | The benchmark, and the timing of the default limit. |

A change has to pass `stet prove --thorough`, and then `stet test --thorough --scripts`. NOTES.md has
the rules that must always hold.
