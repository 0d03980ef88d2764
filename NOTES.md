# Notes

## Open questions about the spec
None.

## Rules that must always hold
1. Two graphs get equal forms exactly when one renumbering carries the nodes, edges and relations of
   one onto the other's, with their colours. So a mirror image is a duplicate only if it really is
   the same molecule.
2. A graph gets the same form however its nodes are numbered, its edges and relations are listed,
   and its relations are spelled.
3. Applying the returned relabelling to my graph gives its form, relations included.
4. Every generator maps my graph onto itself, relations included, and together they generate all its
   symmetries. None is the identity, and they're fewer than my nodes.
5. Two nodes share an orbit exactly when some symmetry carries one to the other.
6. A search that exceeds its work limit says so, and gives me no form. Searching relations counts.
7. Every answer speaks only of what I added: the form has just my nodes, edges and relations, and
   the relabelling, generators and orbits have just my nodes.
8. Mirroring a graph or a form twice gives back exactly what I started with.
9. A graph or a form with no handed relation is equal to its mirror image.
10. Mirroring a form gives the mirrored graph's form under the orderings that made it, or fails. It
    never gives another form.

## Other rules
- Loops and parallel edges count, so two single bonds differ from one. So does a relation that's
  added twice, and a node that's repeated in a relation.
- A symmetry moves nodes, so swapping two parallel edges or two equal relations isn't one.
- A sequence means only its very list, a set its list in any order, a ring its list rotated, and a
  handed relation its four different nodes after an even number of swaps.
- Relations of different kinds are never the same, and a relation is never the same as an edge.
  Whether the graph is directed has no bearing on them.
- A relation is refused for its first missing node, and otherwise if it's handed and doesn't have
  exactly four different nodes. The graph then stays as it was.
- A graph keeps its relations in the order and the spelling that they were added in. Relabelling
  writes each as the least list that means the same, and sorts them by kind, list and colour.
- A graph's mirror image has the first two places of every handed relation swapped, and nothing else
  changed or reordered. Asking for it never fails, whatever the colours, and I can go on adding to it.
- A form with a handed relation remembers the order of its colours. So it never equals one whose
  orderings disagreed on them, even if their graphs are equal. Any other form is just its graph.
- A graph's mirror image keeps every node's number. A form's is canonical, and may be renumbered, even
  in a molecule with no symmetry.
- An ordering that ties two unequal colours is refused. Edges' and relations' colours are checked
  together, and a fault among them is one of edge colours.
- An ordering is checked on every pair among up to 64 distinct colours, and that's enough. Beyond
  that, only neighbours are compared.
- Relations count towards a graph's size, and one that they make too large is refused as any other,
  with the same message.
- Memory has no limit of its own.
