# Notes

## Rules that must always hold
1. Two graphs get equal forms exactly when one renumbering carries the nodes, edges and relations of
   one onto the other's, with their colours. It makes no difference how the edges and relations are
   listed, or how the relations are spelled.
2. Applying the returned relabelling to my graph gives its form, relations included.
3. Every generator maps my graph onto itself, relations included, and together they generate all its
   symmetries. None is the identity, and they're fewer than my nodes.
4. Two nodes share an orbit exactly when some symmetry carries one to the other.
5. A search that exceeds its work limit says so, and gives me no form. Searching relations counts.
6. Every answer speaks only of what I added: the form has just my nodes, edges and relations, and
   the relabelling, generators and orbits have just my nodes.
7. Mirroring a graph or a form twice gives back exactly what I started with. If it has no handed
   relation, so does mirroring it once.
8. Mirroring a form gives the mirrored graph's form under the orderings that made it, or fails. It
   never gives another form.

## Other rules
- Loops and parallel edges count, so two single bonds differ from one.
- A symmetry moves nodes, so swapping two parallel edges or two equal relations isn't one.
- I can go on adding to a graph's mirror image.
- A form with a handed relation remembers the order of its colours. So it never equals one whose
  orderings disagreed on them, even if their graphs are equal. Any other form is just its graph.
- An ordering is checked on every pair among up to 64 distinct colours. Beyond that, only neighbours
  are compared.
