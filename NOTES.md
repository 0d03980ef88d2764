# Notes

## Open questions about the spec
- **May a graph have loops and parallel edges?** The spec doesn't say. Both are allowed, and the
  number of parallel edges counts, so two single bonds differ from one. A symmetry moves nodes, so
  swapping two parallel edges isn't one.
- **What if an ordering ties two colours that aren't equal?** Treating them as one colour would give
  isomorphic graphs unequal forms, so the call is refused.
- **How far should an ordering be checked?** One that goes round in a circle gives wrong answers, and
  finding every circle takes quadratic time. So all pairs are compared for up to 64 distinct colours,
  and beyond that only neighbours. A million colours would need a trillion comparisons.

## Rules that must always hold
1. Two graphs that differ in shape or in colours never get the same form.
2. A graph gets the same form however its nodes are numbered and its edges are listed.
3. Applying the returned relabelling to my graph gives its form.
4. Every generator maps my graph onto itself, and together they generate all its symmetries.
5. Two nodes share an orbit exactly when some symmetry carries one to the other.
6. A search that exceeds its work limit says so, and gives me no form.
