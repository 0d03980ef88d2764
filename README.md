# graphform

Canonical forms, symmetry generators and node orbits for coloured graphs. SPEC.md describes it.
