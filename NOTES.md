# Notes

## Open questions about the spec
- **Which mesh formats?** The spec names none. The program reads Wavefront OBJ and STL, with z up.
- **Where is draft measured from?** From the mesh's lowest point, and not from z = 0.
- **How large can a hull be?** The integers have a fixed width, so a hull may span up to 2,147 m
  along each axis. It may lie anywhere that 64-bit coordinates reach.

## Rules that must always hold
1. Every digit that's printed is right: it's the exact answer, rounded once.
2. Reordering the triangles or shifting the hull sideways never changes a volume's digits.
3. Volume never falls as the waterline rises.
4. A mesh with an open edge or inconsistent facing gets no numbers, and its faulty edges are named.
5. The draft found for a load carries that load, and a micrometer less doesn't.
6. A coordinate is never rounded. One that isn't a whole number of micrometers is refused.
