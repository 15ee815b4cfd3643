# Notes

## Open questions about the spec
- **Is one gap in rule 7 acceptable?** Two solids that overlap all the way around an edge of both,
  as two L shapes can at their inner corners, look there just like one part that touches itself.
  They're told apart if their other edges close them. If those don't, they're taken for one part,
  with no warning. Refusing every such edge would also refuse sound meshes that are accepted today.

## Rules that must always hold
1. Every digit that's printed is right: it's the exact answer, rounded once.
2. Reordering the triangles or shifting the hull sideways never changes a volume's digits.
3. Volume never falls as the waterline rises.
4. A mesh with an open edge or inconsistent facing gets no numbers, and its faulty edges are named.
5. The draft found for a load carries that load, and a micrometer less doesn't.
6. A coordinate is never rounded, since that could weld an open edge shut. One that isn't a whole
   number of micrometers is refused, in any unit and format, even binary STL.
7. Space that two parts share is never counted twice without a warning. No edge or sheet that solids
   touch can hide their overlap, in any order of triangles, facing inward or outward.
8. Reordering the triangles or shifting the hull never changes which parts may overlap, or their
   volumes.
9. With `--kg`, there's a warning if and only if some row with volume isn't stable. That's judged by
   the exact values, and a hull that's exactly neutral isn't stable.
10. Reordering the triangles or shifting the hull changes no digit of the waterplane or stability
    columns, except that the center of flotation moves with the hull.
11. A hull gets the same rows, warnings and exit code, whichever unit its file is in.
12. A run that exits with 0 has written every warning that it owes.

## Other rules
- A hull may span up to 2,147 m along each axis, and may lie anywhere that 64 bits of micrometers
  reach, whatever its file's unit.
- The heights between which a mesh is said to be inside out are in the file's units, as points are.
- A tie rounds toward the higher number, even below zero, so a center moves exactly as its hull does.
- Drafts, loads, densities, `--kg` and `--length` may have up to six decimal places. More are refused,
  and not rounded.
- A draft above the hull's top gives the whole hull. A row with no volume has `-` for its center.
- The waterplane is the section that the water reaches from below, so a level face at the waterline
  is dry. There's none at draft 0, or above the hull's top.
- With no waterplane area, the center of flotation is `-` and the KMs are KB, even where a twisted
  part's areas only cancel. With no volume, the KMs, GMs and `mct_tm` are `-`, and the row isn't
  judged for stability. An area or a volume that only rounds to 0 still counts.
- All parts make one waterplane. Area counts twice where they overlap, and not at all for a sail.
- A sheet, such as a sail or a centerboard, counts toward the lowest point, the top and the default
  `--length`.
- `check` refuses `--waterplane`, `--kg` and `--length` as wrong options, since it judges no stability.
- The stability warning names the row's own draft, even above the hull's top. It isn't given if the
  rows couldn't all be written.
- A table always ends with its last draft, so its last step may be short.
- A mesh that faces inward throughout is consistent, and is measured as if it faced outward.
- A mesh that encloses no volume is refused.
- Corners in the same place are one point, whatever their numbers in the file.
- A triangle with two corners in one place is ignored, as is a vertex that no triangle uses.
- A sliver, which is a triangle with its three corners in line, sets neither the lowest point, the
  top nor the default `--length`. Its edges are checked, and it counts toward the limit on span.
- An edge may have more than two triangles, if as many run each way and they lead into and out of
  the hull by turns. Where slivers with their corners in line join several edges, that's checked on
  each stretch between two of their points, and a faulty stretch is named as an edge.
- A faulty edge is named by its ends, and by its triangles' numbers, from 1 in the file's order. An
  inside-out part whose edges are all sound is named by one of them.
- A part is a surface that's closed by itself. Solids that meet face to face and share that face's
  outline are one part, and are judged by their total volume. Any others are separate, however many
  edges they share. A sliver is in no part, so it never gives a part its number.
- A sheet joins no solids, and is in no solid's box. If it has the very same triangle as the face
  that it lies on, their order decides which is the solid's, and so may change the part's number.
- A sheet that can't be told from a solid's face (see README.md) is refused only if nothing else is
  wrong with the mesh. One triangle there is named, which may be the sheet's or the solid's.
- Parts that overlap are neither merged nor refused, unless they share a faulty edge. Their volumes
  are added.
- Two parts may overlap if their boxes share some volume, whether or not the parts do. A part's box
  is the smallest that holds it and has its edges along the axes. A part that encloses no volume is
  left out, but not a twisted one whose halves only cancel, since it can still share space.
- `check` lists each part that may overlap once, by its lowest triangle number and in that order,
  with its whole volume, which is never negative. The other commands warn before they print anything
  else, even if the hull then sinks. A mesh that's refused gets no warning.
- Where a part's sides cross over, what's inside out is subtracted. That's refused only if it would
  make the volume fall.
- Where three faces coincide, as when a sheet lies on the deck, two that face one way are refused as
  doubled if they share an edge that the third lacks.
- A surface that faces inward inside the hull is refused as an inside-out part. So is a cavity that
  touching solids seal, if they meet face to face and share those faces' outlines. If they only meet
  along edges, or share none, it goes unnoticed and isn't counted.
- A file's format is told from its contents. STL normals are ignored.
- A line may end with LF, CR LF or CR, and holds one statement. In OBJ, a comment or a name runs to
  the end of its line, whatever words it has. A `v` or an `f` after any other statement is refused.
- An OBJ face has to be a triangle, and to come after its vertices. Free-form surfaces are refused.
- A coordinate may have any number of digits and an exponent, if it comes to exactly whole
  micrometers. Binary STL's floats are taken as they stand, at their exact values. In micrometers
  they can't hold every whole number beyond 16.7 m. In millimeters only multiples of 1/8 are whole
  micrometers, and in meters only multiples of 1/64.
