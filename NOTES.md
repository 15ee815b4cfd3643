# Notes

## Rules that must always hold
1. Every digit that's printed is right: it's the exact answer, rounded once.
2. Reordering the triangles or shifting the hull changes no digit of a volume, the waterplane or the
   stability columns, except that the centers move with the hull. Nor does it change which parts may
   overlap, or their volumes.
3. Volume never falls as the waterline rises.
4. A mesh with an open edge or inconsistent facing gets no numbers, and its faulty edges are named.
5. The draft found for a load carries that load, and a micrometer less doesn't.
6. A coordinate is never rounded, since that could weld an open edge shut. One that isn't a whole
   number of micrometers is refused, in any unit and format, even binary STL.
7. Space that two parts share is never counted twice without a warning. No edge or sheet that solids
   touch can hide their overlap, in any order of triangles, facing inward or outward. The one
   exception is two solids that overlap all the way around an edge of both, which are taken for one
   part unless their other edges close them.
8. With `--kg`, there's a warning if and only if some row with volume isn't stable. That's judged by
   the exact values, and a hull that's exactly neutral isn't stable.
9. A hull gets the same rows, warnings and exit code, whichever unit its file is in.
10. A run that exits with 0 has written every warning that it owes.

## Other rules

### Files
- A file's format is told from its contents. STL normals are ignored.
- A line may end with LF, CR LF or CR, and holds one statement. In OBJ, a comment or a name runs to
  the end of its line, whatever words it has. A `v` or an `f` after any other statement is refused.
- An OBJ face has to be a triangle, and to come after its vertices. Free-form surfaces are refused.
- Corners in the same place are one point, whatever their numbers in the file. A triangle with two
  corners in one place is ignored, as is a vertex that no triangle uses.

### Which meshes are refused
- A mesh that faces inward throughout is consistent, and is measured as if it faced outward. A
  surface that faces the other way from the whole, as a cavity's does, is refused as an inside-out
  part.
- A mesh that encloses no volume is refused.
- A part whose sides cross over is refused only if that would make the volume fall. The message
  gives the two heights between which it's inside out, in the file's units.
- An edge may have more than two triangles, if as many run each way and they lead into and out of
  the hull by turns. So where three faces coincide, two that face one way are refused as doubled if
  they share an edge that the third lacks. Parts that overlap are refused only if they share a
  faulty edge.
- A sliver's edges are checked. Where slivers join several edges, each stretch between two of their
  points is checked, and a faulty stretch is named as an edge.
- A faulty edge is named by its ends, and by its triangles' numbers, from 1 in the file's order. An
  inside-out part whose edges are all sound is named by one of them.

### Parts and sheets
- Solids that make one part are judged by their total volume. A twisted part whose halves only
  cancel isn't a sheet, since it can still share space.
- `check` lists each part that may overlap once, by its lowest triangle number and in that order,
  with its whole volume, which is never negative. A sliver is in no part, so it never gives a part
  its number.
- If a sheet has the very same triangle as the face that it lies on, their order decides which is
  the solid's, and so may change the part's number. If it can't be told from that face, it's refused
  only when nothing else is wrong with the mesh, and the triangle that's named may be the sheet's or
  the solid's.
- The overlap warning comes before anything else is printed, even if the hull then sinks. A mesh
  that's refused gets no warning.

### Rows
- A tie rounds toward the higher number, even below zero, so a center moves exactly as its hull does.
- A table always ends with its last draft, so its last step may be short.
- The waterplane is the section that the water reaches from below, so a level face at the waterline
  is dry. A sheet adds no area to it.
- With no volume, the center, the KMs, the GMs and `mct_tm` are `-`. With no waterplane area, the
  center of flotation is `-` and the KMs are KB, even where a twisted part's areas only cancel. An
  area or a volume that only rounds to 0 still counts.
- The stability warning names the row's own draft, even above the hull's top. It isn't given if the
  rows couldn't all be written.
- `check` refuses `--waterplane`, `--kg` and `--length` as wrong options, since it judges no stability.
