# hull

`hull` computes a triangle hull's volume and center of buoyancy below any level waterline, and finds
the draft for a load. It works in wide integers and exact fractions, so each number that it prints
is the exact answer, rounded once. Moving the hull or reordering its triangles changes no volume.

Build it with `stet build -o tmp/hull`.

    $ tmp/hull table examples/skiff.obj --step 0.25
     draft_m  volume_m3  displacement_t  center_x_m  center_y_m      kb_m
    0.000000   0.000000        0.000000           -           -         -
    0.250000   0.503087        0.515664    2.138490    0.000000  0.181630
    0.500000   2.076208        2.128113    2.097331    0.000000  0.331965
    0.750000   3.965576        4.064716    2.184898    0.000000  0.473069
    1.000000   5.591650        5.731441    2.316741    0.000000  0.582588
    1.100000   5.626667        5.767333    2.334308    0.000000  0.585341

    $ tmp/hull draft examples/skiff.obj 1.2
     draft_m  volume_m3  displacement_t  center_x_m  center_y_m      kb_m
    0.363433   1.170738        1.200006    2.073309    0.000000  0.253888

    $ sed '$d' examples/skiff.obj | tmp/hull check -
    hull: the mesh has 3 faulty edges:
      open edge (3500000, 0, 0) to (3500000, -800000, 250000), in triangle 13
      open edge (3500000, 0, 0) to (6000000, 0, 1100000), in triangle 14
      open edge (3500000, -800000, 250000) to (6000000, 0, 1100000), in triangle 17

| Command | What it prints |
|-|-|
| `table MESH [--from M] [--to M] [--step M]` | A row for each draft, by default from the keel to the top in up to 20 round steps |
| `at MESH DRAFT` | The row for one draft |
| `draft MESH LOAD` | The row for the least draft, in whole micrometers, that carries a total weight |
| `check MESH` | Whether the mesh is a sound hull. The other commands check that too |

MESH is an OBJ or STL file in whole micrometers with z up, or `-` for standard input. Drafts are in
meters above the mesh's lowest point, and loads are in tonnes. The center's x and y are in the
mesh's own coordinates, and `kb_m` is its height above the lowest point. `--density` is the water's,
1.025 t/m³ by default, and `--places` sets the decimal places, 6 by default and up to 100.

The exit code is 1 if the mesh is refused or the hull sinks, 2 for a wrong option or a file that
can't be read, and 3 if a command's output was lost, as to a full disk or a closed pipe.

## How it works
Each triangle adds the signed column between its wet part and the waterline (src/facet.stet). Whole
triangles give integers, which are summed in up to 256 bits. Cut ones give fractions, whose sum is
bounded first by their count, then to 64 and 512 binary places, and only then found exactly
(src/sum.stet). A number is printed as soon as both bounds round to the same digits.

On four cores, a 300 m hull of two million triangles takes about 0.7 s and 400 MB for the usual
table, and 1.2 s for 2,700 rows.

## What's proved, and what's tested
**Proved:**
- The 256-bit sums, differences, products and quotients are exact whenever they return.
- Adding a fraction to a sum loses nothing of it.
- If bounds enclose a number, they still do after it's scaled, shifted or divided.
- Digits that are taken from bounds are the correct rounding of every number between them, and a
  comparison that's decided from bounds holds for every such number. Equal bounds always decide.

**Checked at run time:** No integer wraps. One that didn't fit would stop the program. A mesh is
measured only after its edges have been checked, and its waterplane's area at every height, which is
what keeps the volume from falling.

**Only tested:** The formulas for a triangle, the bounds that are taken from a sum, the checks on a
mesh, the search for a draft, reading files and writing digits. So the whole program's promises are
tested and not proved: that the digits are right, that reordering and shifting change nothing, that
volume never falls, and that faulty edges are named. The tests compare generated hulls, from a few
micrometers to 2 km across, with a plain model in exact fractions, and test/large.py compares meshes
of half a million triangles with another in Python.
