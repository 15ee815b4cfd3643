# hull

`hull` is a command for naval architects. It reads a hull as a closed mesh of triangles, prints its
volume and center of buoyancy below any level waterline, and finds the draft for a load. It can also
give the waterplane and initial stability.

It works in wide integers and exact fractions, so each number that it prints is the exact answer,
rounded once. Moving the hull or reordering its triangles changes no volume. A mesh with an open
edge or inconsistent facing is refused. Some other mistakes in a mesh go unnoticed, so read
[the limits](#limits) before you rely on a table.

## Getting started
Build the program with `stet build -o tmp/hull`. Then print the table for a 6 m skiff, with a row
for every 0.25 m of draft:

    $ tmp/hull table examples/skiff.obj --step 0.25
     draft_m  volume_m3  displacement_t  center_x_m  center_y_m      kb_m
    0.000000   0.000000        0.000000           -           -         -
    0.250000   0.503087        0.515664    2.138490    0.000000  0.181630
    0.500000   2.076208        2.128113    2.097331    0.000000  0.331965
    0.750000   3.965576        4.064716    2.184898    0.000000  0.473069
    1.000000   5.591650        5.731441    2.316741    0.000000  0.582588
    1.100000   5.626667        5.767333    2.334308    0.000000  0.585341

This finds where the skiff floats when it weighs 1.2 tonnes in all:

    $ tmp/hull draft examples/skiff.obj 1.2
     draft_m  volume_m3  displacement_t  center_x_m  center_y_m      kb_m
    0.363433   1.170738        1.200006    2.073309    0.000000  0.253888

Without its last triangle, the skiff has a hole, and the edges around it are named:

    $ sed '$d' examples/skiff.obj | tmp/hull check -
    hull: the mesh has 3 faulty edges:
      open edge (3500000, 0, 0) to (3500000, -800000, 250000), in triangle 13
      open edge (3500000, 0, 0) to (6000000, 0, 1100000), in triangle 14
      open edge (3500000, -800000, 250000) to (6000000, 0, 1100000), in triangle 17

## Commands
| Command | What it prints |
|-|-|
| `table MESH [--from M] [--to M] [--step M]` | A row for each draft, by default from the keel to the top in up to 20 round steps |
| `at MESH DRAFT` | The row for one draft |
| `draft MESH LOAD` | The row for the least draft, in whole micrometers, that carries a total weight |
| `check MESH` | Whether the mesh is a sound hull, and any parts that may overlap. The other commands check that too |

MESH is an OBJ or STL file with z up, or `-` for standard input. It's in micrometers unless `--units`
says otherwise. Drafts are in meters above the mesh's lowest point, and loads are in tonnes. The
center's x and y are in meters from the mesh's own origin, and `kb_m` is its height above the lowest
point. A draft above the hull's top gives the whole hull.

`--density` sets the water's density, which is 1.025 t/m³ by default. `--places` sets the number of
decimal places, which is 6 by default.

The exit code is 1 if the mesh is refused or the hull sinks, 2 for a wrong option or a file that
can't be read, and 3 if output was lost, as to a full disk or a closed pipe. A warning that can't be
written also stops the run there with 3, so no row follows a lost overlap warning. Other failures
keep their codes even if their messages are lost.

## Meshes in millimeters and meters
`--units` says what the mesh's coordinates are in: `um` (the default), `mm` or `m`. It works with
every command and format, and is never guessed from the file. Here is the same skiff in meters:

    $ tmp/hull draft examples/skiff_m.obj 1.2 --units m
     draft_m  volume_m3  displacement_t  center_x_m  center_y_m      kb_m
    0.363433   1.170738        1.200006    2.073309    0.000000  0.253888

The option applies only to the mesh, and to the points that a message names. Drafts, loads, the
other options and every column keep their units. A coordinate may have any number of digits and an
exponent, as in `-0.85`, `3.500000` or `8.5e-01`.

## The waterplane and initial stability
`table`, `at` and `draft` print the rest of a hydrostatic table if you ask for it:

    $ tmp/hull table examples/skiff.obj --step 0.25 --places 3 --kg 0.6
     draft_m  volume_m3  displacement_t  center_x_m  center_y_m   kb_m  waterplane_m2  flotation_x_m  flotation_y_m      tpc_t      kmt_m      kml_m      gmt_m      gml_m     mct_tm
    0.000000      0.000           0.000           -           -      -          0.000              -              -      0.000          -          -          -          -          -
    0.250000      0.503           0.516       2.138       0.000  0.182          5.092          2.033          0.000      0.052      1.685     12.193      1.085     11.593      0.010
    0.500000      2.076           2.128       2.097       0.000  0.332          6.975          2.187          0.000      0.071      1.037      5.483      0.437      4.883      0.017
    0.750000      3.966           4.065       2.185       0.000  0.473          8.109          2.361          0.000      0.083      0.955      4.228      0.355      3.628      0.025
    1.000000      5.592           5.731       2.317       0.000  0.583          1.051          4.853          0.000      0.011      0.597      0.607     -0.003      0.007      0.000
    1.100000      5.627           5.767       2.334       0.000  0.585          0.000              -              -      0.000      0.585      0.585     -0.015     -0.015      0.000
    hull: warning: not stable upright, first at a draft of 1.000000 m

| Option | Column | What it is |
|-|-|-|
| `--waterplane` | `waterplane_m2` | The area of the hull's section at the waterline |
| | `flotation_x_m`, `flotation_y_m` | That area's center, from the mesh's own origin |
| | `tpc_t` | Tonnes per centimeter of immersion, area × density / 100 |
| | `kmt_m`, `kml_m` | The metacenters' heights, KB + It / volume and KB + Il / volume |
| `--kg M` | `gmt_m`, `gml_m` | Each KM less KG |
| | `mct_tm` | The moment to change trim by a centimeter, displacement × GMl / (100 × length) |

The hull's length runs along x. The moments It, Il and Ixy are the integrals of y², x² and xy over
the waterplane, measured from its center. `--kg` is the center of gravity's height above the lowest
point, may be negative, and implies `--waterplane`. `--length M` needs `--kg`, and is the hull's
span along x by default. There's no waterplane at draft 0 or above the hull's top, but a barge has
all of it at its deck's height.

With `--kg`, a row that has volume is stable if GMt > 0 and GMt × GMl > (Ixy / volume)², by the
exact values. The first row that isn't is named on standard error after the last row, and the exit
code is still 0.

## Parts, sheets and slivers
A mesh may have several **parts**, such as a hull, a keel and a tank. A part is a surface that's
closed by itself. Solids that meet face to face and share that face's outline are one part. Any
others are separate, however many edges they share.

The parts' volumes and waterplanes are added, so any space that they share counts twice. Each part
has a box, which is the smallest that holds it and has its edges along the axes. If two boxes share
some volume, and don't just touch, `table`, `at` and `draft` warn of it on standard error, and
`check` lists the parts. That doesn't change the exit code.

    $ tmp/hull check examples/barge_with_tank_m.obj --units m
    the mesh is closed, but 2 parts may overlap:
      part with triangle 1: 80.000000 m3, from (0, 0, 0) to (10, 4, 2)
      part with triangle 13: 0.500000 m3, from (1, 1, 0.5) to (2, 2, 1)

A **sheet** has two sides and no thickness, like a sail, a deck or a centerboard. It encloses no
volume, joins no solids, enlarges no box and is never said to overlap. It does count toward the
lowest point, the top and the default `--length`.

A **sliver** is a triangle whose three corners are in line. It has no area and changes no row, even
if it's below the keel.

## Limits

### Sizes and numbers
- A hull may span up to 2,147 m along each axis, counting its slivers. It may lie anywhere that 64
  bits of micrometers reach, whatever its file's unit.
- **A coordinate is never rounded, so it has to come to a whole number of micrometers,** or the mesh
  is refused. Have your exporter write at most six decimal places in meters, or three in millimeters.
- **Most binary STL files in meters are refused for that reason.** Their floats are taken at their
  exact values, and store 0.85 as 0.85000002384... The only floats that are whole micrometers are
  multiples of 1/64 m or of 1/8 mm, which include whole millimeters in a file that's in millimeters.
  In micrometers, they can't hold every whole number beyond 16.7 m. Export any other mesh as OBJ or
  text STL.
- Drafts, loads, densities, `--kg` and `--length` may have up to six decimal places. More are
  refused, and not rounded. `--places` may be up to 100.

### What can be miscounted with no warning
- A solid that's exported two-sided is taken for sheets. Beside another solid, it counts as nothing.
- An OBJ file that's cut short after a later solid's vertices loses that solid.
- A single part may pass through itself. Space that it encloses twice counts twice, and space where
  its sides cross over is subtracted.
- Two solids that overlap all the way around an edge of both, as two L shapes can at their inner
  corners, look there like one part that touches itself. They're told apart if their other edges
  close them. Otherwise they're taken for one part, and the space that they share counts twice.
- A cavity may go unnoticed, if the solids that seal it only meet along edges or share no outlines.
  It then isn't counted as displaced. Other cavities are refused.

### What a message doesn't tell you
- **The stability warning is about small angles only, with the center of gravity straight above or
  below the center of buoyancy.**
- The overlap warning only compares boxes, so parts that are listed may share no space.
- When a hull sinks, the message rounds its capacity to the nearest, so that can exceed the load.
  "About 0.000000 t" usually means that `--units` was forgotten.

### Sheets that lie on a face
**A sheet whose two sides have different triangles is refused if it can't be told from a face that
it lies on.** The rule is that three faces may not coincide where two of them could be taken for
solids that meet face to face. The exit code is 1, and a triangle there is named. Give the sheet's
two sides the same triangles, or move it off the face. A sheet is accepted if its sides match, or if
it shares no edge with the face.

A file doesn't say which triangles were meant as a sheet, and that has two effects:
- The rule also refuses such a sheet where it does no harm, as on a single solid, and solids whose
  faces lie three deep in the same way, as a doubled one does in the middle of others.
- If such a sheet runs through a part, and lies on a face of one of its solids, the file may also
  read as solids that only touch. They're then taken for separate parts. That can add a warning, but
  hides no overlap.

### Time and memory
On four cores, a 300 m hull of two million triangles takes about 1 s and 470 MB for the usual table,
or about 2.5 s and 850 MB with `--waterplane` or `--kg`. Comparing the boxes of 100,000 parts adds
0.1 to 0.2 s in any order, or up to 1 s if they're long and interwoven. These cases are much slower:
- A tie or an exactly neutral row needs the exact sums. They can take 10 s where the waterline cuts
  40,000 triangles that all have different heights.
- A flat, slanted sheet whose two sides have different triangles is slow at heights where there's no
  hull. One of 4,000 long triangles takes 15 s, and the time grows with the square of their number.
- A crowd of tall, thin parts that taper, each at its own heights, is also slow where there's no
  hull. A crowd of 100,000 can take 50 s.
- Thin, slanted solids with long triangles are slow too. A tilted disc of 80,000 triangles takes
  about 10 to 20 s.

## What's proved, and what's tested
The "exact" volume here is the sum of the columns between each triangle's wet part and the waterline
(src/column.stet). The exact waterplane is the sum of those parts' shadows (src/plan.stet), and
src/hydrostatics.stet defines the numbers that follow from the two. src/promises.stet has the rules
that compare two answers.

**These are proved** for every mesh that's accepted, once it has been read:
- Each triangle adds its exact share of the volume, the waterplane and their moments. No triangle is
  lost or counted twice.
- The lowest point, the top and the span along x are those of the triangles that have area.
- A sum's bounds enclose its exact value at every precision.
- Each number in a row is the exact one at that row's draft, rounded once, and the row's text spells
  those numbers in order. A draft above the hull's top is measured at the top, with no waterplane.
- Reordering the triangles or shifting the hull changes no digit of a volume, if both meshes are
  accepted. In a row with volume, it doesn't change the waterplane or stability either, except that
  the center of flotation moves with the hull.
- With `--kg`, a run that exits with 0 has written the stability warning if and only if one of its
  rows has volume and isn't stable, by the exact values. It's sent once, after the last row.
- A hull that passes the stability rule resists every small tilt, in any mix of roll and pitch.
- Neither the exact volume nor the printed one falls as the draft rises.
- The draft found for a load carries it, and no lesser whole number of micrometers does. A hull is
  said to sink only if no draft carries the load.
- Once the mesh is divided into parts, the search for overlaps finds just those whose boxes share
  volume, leaving out sheets such as sails. Each box holds all of its part's triangles. If any are
  found, no row is printed until a message has been written to standard error.
- The 256-bit arithmetic is exact, and every product in it fits, including the widest numerator, on
  any hull within the 2,147 m limit.

**Where the proofs stop:** They're about runs that finish. They take it from geometry that the
columns of a closed, consistently faced mesh add up to its inside, and its wet shadows to its
waterplane. They don't say which meshes are accepted, so they'd hold even if a sound one were
refused or an open one let through. Dividing the mesh into parts is only tested, and the overlap
warning rests on it.

**Checked at run time:** The running totals over a mesh's triangles never wrap. One that didn't fit
would stop the program. A mesh is measured only after its edges have been checked, and its
waterplane's area at every height. The proof that volume never falls rests on that second check: it
shows that any mesh whose volume would fall is refused.

**These are only tested:**
- Open edges, inconsistent facing, and doubled or inside-out parts are refused and named, and sound
  meshes are accepted, in any order. The tests compare generated triangles with a plain count of
  their edges, and generated clusters of solids, sheets and slivers with how often each space is
  enclosed.
- Each part has the right triangles and volume and the smallest box, and is taken for a sheet only
  if it is one. Reordering and shifting change none of that. The tests compare the overlap warning
  and `check`'s list with the cubes that generated solids cover on a grid.
- No shared edge or sheet joins solids, and sheets are refused as the limits say. The tests compare
  the parts of generated heaps with the faces that their solids share, and then add sheets.
- Files are read correctly, and no coordinate is rounded. A hull gets the same answers in each unit,
  and messages name points in the file's units.
- Each command uses the options that it was given, `draft` prints the draft that it found, and a
  table prints each of its drafts once, in order.
- The stability warning names the first row that isn't stable. The messages have the right wording,
  and the columns have the right headings and widths.
- It doesn't matter which corner a triangle starts at, and a center moves with its hull.
- Each run has the right exit code, including 3 when a row or a warning goes to a full disk or a
  closed pipe.

The tests also compare generated hulls, from a few micrometers to 2 km across, with a plain model in
exact fractions. test/large.py and test/stability.py compare meshes of half a million triangles with
another in Python.

## How it works
A mesh is measured only once it has become a `Hull` (src/hull.stet). That checks its edges and
divides it into parts (src/division.stet), makes sure that its volume never falls (src/folds.stet),
and compares the parts' boxes (src/overlap.stet).

Each triangle adds the signed column between its wet part and the waterline (src/facet.stet). Whole
triangles give integers, which are summed in up to 256 bits. Cut ones give fractions, whose sum is
bounded first by their count, then to 64 and 512 binary places, and only then found exactly
(src/sum.stet). A number is printed as soon as both bounds round to the same digits
(src/estimate.stet). The waterplane is summed in the same way, from the shadows of the triangles' wet
parts (src/section.stet), and its bounds are carried through each formula (src/stability.stet).

A module's tests are beside it. src/main.tests and src/scenes run the whole program, with a file for
each subject, and src/support has the shapes and the slow model that tests share. The scripts in
test run the built program. To check everything, run `stet prove --thorough` and then
`stet test --thorough --scripts`.
