# Reviews

## 2027-01-08, at 5ad37e2
I looked where the review below didn't, and found two more bugs: a missed overlap warning, and a
mesh that takes gigabytes. The code hasn't changed, so that review's three bugs are still open. I
found no panic. These trials found nothing:
- 60,000 random heaps of tetrahedra and sheets, many flat or with corners in line, from 2 µm across
  to the span limit. Each had the same verdict and table when shuffled, or turned inside out.
- Odd, empty, repeated and misplaced options, odd file names, closed standard input and output,
  non-blocking pipes, and the program piped into itself.
- Two million triangles as 160,000 touching cubes, also with CR line ends from a pipe, as a thin
  curved sail, and as loose triangles with six million faulty edges. None took over 7 s.
- A ship of two million triangles without `--units`, against the build before that option. Its tables
  were the same, and took about as long.

### Bugs, worst first
**1. A sheet that lies on two solids hides their overlap.** Here is a barge (triangles 1 to 12), and
a sponson whose tip is pushed into it (13 to 18). They share no corner or edge. One flat, two-sided
deck (19 to 30) lies on top of both, and its two sides are cut into different triangles.

    echo 'v 0 0 0;v 9 0 0;v 0 4 0;v 9 4 0;v 0 0 2;v 9 0 2;v 0 4 2;v 9 4 2
    v 0 6 2;v 9 6 2;v 0 8 2;v 9 8 2;v 3 2 0
    f 1 3 4;f 1 4 2;f 5 6 8;f 5 8 7;f 1 2 6;f 1 6 5;f 3 7 8;f 3 8 4;f 1 5 7;f 1 7 3;f 2 4 8;f 2 8 6
    f 9 10 12;f 9 12 11;f 10 9 13;f 12 10 13;f 11 12 13;f 9 11 13
    f 8 6 5;f 7 8 5;f 10 8 7;f 9 10 7;f 12 10 9;f 11 12 9
    f 5 6 7;f 6 9 7;f 6 8 9;f 8 11 9;f 8 10 11;f 10 12 11' | tr ';' '\n' > tmp/decked.obj
    tmp/main at tmp/decked.obj 2 --units m
    tmp/main check tmp/decked.obj --units m

- Right: a warning, and a list of two parts, of 72 and 12 m³. Each is closed by itself, a sheet is
  left out, and shared space is never counted twice without a warning (NOTES.md's rule 7). The
  program does just that without the deck, or if the deck's two sides have the same triangles.
- It printed 84.000000 m³ with no warning, where the true volume is 83.166667, so 0.833333 m³ counted
  twice. `check` said "the mesh is a sound hull". README.md's two ways to miss a warning don't
  include this one.
- The same deck can cause a false warning. Replace the sponson with a small float under the overhang,
  from (1, 5, 0) to (2, 6, 1). `check` lists both, and has the barge's box end at (9, 8, 2), not
  (9, 4, 2).

**2. Many parts, listed kind by kind, can take gigabytes.** Here is a row of 6,250 modules with 16
parts each. The file has every module's first part, then every second part, and so on. No two touch.

    python3 -c 'for k in range(16):
      for i in range(6250):
        x = (16 * i + k) * 20
        print(f"v {x} 0 0\nv {x + 10} 0 0\nv {x} 900 0\nv {x} 0 900")
        print("f -4 -2 -3\nf -4 -3 -1\nf -3 -2 -1\nf -2 -4 -1")' > tmp/row.obj
    tmp/main check tmp/row.obj --units mm

- Right: about 0.2 s and 50 MB, which the same parts take if they're listed from one end of the row
  to the other. README.md says that comparing 100,000 parts' boxes adds up to 1 s.
- It took 11 s and 6.2 GB for these 400,000 triangles, and so did `at`. The answer was right. Half as
  many modules take 1.6 GB, so memory grows with their square. With boxes that overlap within each
  module, I stopped it at about 10 GB.
- It's rare: 16, 32 and 48 kinds did it, and 4, 8 and 15 didn't. test/large.py shuffles its crowds,
  so it doesn't try such an order.

### For the owner to decide
I saw each of these. None breaks a rule, but each could hurt a user.
- **A solid that's exported two-sided counts as nothing.** The skiff with a separate 1 m³ float
  displaces 6.626667 m³. Add the reverse of each of the float's triangles, and it's 5.626667 m³ and
  "a sound hull", since they're taken for sheets. Should sheets that surround a space get a warning?
- **More shapes are slow than README.md's two.** Thin, slanted solids with long triangles are too. A
  barge with 2,000 wires of 6 mm (250,000 triangles) takes 10 to 12 s to check, and with 6,000 it
  takes 29 s. A tilted disc, 10 m across and 0.1 mm thick, of 80,000 triangles takes 22 s.
- **A sinking hull's capacity can be rounded up past the load.** The skiff's `draft 5.8 --places 0`
  says that it sinks, and "displaces about 6 t". Should that number be rounded down?

## 2027-01-08, at aef835d
I found three bugs, all in the warnings, and no wrong digit or panic. These trials found nothing:
- 1,929 random meshes, from 3 µm to the span limit and out to the ends of 64 bits, against my own
  model in exact fractions: every column, the stability warning and the draft for a load. Each table
  was the same in um, mm and m, with OBJ and text STL, notations and line endings mixed.
- 34,000 random clusters of touching solids, some with slivers, an overlap or an inside-out part,
  each in two orders.
- The skiff cut short at every byte in each format, given twice, through a link and from a slow pipe.
  Odd numbers, names and encodings, and the largest and smallest options.
- Speed. A ship of two million triangles in meters took 2 to 3 s. One of 440,000 with a tie in every
  row took 7 s.

### Bugs, worst first
**1. Two solids that touch along a ring of edges can overlap with no warning.** Here is a hull with a
hollow deck (triangles 1 to 6), and a cover that rests on its rim (7 to 18). The cover has a post
that goes down into the hull. They don't meet face to face, and each alone is a sound hull.

    echo 'v 0 0 3;v 12 0 3;v 0 12 3;v 3 3 0;v 3 3 2;v 3 3 4;v 2 2 3;v 5 2 3;v 2 5 3;v 3 3 1
    f 2 1 4;f 3 2 4;f 1 3 4;f 1 2 5;f 2 3 5;f 3 1 5
    f 1 2 6;f 2 3 6;f 3 1 6;f 2 1 7;f 2 7 8;f 3 2 8;f 3 8 9;f 1 3 9;f 1 9 7
    f 8 7 10;f 9 8 10;f 7 9 10' | tr ';' '\n' > tmp/covered.obj
    tmp/main at tmp/covered.obj 2 --units m
    tmp/main check tmp/covered.obj --units m

- Right: a warning, and a list of two parts, of 48 and 27 m³. NOTES.md says that a part is a surface
  that's closed by itself, and that shared space is never counted twice without a warning (rule 7).
  The program does just that if the cover is raised by a micrometer.
- It printed 21.708333 m³ with no warning, where the true volume is 21.333333, so the post's
  0.375 m³ counted twice. `check` said "the mesh is a sound hull".

**2. A warning that can't be written is lost, and the exit code is still 0.**

    tmp/main at examples/skiff.obj 1 --kg 0.6 2>/dev/full; echo $?

- Right: 3, which README.md gives "if output was lost, as to a full disk or a closed pipe". This row
  isn't stable, and the warning is the only place where that verdict is given (rule 9).
- It printed the row and exited with 0, so a script that finds its log empty takes the hull for
  stable. A closed pipe does the same. So does the overlap warning to a full disk, for README.md's
  barge with a tank, where nothing in the row shows that space counted twice.

**3. Solids that only touch along edges are said to overlap.** Take 14 cubes of 1 m, with their low
corners at each (x, y, z) from 0 to 2 where x + y + z is even, and run `check --units m`.
- Right: "the mesh is a sound hull". Each cube is closed by itself, and boxes that only touch don't
  count.
- It said that 9 parts may overlap, one of them "6.000000 m3, from (0, 0, 0) to (3, 3, 3)".

### For the owner to decide
Each of these follows README.md or NOTES.md, but could hurt a user. I saw each one.
- **Ordinary exports are refused,** though the ticket asks to take them as they come. The skiff as a
  binary STL is accepted in millimeters, but in meters it exits with 1: "a coordinate isn't a whole
  number of micrometers". So does an OBJ with `6.1e-17` for a zero, or with a stray vertex that's too
  fine, even if no triangle uses it. Should there be a way to ask for rounding? See NOTES.md's open
  question.
- **A stray sliver below the keel can silence the stability warning.** The skiff's
  `draft 1.2 --kg 1.5` has a GMt of -0.204337, and warns. Add a triangle with its corners in line at
  z = -1 m, and its reverse. Drafts and KG are now measured from there, so the draft is 1.363433 m
  for 0.363433, GMt is 0.795663, and there's no warning. Should what has no volume set the lowest
  point?
- **An OBJ that's cut short can lose a whole solid.** Two skiffs, cut after the second one's vertices,
  are "a sound hull". Should unused vertices get a warning?
- **Forgetting `--units` still measures a speck.** The skiff in millimeters sinks under 1.2 t, and
  "displaces about 0.000000 t". Should that message mention `--units`?
- The limits in README.md are as it says. A solid that meets a barge's deck face to face, and bends
  back into it by 8 m³, is "a sound hull". A cavity under a cover is left out, for 72 m³ in place of
  96. A slanted sheet of 4,000 long triangles takes 9 s.
