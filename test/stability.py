#!/usr/bin/env python3
"""Checks $PROGRAM's waterplane and stability on large.py's meshes, and takes the same argument."""
import itertools
import random
import sys
from fractions import Fraction

sys.dont_write_bytecode = True
from large import TRIANGLES, exact_row, expect_digits, micrometers, run, save
from large import leaning_tube, sailboat, ship


def vee(triangles):
    """A 100 m prism with a right-angled keel, whose KMt is 4/3 of any draft up to 4 m.

    Its flat sides are split unevenly, so that exact sums have many different denominators.
    """
    rng = random.Random(1)
    count = triangles // 10
    points, faces = [], []
    for i in range(count + 1):
        x = 100_000_000 * i // count
        a, b = (rng.randrange(1, 2_000_000) for _ in range(2))
        c, d = (rng.randrange(4_000_000, 6_000_000) for _ in range(2))
        points += [(x, 0, 0), (x, a, a), (x, c, c), (x, -d, d), (x, -b, b)]
    for i, k in itertools.product(range(count), range(5)):
        a, b = 5 * i + k, 5 * i + (k + 1) % 5
        faces += [(a, b, b + 5), (a, b + 5, a + 5)]
    for face in ((0, 4, 1), (1, 4, 3), (1, 3, 2)):
        faces += [face, tuple(5 * count + corner for corner in reversed(face))]
    return points, faces


def exact_stability(points, faces, draft, kg):
    """Returns the nine columns that --kg adds, by Green's theorem around the waterline."""
    level = min(z for _, _, z in points) + draft
    area = x = y = xx = yy = 0
    for face in faces:
        corners = [points[index] for index in face]
        ends = {
            q[2] < level: [s + (t - s) * Fraction(level - p[2], q[2] - p[2]) for s, t in zip(p, q)]
            for p, q in zip(corners, corners[1:] + corners[:1])
            if (p[2] < level) != (q[2] < level)
        }
        if ends:
            (a, b, _), (c, d, _) = ends[True], ends[False]
            piece = (a * d - b * c) / 2
            area, x, y = area + piece, x + piece * (a + c) / 3, y + piece * (b + d) / 3
            xx += piece * (a * a + a * c + c * c) / 6
            yy += piece * (b * b + b * d + d * d) / 6
    volume, _, _, kb = exact_row(points, faces, draft)
    kmt, kml = (kb + inertia / 10**24 / volume for inertia in (yy - y**2 / area, xx - x**2 / area))
    density, length = Fraction("1.025"), Fraction(max(points)[0] - min(points)[0], 10**6)
    plane = [area / 10**12, x / area / 10**6, y / area / 10**6, area * density / 10**14]
    return plane + [kmt, kml, kmt - kg, kml - kg, volume * density * (kml - kg) / (100 * length)]


def check_ship():
    points, faces = ship(TRIANGLES)
    save("ship.obj", points, faces)
    [row] = run("draft", "ship.obj", "40000", "--places", "30", "--kg", "12", stderr="")
    assert [row[:6]] == run("draft", "ship.obj", "40000", "--places", "30")
    expect_digits(row[6:], exact_stability(points, faces, micrometers(row[0]), 12))

    random.Random(1).shuffle(faces)
    save("moved.obj", [(x + 10**17 + 1, y - 10**15, z + 7) for x, y, z in points], faces)
    table = run("table", "ship.obj", "--places", "20", "--kg", "12")
    moved = run("table", "moved.obj", "--places", "20", "--kg", "12")
    assert [row[6:7] + row[9:] for row in moved] == [row[6:7] + row[9:] for row in table]


def check_tube():
    save("tube.obj", *leaning_tube(TRIANGLES))

    # Between its ends, a prism has the same area at every draft.
    table = run("table", "tube.obj", "--kg", "0", stderr="")
    assert len({row[6] for row in table[1:-1]}) == 1


def check_sails():
    for rows, thickness in ((1, 0), (2, 1)):
        save("sail.obj", *sailboat(TRIANGLES // 2, rows, thickness))
        table = run("table", "sail.obj", "--from", "11", "--to", "26", "--step", "5", "--kg", "1")
        assert [row[7] != "-" for row in table] == [thickness > 0] * 4


def check_neutral():
    save("vee.obj", *vee(TRIANGLES // 25))
    warning = "hull: warning: not stable upright, first at a draft of 3.000000 m\n"
    run("at", "vee.obj", "3", "--kg", "4", stderr=warning)
    run("at", "vee.obj", "3", "--kg", "3.999999", stderr="")


check_ship()
check_tube()
check_sails()
check_neutral()
