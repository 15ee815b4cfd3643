#!/usr/bin/env python3
"""Runs $PROGRAM on large meshes, and compares its digits with Python's exact fractions.

An argument sets roughly how many triangles each mesh has.
"""
import itertools
import math
import os
import random
import subprocess
import sys
import time
from fractions import Fraction

TRIANGLES = int(sys.argv[1]) if len(sys.argv) > 1 else 500_000

# A run takes a second or so. One whose time grew with the square of the mesh would take hours.
TIME_LIMIT = 40


def ship(triangles):
    """A 300 m hull with a sheer line. Its two sides meet at the keel, the stem and the stern."""
    rows = math.isqrt(triangles // 16)
    stations = 4 * rows
    points, faces = [], []
    for side in (1, -1):
        for i in range(stations + 1):
            along = 2 * i / stations - 1
            for j in range(rows + 1):
                breadth = 22e6 * (1 - along**2) * (1 - (1 - j / rows) ** 2) * (1 + along / 5)
                height = j / rows * (24e6 + 3e6 * (along + 0.1) ** 2)
                points.append((round(150e6 * along), side * round(breadth), round(height)))

    mirror = len(points) // 2
    for i in range(stations):
        for j in range(rows):
            a = i * (rows + 1) + j
            b = a + rows + 1
            for face in ((a, a + 1, b + 1), (a, b + 1, b)):
                faces += [face, tuple(corner + mirror for corner in reversed(face))]
        a, b = a + 1, b + 1
        faces += [(a, a + mirror, b + mirror), (a, b + mirror, b)]
    return points, faces


def leaning_tube(triangles):
    """A prism that nearly fills the 2,147 m limit. Most waterlines cut half of its triangles."""
    count = triangles // 4
    rim = []
    for i in range(count):
        angle = 2 * math.pi * i / count
        x, y = round(5e8 * math.cos(angle)), round(5e8 * math.sin(angle))
        rim.append((x, y, x // 50 + y // 70))
    bottom = rim + [(0, 0, 0)]
    points = bottom + [(x + 1_100_000_000, y, z + 2_100_000_003) for x, y, z in bottom]
    up = count + 1
    faces = []
    for a in range(count):
        b = (a + 1) % count
        faces += [(a, b, b + up), (a, b + up, a + up), (count, b, a), (count + up, a + up, b + up)]
    return points, faces


def sailboat(triangles, rows, thickness):
    """A tetrahedron, and above it a wrinkled, slanted sail, whose two sides meet at its edge."""
    rng = random.Random(1)
    columns = triangles // (4 * rows)
    points = [(0, 0, 0), (6_000_000, 0, 0), (0, 6_000_000, 0), (0, 0, 6_000_000)]
    faces = [(0, 2, 1), (0, 1, 3), (1, 2, 3), (2, 0, 3)]
    for i in range(columns + 1):
        for j in range(rows + 1):
            y = 3_000_000 * j // rows + rng.randrange(1000)
            z = 7_000_000 + (23_000_000 * j + rng.randrange(1_000_000)) // rows
            is_inside = 0 < i < columns and 0 < j < rows
            points += [(200 * i, y, z), (200 * i, y + thickness * is_inside, z)]
    for i in range(columns):
        for j in range(rows):
            a = 4 + 2 * (i * (rows + 1) + j)
            b = a + 2 * (rows + 1)
            for face in ((a, b, b + 2), (a, b + 2, a + 2)):
                faces += [face, tuple(corner + 1 for corner in reversed(face))]
    return points, faces


def wedges(boxes):
    """A tetrahedron in each box. No two of these boxes may have an edge in common."""
    points, faces = [], []
    for (x, y, z), (long, wide, high) in boxes:
        a = len(points)
        points += [(x, y, z), (x + long, y, z), (x, y + wide, z), (x, y, z + high)]
        faces += [(a, a + 2, a + 1), (a, a + 1, a + 3), (a + 1, a + 2, a + 3), (a + 2, a, a + 3)]
    return points, faces


def turned(box, turns):
    return tuple(triple[turns:] + triple[:turns] for triple in box)


def crowds(count):
    """Yields boxes as corners and sizes, with how many overlap. Each crowd defeats some search."""
    rng = random.Random(1)
    side, rods = round(count ** (1 / 3)), math.isqrt(count // 3)
    grid = [(point, (9, 9, 9)) for point in itertools.product(range(0, 9 * side, 9), repeat=3)]
    yield "grid", grid, 0
    yield "cargo", grid + [((-1, -1, -1), (10**6,) * 3)], len(grid) + 1
    yield "nest", [((i, i, i), (10**6,) * 3) for i in range(count)], count

    for turns in range(3):
        plates = [
            ((rng.randrange(10**9), rng.randrange(10**9), i), (10**9, 10**9, 1)) for i in range(count)
        ]
        yield "plates", [turned(box, turns) for box in plates + [((10**9, 10**9, 7), (1, 1, 1))]], 2

    lattice = [
        turned(((0, 4 * i, 4 * j + 2), (4 * rods, 1, 1)), turns)
        for i, j, turns in itertools.product(range(rods), range(rods), range(3))
    ]
    yield "lattice", lattice, 0

    # Plates face three ways, each inside the last. The wide wedge keeps the waterplane check quick.
    onion = [((-2 * 10**9, 0, 0), (10**9,) * 3)]
    for i in range(count):
        size = (1, rng.randrange(10**6, 10**7), rng.randrange(10**6, 10**7))
        onion.append(turned(((i, i, i), size), i % 3))
    yield "onion", onion, 0


def save(name, points, faces):
    with open(name, "w") as file:
        file.writelines(f"v {x} {y} {z}\n" for x, y, z in points)
        file.writelines(f"f {a + 1} {b + 1} {c + 1}\n" for a, b, c in faces)


def run(*arguments, code=0, time_limit=TIME_LIMIT, stderr=None):
    start = time.monotonic()
    command = [os.environ["PROGRAM"], *arguments]
    done = subprocess.run(command, capture_output=True, text=True, timeout=time_limit)
    print(f"{time.monotonic() - start:6.2f} s  {' '.join(arguments)}")
    assert done.returncode == code, done.stderr[:1000]
    assert stderr in (None, done.stderr), done.stderr[:1000]
    return [line.split() for line in done.stdout.splitlines()[1:]] if code == 0 else done.stderr


def exact_row(points, faces, draft):
    """Returns the volume and the center, from tetrahedra that meet on the waterline."""
    level = min(z for _, _, z in points) + draft
    points = [(x, y, z - level) for x, y, z in points]
    whole, cut = [0] * 4, [Fraction(0)] * 4
    for face in faces:
        corners = [points[index] for index in face]
        wet = []
        for p, q in zip(corners, corners[1:] + corners[:1]):
            if p[2] <= 0:
                wet.append(p)
            if (p[2] <= 0) != (q[2] <= 0):
                wet.append(tuple(s + (t - s) * Fraction(p[2], p[2] - q[2]) for s, t in zip(p, q)))
        sums = whole if wet == corners else cut
        for b, c in zip(wet[1:], wet[2:]):
            a = wet[0]
            six = sum(a[k] * (b[k - 2] * c[k - 1] - b[k - 1] * c[k - 2]) for k in range(3))
            sums[0] += six
            for k in range(3):
                sums[k + 1] += six * (a[k] + b[k] + c[k])
    six, x, y, z = (one + other for one, other in zip(whole, cut))
    center = [x / six / 4, y / six / 4, z / six / 4 + draft]
    return [six / 6 / 10**18] + [length / 10**6 for length in center]


def micrometers(meters):
    return int(Fraction(meters) * 10**6)


def expect_digits(cells, values):
    """The cells have to have 30 places."""
    assert len(cells) == len(values)
    for printed, exact in zip(cells, values):
        assert Fraction(printed) * 10**30 == math.floor(exact * 10**30 + Fraction(1, 2)), printed


def expect_exact(row, points, faces):
    expect_digits(row[1:2] + row[3:], exact_row(points, faces, micrometers(row[0])))


def expect_rising(rows):
    volumes = [Fraction(row[1]) for row in rows]
    assert all(lower < higher for lower, higher in zip(volumes, volumes[1:]))


def check_ship():
    points, faces = ship(TRIANGLES)
    save("ship.obj", points, faces)
    table = run("table", "ship.obj", "--step", "0.1", "--places", "20")
    expect_rising(table)
    expect_rising(run("table", "ship.obj", "--from", "9", "--to", "9.001", "--step", "0.000001"))

    [row] = run("draft", "ship.obj", "40000", "--places", "30")
    expect_exact(row, points, faces)
    [shallower] = run("at", "ship.obj", f"{(micrometers(row[0]) - 1) / 1e6:.6f}")
    assert Fraction(shallower[2]) < 40000 <= Fraction(row[2])

    random.Random(1).shuffle(faces)
    save("moved.obj", [(x + 10**17 + 1, y - 10**15, z) for x, y, z in points], faces)
    moved = run("table", "moved.obj", "--step", "0.1", "--places", "20")
    assert [row[:3] for row in moved] == [row[:3] for row in table]

    for unit, write in (("mm", lambda n: f"{n / 1e3:.6f}"), ("m", lambda n: f"{n / 1e6:.8e}")):
        save(f"{unit}.obj", [map(write, point) for point in points], faces)
        scaled = run("table", f"{unit}.obj", "--step", "0.1", "--places", "20", "--units", unit)
        assert scaled == table

    save("open.obj", points, faces[1:])
    assert run("check", "open.obj", code=1).count("open edge") == 3


def check_tube():
    points, faces = leaning_tube(TRIANGLES)
    save("tube.obj", points, faces)
    table = run("table", "tube.obj")
    expect_rising(table)

    expect_exact(run("at", "tube.obj", "2147", "--places", "30")[0], points, faces)
    [row] = run("draft", "tube.obj", table[5][2])
    assert abs(micrometers(row[0]) - micrometers(table[5][0])) <= 1


def check_sails():
    for rows, thickness in ((1, 0), (300, 0), (2, 1), (300, 1)):
        save("sail.obj", *sailboat(TRIANGLES // 2, rows, thickness))
        table = run("table", "sail.obj", "--from", "6", "--step", "5", "--places", "20")
        if thickness:
            expect_rising(table[:-1])
        else:
            assert all(row[1:] == table[0][1:] for row in table)
        assert [cell.rstrip("0") for cell in table[0][1:]] == ["36.", "36.9", "1.5", "1.5", "1.5"]
        assert run("draft", "sail.obj", "36.9", "--places", "20") == table[:1]


def check_crowds():
    for name, boxes, overlapping in crowds(TRIANGLES // 4):
        random.Random(1).shuffle(boxes)
        save(f"{name}.obj", *wedges(boxes))
        assert len(run("check", f"{name}.obj", time_limit=TIME_LIMIT / 4)) == overlapping


def blocks(boxes):
    """A solid that fills each box. Its last two triangles are its top."""
    points, faces = [], []
    for (x, y, z), (long, wide, high) in boxes:
        start = len(points)
        points += [(x + i, y + j, z + k) for k in (0, high) for j in (0, wide) for i in (0, long)]
        for side in ("0231", "0154", "2673", "0462", "1375", "4576"):
            a, b, c, d = (start + int(corner) for corner in side)
            faces += [(a, b, c), (a, c, d)]
    return points, faces


def check_joints():
    """A studded floor is one part, with thousands of joints and faces in the same plane."""
    side = math.isqrt(TRIANGLES // 18)
    cells = [(x, y, z) for x in range(side) for y in range(side) for z in range(1 + (x + y) % 2)]
    points, faces = blocks((cell, (1, 1, 1)) for cell in cells)
    (a, b, c), (_, _, d) = faces[-2:]
    save("matted.obj", points, faces + [(a, b, d), (a, d, b)])
    assert run("check", "matted.obj", time_limit=TIME_LIMIT / 4) == []

    tip = len(points)
    flap = [(a, c, b), (a, d, c), (b, c, tip), (a, b, tip), (a, tip, d), (d, tip, c)]
    save("flapped.obj", points + [(side + 1, side - 1, 1)], faces + flap)
    assert "a sheet lies on" in run("check", "flapped.obj", code=1, time_limit=TIME_LIMIT / 4)


if __name__ == "__main__":
    check_ship()
    check_tube()
    check_sails()
    check_crowds()
    check_joints()
