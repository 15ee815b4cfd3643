#!/usr/bin/env python3
"""Checks $PROGRAM's volumes, drafts and parts on large meshes."""
import itertools
import math
import random
import sys
from fractions import Fraction

sys.dont_write_bytecode = True
from meshes import blocks, leaning_tube, sailboat, save, ship, turned, wedges
from model import exact_row, expect_digits, micrometers
from program import TIME_LIMIT, TRIANGLES, run


def expect_exact(row, points, faces):
    expect_digits(row[1:2] + row[3:], exact_row(points, faces, micrometers(row[0])))


def expect_rising(rows):
    volumes = [Fraction(row[1]) for row in rows]
    assert all(lower < higher for lower, higher in zip(volumes, volumes[1:]))


def check_ship():
    points, faces = ship(TRIANGLES)
    save("ship.obj", points, faces)
    table = run("table", "ship.obj", "--step", "0.1", "--places", "20")
    expect_rising(table)
    expect_rising(run("table", "ship.obj", "--from", "9", "--to", "9.001", "--step", "0.000001"))

    [row] = run("draft", "ship.obj", "40000", "--places", "30")
    expect_exact(row, points, faces)
    [shallower] = run("at", "ship.obj", f"{(micrometers(row[0]) - 1) / 1e6:.6f}")
    assert Fraction(shallower[2]) < 40000 <= Fraction(row[2])

    random.Random(1).shuffle(faces)
    save("moved.obj", [(x + 10**17 + 1, y - 10**15, z) for x, y, z in points], faces)
    moved = run("table", "moved.obj", "--step", "0.1", "--places", "20")
    assert [row[:3] for row in moved] == [row[:3] for row in table]

    for unit, write in (("mm", lambda n: f"{n / 1e3:.6f}"), ("m", lambda n: f"{n / 1e6:.8e}")):
        save(f"{unit}.obj", [map(write, point) for point in points], faces)
        scaled = run("table", f"{unit}.obj", "--step", "0.1", "--places", "20", "--units", unit)
        assert scaled == table

    save("open.obj", points, faces[1:])
    assert run("check", "open.obj", code=1).count("open edge") == 3


def check_tube():
    points, faces = leaning_tube(TRIANGLES)
    save("tube.obj", points, faces)
    table = run("table", "tube.obj")
    expect_rising(table)

    expect_exact(run("at", "tube.obj", "2147", "--places", "30")[0], points, faces)
    [row] = run("draft", "tube.obj", table[5][2])
    assert abs(micrometers(row[0]) - micrometers(table[5][0])) <= 1


def check_sails():
    for rows, thickness in ((1, 0), (300, 0), (2, 1), (300, 1)):
        save("sail.obj", *sailboat(TRIANGLES // 2, rows, thickness))
        table = run("table", "sail.obj", "--from", "6", "--step", "5", "--places", "20")
        if thickness:
            expect_rising(table[:-1])
        else:
            assert all(row[1:] == table[0][1:] for row in table)
        assert [cell.rstrip("0") for cell in table[0][1:]] == ["36.", "36.9", "1.5", "1.5", "1.5"]
        assert run("draft", "sail.obj", "36.9", "--places", "20") == table[:1]


def crowds(count):
    """Yields boxes as corners and sizes, with how many overlap. Each crowd defeats some search."""
    rng = random.Random(1)
    side, rods = round(count ** (1 / 3)), math.isqrt(count // 3)
    grid = [(point, (9, 9, 9)) for point in itertools.product(range(0, 9 * side, 9), repeat=3)]
    yield "grid", grid, 0
    yield "cargo", grid + [((-1, -1, -1), (10**6,) * 3)], len(grid) + 1
    yield "nest", [((i, i, i), (10**6,) * 3) for i in range(count)], count

    for turns in range(3):
        plates = [
            ((rng.randrange(10**9), rng.randrange(10**9), i), (10**9, 10**9, 1)) for i in range(count)
        ]
        yield "plates", [turned(box, turns) for box in plates + [((10**9, 10**9, 7), (1, 1, 1))]], 2

    lattice = [
        turned(((0, 4 * i, 4 * j + 2), (4 * rods, 1, 1)), turns)
        for i, j, turns in itertools.product(range(rods), range(rods), range(3))
    ]
    yield "lattice", lattice, 0

    # Plates face three ways, each inside the last. The wide wedge keeps the waterplane check quick.
    onion = [((-2 * 10**9, 0, 0), (10**9,) * 3)]
    for i in range(count):
        size = (1, rng.randrange(10**6, 10**7), rng.randrange(10**6, 10**7))
        onion.append(turned(((i, i, i), size), i % 3))
    yield "onion", onion, 0


def check_crowds():
    for name, boxes, overlapping in crowds(TRIANGLES // 4):
        random.Random(1).shuffle(boxes)
        save(f"{name}.obj", *wedges(boxes))
        assert len(run("check", f"{name}.obj", time_limit=TIME_LIMIT / 4)) == overlapping


def check_joints():
    """A studded floor is one part, with thousands of joints and faces in the same plane."""
    side = math.isqrt(TRIANGLES // 18)
    cells = [(x, y, z) for x in range(side) for y in range(side) for z in range(1 + (x + y) % 2)]
    points, faces = blocks((cell, (1, 1, 1)) for cell in cells)
    (a, b, c), (_, _, d) = faces[-2:]
    save("matted.obj", points, faces + [(a, b, d), (a, d, b)])
    assert run("check", "matted.obj", time_limit=TIME_LIMIT / 4) == []

    tip = len(points)
    flap = [(a, c, b), (a, d, c), (b, c, tip), (a, b, tip), (a, tip, d), (d, tip, c)]
    save("flapped.obj", points + [(side + 1, side - 1, 1)], faces + flap)
    assert "a sheet lies on" in run("check", "flapped.obj", code=1, time_limit=TIME_LIMIT / 4)


check_ship()
check_tube()
check_sails()
check_crowds()
check_joints()
