#!/usr/bin/env python3
"""Checks $PROGRAM's waterplane and stability on large meshes."""
import random
import sys

sys.dont_write_bytecode = True
from meshes import leaning_tube, sailboat, save, ship, vee
from model import exact_stability, expect_digits, micrometers
from program import TRIANGLES, run


def check_ship():
    points, faces = ship(TRIANGLES)
    save("ship.obj", points, faces)
    [row] = run("draft", "ship.obj", "40000", "--places", "30", "--kg", "12", stderr="")
    assert [row[:6]] == run("draft", "ship.obj", "40000", "--places", "30")
    expect_digits(row[6:], exact_stability(points, faces, micrometers(row[0]), 12))

    random.Random(1).shuffle(faces)
    save("moved.obj", [(x + 10**17 + 1, y - 10**15, z + 7) for x, y, z in points], faces)
    table = run("table", "ship.obj", "--places", "20", "--kg", "12")
    moved = run("table", "moved.obj", "--places", "20", "--kg", "12")
    assert [row[6:7] + row[9:] for row in moved] == [row[6:7] + row[9:] for row in table]


def check_tube():
    save("tube.obj", *leaning_tube(TRIANGLES))

    # Between its ends, a prism has the same area at every draft.
    table = run("table", "tube.obj", "--kg", "0", stderr="")
    assert len({row[6] for row in table[1:-1]}) == 1


def check_sails():
    for rows, thickness in ((1, 0), (2, 1)):
        save("sail.obj", *sailboat(TRIANGLES // 2, rows, thickness))
        table = run("table", "sail.obj", "--from", "11", "--to", "26", "--step", "5", "--kg", "1")
        assert [row[7] != "-" for row in table] == [thickness > 0] * 4


def check_neutral():
    save("vee.obj", *vee(TRIANGLES // 25))
    warning = "hull: warning: not stable upright, first at a draft of 3.000000 m\n"
    run("at", "vee.obj", "3", "--kg", "4", stderr=warning)
    run("at", "vee.obj", "3", "--kg", "3.999999", stderr="")


check_ship()
check_tube()
check_sails()
check_neutral()
