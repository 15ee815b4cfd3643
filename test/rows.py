#!/usr/bin/env python3
"""Checks that $PROGRAM takes about as long over a row of parts, whatever order they're listed in."""
import os
import random
import sys

sys.dont_write_bytecode = True
from meshes import save, turned, wedges
from program import TRIANGLES, run


def check_cost(name, boxes, overlapping):
    """Returns processor seconds, which a busy machine changes less than the clock's."""
    save(f"{name}.obj", *wedges(boxes))
    before = os.times()
    assert len(run("check", f"{name}.obj")) == overlapping
    after = os.times()
    os.remove(f"{name}.obj")
    return sum(after[2:4]) - sum(before[2:4])


def orders(row):
    """Yields ways that a file might list a row."""
    yield "backward", row[::-1]
    yield "shuffled", random.Random(1).sample(row, len(row))
    yield "outward", [row[i] for i in sorted(range(len(row)), key=lambda i: abs(2 * i - len(row)))]
    yield "halving", [row[i] for i in sorted(range(len(row)), key=lambda i: f"{i:032b}"[::-1])]
    for kinds in (2, 15, 16, 17, 48, 256):
        yield f"{kinds}-kinds", [box for kind in range(kinds) for box in row[kind::kinds]]


def rows_of_parts(count):
    """Yields a row along each axis, with how many of its boxes overlap."""
    rng = random.Random(1)

    def up_to_a_meter():
        return rng.randrange(10**6)

    def ragged(start, length):
        corner = (start, up_to_a_meter(), up_to_a_meter())
        return corner, (length, 10**6 + up_to_a_meter(), 10**6 + up_to_a_meter())

    yield "even", [((20 * i, 0, 0), (10, 900, 900)) for i in range(count)], 0
    count = count // 32 * 16
    yield "ragged", [turned(ragged(20 * i, 10), 1) for i in range(count)], 0
    yield "modules", [turned(ragged(400 * (i // 16) + i % 16, 99), 2) for i in range(count)], count


def check_rows():
    for name, row, overlapping in rows_of_parts(TRIANGLES // 5):
        usual = check_cost(name, row, overlapping)
        for order, boxes in orders(row):
            cost = check_cost(f"{name}-{order}", boxes, overlapping)
            assert cost < 3 * usual + 0.5, f"{name}, {order}: {cost:.2f} s against {usual:.2f} s"


check_rows()
