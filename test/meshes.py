"""Large meshes for the scripts here. Each is a list of points and a list of faces."""
import itertools
import math
import random


def ship(triangles):
    """A 300 m hull with a sheer line. Its two sides meet at the keel, the stem and the stern."""
    rows = math.isqrt(triangles // 16)
    stations = 4 * rows
    points, faces = [], []
    for side in (1, -1):
        for i in range(stations + 1):
            along = 2 * i / stations - 1
            for j in range(rows + 1):
                breadth = 22e6 * (1 - along**2) * (1 - (1 - j / rows) ** 2) * (1 + along / 5)
                height = j / rows * (24e6 + 3e6 * (along + 0.1) ** 2)
                points.append((round(150e6 * along), side * round(breadth), round(height)))

    mirror = len(points) // 2
    for i in range(stations):
        for j in range(rows):
            a = i * (rows + 1) + j
            b = a + rows + 1
            for face in ((a, a + 1, b + 1), (a, b + 1, b)):
                faces += [face, tuple(corner + mirror for corner in reversed(face))]
        a, b = a + 1, b + 1
        faces += [(a, a + mirror, b + mirror), (a, b + mirror, b)]
    return points, faces


def leaning_tube(triangles):
    """A prism that nearly fills the 2,147 m limit. Most waterlines cut half of its triangles."""
    count = triangles // 4
    rim = []
    for i in range(count):
        angle = 2 * math.pi * i / count
        x, y = round(5e8 * math.cos(angle)), round(5e8 * math.sin(angle))
        rim.append((x, y, x // 50 + y // 70))
    bottom = rim + [(0, 0, 0)]
    points = bottom + [(x + 1_100_000_000, y, z + 2_100_000_003) for x, y, z in bottom]
    up = count + 1
    faces = []
    for a in range(count):
        b = (a + 1) % count
        faces += [(a, b, b + up), (a, b + up, a + up), (count, b, a), (count + up, a + up, b + up)]
    return points, faces


def vee(triangles):
    """A 100 m prism with a right-angled keel, whose KMt is 4/3 of any draft up to 4 m.

    Its flat sides are split unevenly, so that exact sums have many different denominators.
    """
    rng = random.Random(1)
    count = triangles // 10
    points, faces = [], []
    for i in range(count + 1):
        x = 100_000_000 * i // count
        a, b = (rng.randrange(1, 2_000_000) for _ in range(2))
        c, d = (rng.randrange(4_000_000, 6_000_000) for _ in range(2))
        points += [(x, 0, 0), (x, a, a), (x, c, c), (x, -d, d), (x, -b, b)]
    for i, k in itertools.product(range(count), range(5)):
        a, b = 5 * i + k, 5 * i + (k + 1) % 5
        faces += [(a, b, b + 5), (a, b + 5, a + 5)]
    for face in ((0, 4, 1), (1, 4, 3), (1, 3, 2)):
        faces += [face, tuple(5 * count + corner for corner in reversed(face))]
    return points, faces


def sailboat(triangles, rows, thickness):
    """A tetrahedron, and above it a wrinkled, slanted sail, whose two sides meet at its edge."""
    rng = random.Random(1)
    columns = triangles // (4 * rows)
    points = [(0, 0, 0), (6_000_000, 0, 0), (0, 6_000_000, 0), (0, 0, 6_000_000)]
    faces = [(0, 2, 1), (0, 1, 3), (1, 2, 3), (2, 0, 3)]
    for i in range(columns + 1):
        for j in range(rows + 1):
            y = 3_000_000 * j // rows + rng.randrange(1000)
            z = 7_000_000 + (23_000_000 * j + rng.randrange(1_000_000)) // rows
            is_inside = 0 < i < columns and 0 < j < rows
            points += [(200 * i, y, z), (200 * i, y + thickness * is_inside, z)]
    for i in range(columns):
        for j in range(rows):
            a = 4 + 2 * (i * (rows + 1) + j)
            b = a + 2 * (rows + 1)
            for face in ((a, b, b + 2), (a, b + 2, a + 2)):
                faces += [face, tuple(corner + 1 for corner in reversed(face))]
    return points, faces


def wedges(boxes):
    """A tetrahedron in each box. No two of these boxes may have an edge in common."""
    points, faces = [], []
    for (x, y, z), (long, wide, high) in boxes:
        a = len(points)
        points += [(x, y, z), (x + long, y, z), (x, y + wide, z), (x, y, z + high)]
        faces += [(a, a + 2, a + 1), (a, a + 1, a + 3), (a + 1, a + 2, a + 3), (a + 2, a, a + 3)]
    return points, faces


def blocks(boxes):
    """A solid that fills each box. Its last two triangles are its top."""
    points, faces = [], []
    for (x, y, z), (long, wide, high) in boxes:
        start = len(points)
        points += [(x + i, y + j, z + k) for k in (0, high) for j in (0, wide) for i in (0, long)]
        for side in ("0231", "0154", "2673", "0462", "1375", "4576"):
            a, b, c, d = (start + int(corner) for corner in side)
            faces += [(a, b, c), (a, c, d)]
    return points, faces


def turned(box, turns):
    return tuple(triple[turns:] + triple[:turns] for triple in box)


def save(name, points, faces):
    with open(name, "w") as file:
        file.writelines(f"v {x} {y} {z}\n" for x, y, z in points)
        file.writelines(f"f {a + 1} {b + 1} {c + 1}\n" for a, b, c in faces)
