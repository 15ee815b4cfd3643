"""A slow, plain way to the same numbers, in Python's exact fractions."""
import math
from fractions import Fraction


def exact_row(points, faces, draft):
    """Returns the volume and the center, from tetrahedra that meet on the waterline."""
    level = min(z for _, _, z in points) + draft
    points = [(x, y, z - level) for x, y, z in points]
    whole, cut = [0] * 4, [Fraction(0)] * 4
    for face in faces:
        corners = [points[index] for index in face]
        wet = []
        for p, q in zip(corners, corners[1:] + corners[:1]):
            if p[2] <= 0:
                wet.append(p)
            if (p[2] <= 0) != (q[2] <= 0):
                wet.append(tuple(s + (t - s) * Fraction(p[2], p[2] - q[2]) for s, t in zip(p, q)))
        sums = whole if wet == corners else cut
        for b, c in zip(wet[1:], wet[2:]):
            a = wet[0]
            six = sum(a[k] * (b[k - 2] * c[k - 1] - b[k - 1] * c[k - 2]) for k in range(3))
            sums[0] += six
            for k in range(3):
                sums[k + 1] += six * (a[k] + b[k] + c[k])
    six, x, y, z = (one + other for one, other in zip(whole, cut))
    center = [x / six / 4, y / six / 4, z / six / 4 + draft]
    return [six / 6 / 10**18] + [length / 10**6 for length in center]


def exact_stability(points, faces, draft, kg):
    """Returns the nine columns that --kg adds, by Green's theorem around the waterline."""
    level = min(z for _, _, z in points) + draft
    area = x = y = xx = yy = 0
    for face in faces:
        corners = [points[index] for index in face]
        ends = {
            q[2] < level: [s + (t - s) * Fraction(level - p[2], q[2] - p[2]) for s, t in zip(p, q)]
            for p, q in zip(corners, corners[1:] + corners[:1])
            if (p[2] < level) != (q[2] < level)
        }
        if ends:
            (a, b, _), (c, d, _) = ends[True], ends[False]
            piece = (a * d - b * c) / 2
            area, x, y = area + piece, x + piece * (a + c) / 3, y + piece * (b + d) / 3
            xx += piece * (a * a + a * c + c * c) / 6
            yy += piece * (b * b + b * d + d * d) / 6
    volume, _, _, kb = exact_row(points, faces, draft)
    kmt, kml = (kb + inertia / 10**24 / volume for inertia in (yy - y**2 / area, xx - x**2 / area))
    density, length = Fraction("1.025"), Fraction(max(points)[0] - min(points)[0], 10**6)
    plane = [area / 10**12, x / area / 10**6, y / area / 10**6, area * density / 10**14]
    return plane + [kmt, kml, kmt - kg, kml - kg, volume * density * (kml - kg) / (100 * length)]


def micrometers(meters):
    return int(Fraction(meters) * 10**6)


def expect_digits(cells, values):
    """The cells have to have 30 places."""
    assert len(cells) == len(values)
    for printed, exact in zip(cells, values):
        assert Fraction(printed) * 10**30 == math.floor(exact * 10**30 + Fraction(1, 2)), printed
