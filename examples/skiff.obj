# A 6 m skiff with a V bottom, in micrometers. x runs forward, y to port and z up.
# The transom: keel, port chine, port sheer, starboard sheer and starboard chine
v 0 0 100000
v 0 700000 300000
v 0 850000 900000
v 0 -850000 900000
v 0 -700000 300000
# The widest section, in the same order
v 3500000 0 0
v 3500000 800000 250000
v 3500000 1000000 950000
v 3500000 -1000000 950000
v 3500000 -800000 250000
# The top of the stem
v 6000000 0 1100000
g transom
f 1 3 2
f 1 4 3
f 1 5 4
g afterbody
f 1 2 7
f 1 7 6
f 2 3 8
f 2 8 7
f 3 4 9
f 3 9 8
f 5 9 4
f 5 10 9
f 1 10 5
f 1 6 10
g bow
f 6 7 11
f 7 8 11
f 8 9 11
f 9 10 11
f 10 6 11
