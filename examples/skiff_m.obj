# A 6 m skiff with a V bottom, in meters. x runs forward, y to port and z up.
# The transom: keel, port chine, port sheer, starboard sheer and starboard chine
v 0 0 0.1
v 0 0.7 0.3
v 0 0.85 0.9
v 0 -0.85 0.9
v 0 -0.7 0.3
# The widest section, in the same order
v 3.5 0 0
v 3.5 0.8 0.25
v 3.5 1 0.95
v 3.5 -1 0.95
v 3.5 -0.8 0.25
# The top of the stem
v 6 0 1.1
g transom
f 1 3 2
f 1 4 3
f 1 5 4
g afterbody
f 1 2 7
f 1 7 6
f 2 3 8
f 2 8 7
f 3 4 9
f 3 9 8
f 5 9 4
f 5 10 9
f 1 10 5
f 1 6 10
g bow
f 6 7 11
f 7 8 11
f 8 9 11
f 9 10 11
f 10 6 11
