# A 10 m barge with a tank inside it, in meters.
o barge
v 0 0 0
v 10 0 0
v 0 4 0
v 10 4 0
v 0 0 2
v 10 0 2
v 0 4 2
v 10 4 2
f 1 3 4
f 1 4 2
f 1 2 6
f 1 6 5
f 3 7 8
f 3 8 4
f 1 5 7
f 1 7 3
f 2 4 8
f 2 8 6
f 5 6 8
f 5 8 7
o tank
v 1 1 0.5
v 2 1 0.5
v 1 2 0.5
v 2 2 0.5
v 1 1 1
v 2 1 1
v 1 2 1
v 2 2 1
f 9 11 12
f 9 12 10
f 9 10 14
f 9 14 13
f 11 15 16
f 11 16 12
f 9 13 15
f 9 15 11
f 10 12 16
f 10 16 14
f 13 14 16
f 13 16 15
