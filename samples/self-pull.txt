# Star 1 is in the corner of a square whose mass is nearly all in the opposite corner.
# From a threshold of 0.80, that square passes the test although it holds star 1.
x    y    mass
0    0    1
10   10   40
9    9.5  30
9.5  8.5  30
