#!/bin/sh
set -e

stet build demo/main.stet -o tmp/demo >&2
tmp/demo > tmp/demo.txt
diff - tmp/demo.txt <<'END'
The shortest equivalent edges:
  [4, 8, 0], by the shift [-2, 1, 0]
  [10, 0, 0], by the shift [1, 0, 0]
  [5, -2, -9], by the shift [-4, 2, -1]
The nearest copy of a point is 4.58 away:
  [-4, 1, -2], by the shift [-3, 0, -1]
An atom that jumped across two walls:
  [8, 1, 0.5] was at [8, 1, 0.5]
  [11, 1, 0.5] was at [11, 1, 0.5]
  [4, 1, 0.5] was at [14, 1, 0.5]
  [9, 19, 8.5] was at [16, 1, -0.5]
Atoms [0, 1, 2] are whole:
  [0.5, 0.5, 0.25]
  [-0.25, 0.5, 0.25]
  [0.75, 1.25, 0.25]
Atoms [3, 4] go on forever:
  bonds [2, 3] add up to [1, 0, 0]
END
