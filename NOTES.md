# Notes

## Open questions
- **How flat is flat?** The edges (0.1, 0.2, 0.3), (0.4, 0.5, 0.6) and (0.7, 0.8, 0.9) lie in a plane, but as floats they enclose a sliver that only rounding made. So a box counts as flat when its volume is at most 2^-48 (about 3.6e-15) of the product of its edges' lengths. That limit errs both ways. It refuses (1, 0, 0), (2e7, 1, 0) and (2e7, 0, 1), which repeat space exactly as a unit cube does. And it accepts a flat cell that's worked out from three angles of 120°, since the usual formula's square root turns rounding into a height of 3e-8. Should only a volume of exactly zero be refused, or should the caller choose the limit?
- **How many dimensions?** The spec speaks of materials and patterns, so a box has one, two or three.
- **Which copy does a link reach?** The spec doesn't say. It's the nearest, unless the link gives its own shift.
- **Should a tie be refused in a link or a track?** At exactly half a box, the point as given wins, so the result depends on which copy the caller wrote. In a line of length 10, a ring through 0, 2 and 5 is whole, and one through 0, 2 and -5 is endless. Refusing would show that it's a guess, but would turn away crystals that are two sites wide.
- **Is speed worth more than a proof of rule 1?** The shortcut in floats is kept, since the exact search takes about 70 times as long. README.md says where that leaves the proof. Dropping the shortcut would close the gap, and rewriting it in fixed-point integers might.

## Rules that must always hold
1. No other copy of a point is nearer than the one that I'm given.
2. The shifts that I'm given are exact, and count my own edges, not the shortened ones.
3. The shortened edges repeat space exactly as mine do: no copy is gained or lost.
4. A flat box is refused.
5. An unwrapped track only moves my points by whole shifts, and each of its steps is a shortest one.
6. A group is called endless exactly when some loop of its links has a nonzero total shift.
7. Any other group comes back whole, with no link left split across a wall.
8. Whatever boxes I hand a tracker, the images that it returns are all copies in one box, and each step between them is a shortest one.
9. A tracker refuses a box exactly when its edges differ from those in which it first accepted a point.
10. A refusal leaves a tracker as it was.

## Other rules
- Among equally near copies, the point as it was given wins. Otherwise the choice is arbitrary but repeatable, and swapping the two points gives the opposite shift.
- The short edges come shortest first, and their handedness may differ from the box's. The order is by exact length, so in a near tie their rounded `length()`s can be out of order in the last digit.
- `length()` is infinite for a vector that's longer than the largest float.
- A track's single step, and a reported loop's total, each have to fit in an Int too, or the call fails with `:too_far`.
- The first point of a track or a group stays where it is.
- Groups are in the order of their first points, and members in the order given. A point with no links is a whole group.
- A link can be walked either way, may be repeated, and may join a point to its own copy.
- An endless group is still laid out as one connected piece. Its loop passes no point twice, but may not be its shortest.
