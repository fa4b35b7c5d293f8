# Notes

## Open questions
- **How flat is flat?** The edges (0.1, 0.2, 0.3), (0.4, 0.5, 0.6) and (0.7, 0.8, 0.9) lie in a plane, but as floats they enclose a sliver that only rounding made. So a box counts as flat when its volume is at most 2^-48 (about 3.6e-15) of the product of its edges' lengths. Should only a volume of exactly zero be refused?
- **How many dimensions?** The spec speaks of materials and patterns, so a box has one, two or three.
- **Which copy does a link reach?** The spec doesn't say. It's the nearest, unless the link gives its own shift.

## Rules that must always hold
1. No other copy of a point is nearer than the one that I'm given.
2. The shifts that I'm given are exact, and count my own edges, not the shortened ones.
3. The shortened edges repeat space exactly as mine do: no copy is gained or lost.
4. A flat box is refused.
5. An unwrapped track only moves my points by whole shifts, and each of its steps is a shortest one.
6. A group is called endless exactly when some loop of its links has a nonzero total shift.
7. Any other group comes back whole, with no link left split across a wall.

## Other rules
- Among equally near copies, the point as it was given wins. Otherwise the choice is arbitrary but repeatable, and swapping the two points gives the opposite shift.
- The short edges come shortest first, and their handedness may differ from the box's.
- A box doesn't change during a track.
- The first point of a track or a group stays where it is.
- Groups are in the order of their first points, and members in the order given. A point with no links is a whole group.
- A link can be walked either way, may be repeated, and may join a point to its own copy.
- An endless group is still laid out as one connected piece. Its loop passes no point twice, but may not be its shortest.
