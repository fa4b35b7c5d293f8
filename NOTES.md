# Notes

## Rules that must always hold
1. No other copy of a point is nearer than the one that I'm given.
2. The shifts that I'm given are exact, and count my own edges, not the shortened ones.
3. The shortened edges repeat space exactly as mine do: no copy is gained or lost.
4. A flat box is refused, and so is a cell that's flat as I wrote it in decimals.
5. An unwrapped track only moves my points by whole shifts of one box, whatever boxes I hand a tracker, and each of its steps is a shortest one.
6. A tracker refuses a box exactly when its edges differ from those in which it first accepted a point. No refusal, of a box or a point, changes a tracker.
7. A group's count of directions is exact. The group is endless, and the count is above 0, exactly when some loop of its links has a nonzero total shift.
8. Any other group comes back whole, with no link left split across a wall.
9. When links are found, every copy within reach is linked exactly once, and no other is.
10. Writing my points as other exact copies, or my box with equivalent edges, changes neither the groups that are found nor their directions.
11. A box that's made from lengths and angles has them: each length to 1e-12 of itself, and each angle's cosine to 1e-12, for lengths from 1e-100 to 1e100.
12. Such a box gives the same answers as one that's made from the edges that I read back.
13. A cutoff of exactly a length that I gave reaches along that edge. Where every angle is 60, 90 or 120, and the lengths are from 1e-100 to 1e100, no copy of a point is further from that point than it is on paper.

## Other rules
- If several copies are equally near, and the point as it was given isn't one of them, the choice is arbitrary but repeatable.
- The short edges' handedness may differ from the box's. Their order is by exact length, so in a near tie their rounded `length()`s can be out of order in the last digit.
- `length()` is infinite for a vector that's longer than the largest float.
- A track's single step, and a reported loop's total, each have to fit in an Int, or the call fails with `:too_far`. The total of a loop that isn't reported may be of any size.
- A point with no links is a whole group.
- A link can be walked either way, and may be repeated.
- The loop that's reported for an endless group may not be its shortest.
- A sum of two radii isn't rounded, and a copy at exactly that distance is within reach.
- A negative limit is `:too_many` even with no links, since none is more than that.
- A cutoff, a radius, a length or an angle that isn't finite has the same message as a coordinate that isn't.
- A link's displacement first checks that its ends exist, `from` before `to`, and then that they're finite.
- A cell's length isn't refused for being outside 1e-100 to 1e100.
- A plane's angle that's in range, but within 2^-43 of a degree of 0 or 180, is `:flat`, and not a `:bad_cell`.
- A plane's cell is `:flat` if it would be with its second edge rounded to nearest, though the shortened edge might just clear the limit.
