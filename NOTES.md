# Notes

## Open questions
- Should README's example for a changing box wrap a point between the walls of a slanted box? It takes the copy nearest to the box's middle, since no call gives fractional coordinates. That's the same in a line or a rectangular box, and never depends on the copy that was written. In a slanted box, a point near a corner may wrap to just outside.

## Rules that must always hold
1. No other copy of a point is nearer than the one that I'm given.
2. The shifts that I'm given are exact, and count my own edges, not the shortened ones.
3. The shortened edges repeat space exactly as mine do: no copy is gained or lost.
4. A flat box is refused.
5. An unwrapped track only moves my points by whole shifts, and each of its steps is a shortest one.
6. A group is called endless exactly when some loop of its links has a nonzero total shift.
7. Any other group comes back whole, with no link left split across a wall.
8. Whatever boxes I hand a tracker, the images that it returns are all copies in one box, and each step between them is a shortest one.
9. A tracker refuses a box exactly when its edges differ from those in which it first accepted a point.
10. A refusal leaves a tracker as it was.
11. When links are found, every copy within reach is linked exactly once, and no other is.
12. Writing my points as other exact copies, or my box with equivalent edges, changes neither the groups that are found nor their directions.
13. A group's count of directions is exact, and is 0 exactly when it's whole.
14. A box that's made from lengths and angles has them: each length to 1e-12 of itself, and each angle's cosine to 1e-12, for lengths from 1e-100 to 1e100.
15. It gives the same answers as a box that's made from the edges that I read back.
16. A cell that's flat as I wrote it in decimals is refused.
17. A cutoff of exactly a length that I gave reaches along that edge.
18. Where every angle is 60, 90 or 120, no copy of a point is further from that point than it is on paper, for lengths from 1e-100 to 1e100.

## Other rules
- A box has one, two or three dimensions.
- A box is flat when its volume is at most 2^-48 of the product of its edges' lengths, and the caller can't choose that limit. The edges alone can't tell a sliver that was meant from one that rounding made.
- A link reaches the nearest copy, unless it gives its own shift.
- A tie isn't refused, in a link or in a track.
- The shortcut in floats stays for its speed, and README.md has to say that it's only tested.
- Among equally near copies, the point as it was given wins. Otherwise the choice is arbitrary but repeatable, and swapping the two points gives the opposite shift.
- The short edges come shortest first, and their handedness may differ from the box's. The order is by exact length, so in a near tie their rounded `length()`s can be out of order in the last digit.
- `length()` is infinite for a vector that's longer than the largest float.
- A track's single step, and a reported loop's total, each have to fit in an Int too, or the call fails with `:too_far`.
- The first point of a track or a group stays where it is.
- Groups are in the order of their first points, and members in the order given. A point with no links is a whole group.
- A link can be walked either way, may be repeated, and may join a point to its own copy.
- An endless group is still laid out as one connected piece. Its loop passes no point twice, but may not be its shortest.
- A copy at exactly the cutoff, or at exactly the sum of two radii, is within reach. Each float counts at its exact value, and so does that sum.
- A found link runs from the lower point number to the higher, and one to a point's own copy has a shift whose first nonzero number is positive. They're sorted by first point, second point and shift.
- Finding links fails with the first that applies of `:radii_mismatch`, `:not_finite`, `:negative_reach`, `:too_many` and `:too_far`. The last is only for the shift of a link that would be given.
- The cost of `:too_many` goes by the points and the limit, however many links there would be, apart from the slow inputs that README.md names.
- The memory that README.md says to allow covers the peak of a call that succeeds, as well as one that's refused.
- A negative limit is `:too_many` even with no links, since none is more than that.
- A cutoff, a radius, a length or an angle that isn't finite has the same message as a coordinate that isn't.
- Counting directions never makes `reassemble` fail, even where a loop that isn't reported has a total beyond an Int.
- A link's displacement checks only its two ends: first that they exist, `from` before `to`, and then that they're finite.
- A cell's first edge is exactly its length along x. The second lies in the xy plane with positive y, and the third has positive z.
- A cell's edge that's at 90 degrees to every other lies exactly along its axis, with exactly its length, and the others have exactly zero on that axis. No other angle is promised to be exact.
- Making a box from a cell fails with the first that applies of `:not_finite`, `:bad_cell` and `:flat`.
- The margin of 2^-43 of a degree is only for three angles. A plane's angle that's nearer than that to 0 or 180 is `:flat`, and not a `:bad_cell`.
- A length outside 1e-100 to 1e100 isn't refused for that, and its edge is still no longer than it.
- A plane's cell is `:flat` if it would be with its second edge rounded to nearest, though the shortened edge might just clear the limit.
