# skewbox
Geometry in a slanted box that repeats forever, in one, two or three dimensions. It finds the truly nearest copy of a point however slanted the box is, unwraps tracks that jumped across the walls, and reassembles linked groups or reports that they go on forever.

Add it to a program with `stet add DIR geometry/skewbox`, where DIR is this folder.

```stet
import geometry/skewbox { PeriodicBox, nearest_links, reassemble, unwrap }

fn main() {
  box = PeriodicBox([[10.0, 0.0], [24.0, 8.0]])

  nearest = box.displacement([1.0, 1.0], [32.0, 7.0])
  Console.print("{nearest.vector} {nearest.shift}")  // [-3, -2] [-1, -1]

  track = unwrap(box, [[9.0, 1.0], [12.0, 1.0], [5.0, 1.0]])
  Console.print("{track[2].position}")  // [15, 1]

  points = [[4.0, 1.0], [12.0, 1.0]]
  assembly = reassemble(box, points, nearest_links(box, points, [(0, 1)]))
  match assembly.groups[0].extent {
    :whole => Console.print("{assembly.images[1].position}")  // [2, 1]
    :endless(reason) => Console.print("It meets its own copy at {reason.shift}")
  }
}
```

demo/main.stet is a longer tour, in three dimensions. Build it with `stet build demo/main.stet -o tmp/demo`.

## Calls
A *shift* is a whole number for each edge, and moving a point by one gives a *copy* of it. Shifts always count the edges that you gave. Points needn't be inside the box.

| Call | What it gives |
|-|-|
| `PeriodicBox(edges)` | A box with these edge vectors. |
| `box.short_edges()` | The shortest equivalent edges, each with the shift that makes it from yours. |
| `box.displacement(from, to)` | The `vector` to the nearest copy of `to`, its `length()`, and that copy's `shift`. |
| `box.image(point, shift)` | The `position` of a copy. |
| `unwrap(box, track)` | Each point's copy nearest to the one before. That's the true path if each step was less than half the shortest of the short edges. |
| `Tracker<3>()`, `tracker.follow(box, point)` | The same, a point at a time. |
| `nearest_links(box, points, pairs)` | A link to the nearest copy, for each pair of point numbers. For any other copy, write `Link { from, to, shift }`. |
| `reassemble(box, points, links)` | Where each point goes, and the groups. Each is `:whole`, or `:endless` with a loop of links that shows why. |

A call fails with a `Problem`:
- `:flat` if the box has no volume, or so little that rounding could account for it. That's at most 2^-48 of the product of its edges' lengths, so being thin doesn't make a box flat.
- `:not_finite` for an infinity or a NaN.
- `:too_far` if a shift doesn't fit in an Int, or a coordinate in an F64.
- `:no_such_point(number)` if a link names a point that isn't in the list.

## Exactness and speed
Each float is taken at its exact value, and rounding never decides a shift. A shortcut in floats answers when one copy is clearly the nearest. Otherwise an exact search in big integers does.

Positions and short edges are rounded once. A displacement's vector may be off by 1e-13 of the distance between the points as you gave them.

On one core, bench/main.stet makes a box in about 20 µs. A displacement takes 60 ns, or 3 µs at a tie. Linking and reassembling a million points with three million links takes a second and 300 MB.

## What's proved
For the exact arithmetic, on whole numbers of any size:
- A box with no volume is found to be flat.
- The short edges give exactly the same copies as yours. They're in order of length, and none gets shorter by adding or subtracting those before it.
- The exact search's shift leads to the copy that it found, and no other shift leads to a nearer one.
- The shortening and the search both end.

For calls that succeed, in one, two and three dimensions:
- A group is called endless exactly when some loop of its links has a nonzero total shift. The loop that's reported is such a loop, with its true total.
- A link's ends are in the same group, by `group_of`. In a whole group, their shifts differ by exactly the link's.
- A tracker's shift grows by exactly the shift that `displacement` gives for each step.

A tracker is also proved to stay as it was when it refuses a point.

## What's only tested
- **The shortcut in floats, which gives most displacements.** It's compared with the exact search, down to points within a rounding error of a tie, and the two together are compared with a plain model that tries every nearby copy.
- Converting floats to whole numbers and back, fitting one or two dimensions into three, and every position and vector that's returned as floats.
- That no equivalent edges at all are shorter, and the rules for ties.
- That `unwrap` follows each point in order, that a group holds only points that are linked together, and its list of `members`.
- That good input is answered, and other input fails as listed above.

A box of more than three dimensions, or of none, is the caller's mistake, which a `require` stops.
