# skewbox
Simulations of materials and seamless patterns use one box that repeats forever, and that box is often slanted. This Stet package does geometry in such a box, in one, two or three dimensions. It finds the true shortest way between two points, unwraps tracks that jumped across the walls, and puts together objects that the walls have split.

## Getting started
You give the box as its *edges*, which are one vector for each dimension. These terms follow from that:
- A *shift* is a whole number of steps along each of the edges that you gave. The shift [2, -1] means twice along the first edge, and once back along the second.
- Moving a point by a shift gives a *copy* of it. You can write any copy, so your points needn't be inside the box.
- A *displacement* is the way from one point to a copy of another. It has a `vector`, and that copy's `shift`.
- A *track* is one point's positions over time. *Unwrapping* it undoes its jumps across the walls.
- A *link*, such as a bond, joins point number `from` to the copy of point number `to` that its `shift` leads to.
- Linked points make a *group*. It's *endless* if some loop of its links has a total shift that isn't zero, so that it joins its own copy. Otherwise it's *whole*.

To try the package, run these commands, where DIR is this folder:

```sh
stet new example tool empty
cd example
stet add DIR geometry/skewbox
```

Then put this program in src/main.stet, and run `stet run src/main.stet`. The comment beside each print shows its output.

```stet
import geometry/skewbox { PeriodicBox, nearest_links, reassemble, unwrap }

fn main() {
  box = PeriodicBox([[10.0, 0.0], [24.0, 8.0]])

  // The nearest copy of (32, 7) is at (-2, -1), one step back along each edge.
  nearest = box.displacement([1.0, 1.0], [32.0, 7.0])
  Console.print("{nearest.vector} {nearest.shift}")  // [-3, -2] [-1, -1]

  // This point kept moving right, but its last position was wrapped.
  track = unwrap(box, [[9.0, 1.0], [12.0, 1.0], [5.0, 1.0]])
  Console.print("{track[2].position}")  // [15, 1]

  // These two are linked across a wall, so the second is moved next to the first.
  points = [[4.0, 1.0], [12.0, 1.0]]
  assembly = reassemble(box, points, nearest_links(box, points, [(0, 1)]))
  match assembly.groups[0].extent {
    :whole => Console.print("{assembly.images[1].position}")  // [2, 1]
    :endless(reason) => Console.print("It meets its own copy at {reason.shift}")
  }
}
```

demo/main.stet is a longer tour, in three dimensions. Run it from this folder with `stet run demo/main.stet`.

### Finding the links
If you have only positions, `find_links` links each point to every copy that's within a distance, the *cutoff*. You also give a *limit*, and the call is refused if there are more links than that. A group's `directions` then says in how many independent directions it goes on forever.

This program finds the bonds between the two atoms that repeat in diamond, and sees that they make a framework.

```stet
import geometry/skewbox { PeriodicBox, find_links, link_displacement, reassemble }

fn main() {
  box = PeriodicBox([[0.0, 2.0, 2.0], [2.0, 0.0, 2.0], [2.0, 2.0, 0.0]])
  atoms = [[0.0, 0.0, 0.0], [1.0, 1.0, 1.0]]
  (cutoff, limit) = (1.8, 100)

  bonds = find_links(box, atoms, cutoff, limit)
  first = link_displacement(box, atoms, bonds[0])
  Console.print("{bonds.size} bonds")  // 4 bonds
  Console.print("{first.shift} {first.vector}")  // [-1, 0, 0] [1, -1, -1]

  for group in reassemble(box, atoms, bonds).groups {
    kind = ["molecule", "chain", "sheet", "framework"][group.directions]
    Console.print("{group.members} make a {kind}")  // [0, 1] make a framework
  }
}
```

With `find_links_by_radii`, two points reach as far as the sum of their radii instead. A copy at exactly the cutoff is linked, and so are two points in the same place. The reach may be zero or many boxes long, so a pair may have several links, and a point may link to its own copies.

Each link comes once, from the lower point number to the higher. For a point's own copy, the first nonzero number of the shift is positive. Links are sorted by `from`, then `to`, then `shift`.

### A box from lengths and angles
Crystal data gives a box as a *cell*: the lengths a, b and c, and the angles alpha, beta and gamma in degrees. Alpha is between the second and third edges, beta between the first and third, and gamma between the first and second.

```stet
import geometry/skewbox { box_from_cell, box_from_plane_cell, find_links, reassemble }

fn main() {
  graphene = box_from_cell([2.46, 2.46, 6.7], [90.0, 90.0, 120.0])
  [a, b, c] = graphene.edges
  Console.print("{a} {c}")  // [2.46, 0, 0] [0, 0, 6.7]
  Console.print("{b.map(x => x.round_to(4))}")  // [-1.23, 2.1304, 0]

  atoms = [[0.0, 0.0, 0.0], [0.0, 1.42, 0.0]]
  sheet = reassemble(graphene, atoms, find_links(graphene, atoms, 1.5, 100)).groups[0]
  Console.print("{sheet.directions} directions")  // 2 directions

  rectangle = box_from_plane_cell([10.0, 20.0], 90.0)
  Console.print("{rectangle.edges}")  // [[10, 0], [0, 20]]
}
```

The first edge is exactly a along x. The second lies in the xy plane with positive y, and the third has positive z. From then on it's just like a box made from those edges, and may be refused as flat, as one can.

## Calls
The *short edges* are the shortest ones that repeat space just as yours do. An *image* is a copy's `position` together with its `shift`.

| Call | What it gives |
|-|-|
| `PeriodicBox(edges)` | A box with these edge vectors. |
| `box_from_cell([a, b, c], [alpha, beta, gamma])` | A box in three dimensions, with these lengths, and these angles in degrees. |
| `box_from_plane_cell([a, b], gamma)` | The same in two dimensions. |
| `box.edges` | The edge vectors, in your order. |
| `box.short_edges()` | The shortest equivalent edges, each with the shift that makes it from yours. |
| `box.displacement(from, to)` | The `vector` to the nearest copy of `to`, its `length()`, and that copy's `shift`. |
| `box.image(point, shift)` | The `position` of a copy. |
| `unwrap(box, track)` | Each point's copy nearest to the one before. That's the true path if each step was less than half the shortest of the short edges. |
| `Tracker<3>()`, `tracker.follow(box, point)` | The same, a point at a time, in a box that doesn't change. |
| `nearest_links(box, points, pairs)` | A link to the nearest copy, for each pair of point numbers. For any other copy, write `Link { from, to, shift }`. |
| `find_links(box, points, cutoff, limit)` | A link from each point to every copy of every point that's at most `cutoff` away. |
| `find_links_by_radii(box, points, radii, limit)` | The same, where two points reach as far as the sum of their radii. |
| `link_displacement(box, points, link)` | The displacement to the copy that a link names, nearest or not. It checks only the link's two ends. |
| `reassemble(box, points, links)` | Where each point goes, and the groups. Each is `:whole`, or `:endless` with a loop of links that shows why. Its `directions` are the most loops it has whose total shifts are linearly independent. |

## How far you can trust it
It's proved that the links that are found are exactly those within reach, that a group is called endless exactly when one of its loops has a nonzero total shift, and that every other group's shifts leave no link split. It's also proved that a flat box is refused, and that the exact search for a nearest copy never misses a nearer one.

But most nearest copies come from a faster shortcut in floats, which is only tested. So are the positions, vectors and lengths that come back as floats, and so is the fact that good input gets an answer. [What's proved](#whats-proved) and [What's only tested](#whats-only-tested) have the full lists.

## Warnings
**A pair's own `length()`, used as a cutoff, may miss that pair.** A `length()` is rounded, while a cutoff is exact and has no tolerance. In the diamond above, a bond's `length()` is 1.7320508075688772, and that cutoff finds no links. The next float, 1.7320508075688774, finds all 4. So leave some room in a cutoff.

**Counting groups doesn't count frameworks.** One group may stand for several that pass through each other and never touch. Cuprite is two such frameworks. In a cube of 4, its points (0, 0, 0), (2, 2, 2), (1, 1, 1), (3, 3, 1), (3, 1, 3) and (1, 3, 3) make one group at a cutoff of 2. The same crystal makes two groups in the box (0, 4, 4), (4, 0, 4), (4, 4, 0), which holds twice as many points.

**A track's steps have to be short.** One that's at least half the shortest of the short edges may be taken for a step to another copy. In a line of 10, the track 0, 6, 2 unwraps to 0, -4, -8, even if the true path was 0, 6, 12.

**At exactly half a box, the result depends on which copy you wrote,** and so can whether a group is endless. Such a tie isn't refused, in a link or in a track. In a line of 10, `nearest_links` makes a ring through 0, 2 and 5 whole, and one through 0, 2 and -5 endless. A link with its own shift settles it.

## When the box changes
A tracker belongs to the box in which it first accepted a point. It refuses any other with `:box_changed`, before it looks at the point. After any refusal it's as it was, so it carries on if you give it its own box again.

Two boxes are the same when their edges, as you gave them and in that order, are equal as numbers. So you can make a box again, and 0 equals -0, but there's no tolerance. Edges that are reordered, reversed or otherwise equivalent make a different box, since shifts count your own edges.

At constant pressure or under shear, start at the first point, and add up the vector of each step's displacement, taken in the later frame's box. Such a path has no whole shifts: its positions needn't be copies of your points in any box.

**This way needs each point wrapped into its own frame's box,** unlike the package's calls. Otherwise a point that's ten boxes out puts ten times the box's change into its step. The example wraps a point to its copy that's nearest to the middle of the box. In a slanted box that copy may lie a little outside the walls, but ties aside, the steps never depend on which copies you wrote. A point that's exactly on a wall can be such a tie.

```stet
import geometry/skewbox { PeriodicBox }

fn wrapped<n>(box: PeriodicBox<n>, point: [F64; n]) -> [F64; n] {
  var middle = [0.0; n]
  for edge in box.edges {
    for axis, distance in edge { middle[axis] += distance / 2.0 }
  }

  box.image(point, box.displacement(middle, point).shift).position
}

fn path_through<n>(boxes: [PeriodicBox<n>], points: [[F64; n]]) -> List<[F64; n]> {
  var position = points[0], path: List<[F64; n]> = [points[0]]
  for frame in 1..points.size {
    before = wrapped(boxes[frame - 1], points[frame - 1])
    step = boxes[frame].displacement(before, wrapped(boxes[frame], points[frame]))
    for axis, distance in step.vector { position[axis] += distance }
    path.push(position)
  }

  path
}

fn main() {
  boxes = [PeriodicBox([[10.0]]), PeriodicBox([[10.5]]), PeriodicBox([[10.0]])]
  (points, copies) = ([[8.0], [1.0], [4.0]], [[108.0], [116.5], [114.0]])
  Console.print("{path_through(boxes, points)}")  // [[8], [11.5], [14.5]]
  Console.print("{path_through(boxes, copies)}")  // [[108], [111.5], [114.5]]
}
```

## Refusals
A call fails with a `Problem`:
- `:flat` if the box has no volume, or so little that rounding could account for it. That's at most 2^-48 of the product of its edges' lengths, so being thin doesn't make a box flat. The limit is fixed, and errs both ways, since the edges alone can't tell a sliver that was meant from one that rounding made. A cube that's sheared far enough is refused, as (1, 0, 0), (2e7, 1, 0), (2e7, 0, 1) is. Edges that you worked out yourself from a flat cell's angles, such as three of 120°, may be accepted.
- `:not_finite` for an infinity or a NaN.
- `:bad_cell` if a cell's numbers are all finite, but a length isn't positive, an angle isn't strictly between 0 and 180, or three angles don't clear flat by more than 2^-43 of a degree.
- `:too_far` if a shift doesn't fit in an Int, or a coordinate in an F64.
- `:no_such_point(number)` if a link names a point that isn't in the list.
- `:box_changed` if a tracker is given a box other than its own. No other call fails with it.

Finding links fails with the first of these that applies:
1. `:radii_mismatch` if there isn't one radius for each point.
2. `:not_finite` for any point, cutoff or radius.
3. `:negative_reach` if a cutoff or a radius is negative, which -0 isn't.
4. `:too_many` if there are more links than `limit`. Its cost goes by the points and the limit, so choose a limit that fits your memory. Whether a call succeeds or is refused, allow 40 bytes a link up to the limit, 700 bytes a point, and 10 MB besides. Points take more if any number but zero is outside 1e-20 to 1e20 in size, so then allow 2,500 bytes for each.
5. `:too_far` if the shift of one of the links doesn't fit in an Int.

## Exactness
Each float is taken at its exact value, and rounding never decides a shift. A shortcut in floats answers when one copy is clearly the nearest. Otherwise an exact search in big integers does.

Positions, short edges and the vectors of links are rounded once. Any other displacement's vector is off by at most 1e-10 of its own length, so it's zero exactly when one point is a copy of the other. It's also off by at most 1e-13 of the distance between the points as you gave them.

### A cell's edges
For lengths from 1e-100 to 1e100, each length is off by at most 1e-12 of itself, and each angle's cosine by at most 1e-12. An edge that's at 90° to every other lies exactly along its axis, with exactly its length, and the others have exactly zero on that axis.

Any other edge is rounded, but never to more than its length, so a cutoff of exactly that length reaches along it. Where every angle is 60°, 90° or 120°, and the lengths are from 1e-100 to 1e100, no copy of a point is further from that point than it is on paper. So lengths of 3 and angles of 60° give a point all 12 of its neighbors at a cutoff of 3. **Any other distance may be rounded either way,** such as that between two different points, and a cutoff has no tolerance.

Three angles have to clear flat by more than 2^-43 of a degree, which is about 1.1e-13, at their exact values. Each has to be less than the other two together by more than that, and their sum less than 360° by more than that. Rounding decimals to floats can't make up that much, so a cell that's flat as you wrote it is a `:bad_cell`, as 120, 120, 120 and 10.1, 20.3, 30.4 are.

## Speed and memory
On one core, bench/main.stet makes a box in about 20 µs. A displacement takes 60 ns, or 300 ns if the copy is a thousand times nearer than the point as given, or 3 µs at a tie. Linking and reassembling a million points with three million links takes a second and 300 MB.

Finding links takes no shortcut in floats: every link is decided in big integers, so a tie costs no more. At a fixed density, time and memory grow about in step with the points and links. bench/links.stet times a million points on one core, and peaks under 800 MB. Each time below is the median of seven runs on a noisy machine, where single runs differed from it by up to half.

| A million points | Links | Time |
|-|-:|-:|
| A liquid in a cube | 6 million | 8.2 s |
| The same in a heavily sheared box, having drifted up to 5,000 boxes | 6 million | 8.3 s |
| A droplet in a cube of 1e9 | 5.9 million | 8.0 s |
| A liquid of mixed radii, one of which takes in a quarter of the points | about 6 million | 13.6 s |
| A crystal in the sheared box, with `reassemble` | 3 million | 6.7 s |
| That crystal in the vast cube, with a cutoff that takes in every pair | `:too_many` | 0.5 s |

Large radii that just miss a mass of small points cost little, and bench/near_misses.stet times some. These inputs are slower:
- **A reach that's longer than a short edge,** since each copy near the box is searched from. One point's 2 million links to itself take 6 s, and a million points in a slanted needle of a box, thinner than the cutoff, take 13 s.
- **A tiny number that isn't zero,** since all of them are worked with to as many binary places as the finest. One coordinate of 1e-300 takes the liquid to 20 s and 1.2 GB.
- **Many large radii that small points wrap closely around,** like a shell around a core. A group of points is passed over at once only if the upright box around it is out of reach. Otherwise each costs up to 50 ns, so 1,000 radii of 1,000, in a shell of 100,000 points that they miss by 10 or less, take 5 s.
- **Many pairs that miss by less than 1e-15 of their reach or their largest coordinate,** once they're brought into the box around the origin. Each such pair is tested in big integers, at about 0.6 µs. That shell takes 6 s around just 100 radii, if it's within rounding of them.
- **Unlinked points that agree to 15 digits in every coordinate,** in that same box. Each such pair is tested, so 10,000 of them take 4 s.

## What's proved
These hold in one, two and three dimensions, with each of your floats at its exact value. They share three gaps:
- **Most nearest copies come from the shortcut in floats, which is only tested.** That includes a track's steps and the links from `nearest_links`, and you can't tell which answers it gave. `find_links` and `find_links_by_radii` never use it.
- **The proofs are about shifts.** That a `position`, a `vector` or a `length()` matches its shift is only tested.
- They don't promise an answer. That good input gets one, and not a panic or a needless `:too_far` or `:too_many`, is only tested.

**Boxes**
- `PeriodicBox(edges)` is refused exactly when the box is flat or isn't finite, with the reason listed above. So a box with no volume is never accepted.
- When `short_edges` succeeds, it gives one edge for each dimension. Stepping by their shifts reaches exactly the same copies as stepping along your edges.

**Cells from lengths and angles**
- A cell with an infinity or a NaN is refused as `:not_finite`. Any other is refused as `:bad_cell` exactly when a length or an angle is out of range, or three angles don't clear flat by more than 2^-43 of a degree.
- When the call succeeds, the box is the very one that `PeriodicBox(box.edges)` makes, so it gives the same answers. Its first edge is exactly a along x, and its second lies in the xy plane. The rest of its shape is only tested, apart from the next rule.
- No edge is longer than the length that you gave. That's checked exactly on every call, which shortens the edge until it holds.

**Displacements**
- When the exact search answers, and not the shortcut, no other shift leads to a nearer copy, and the point as you gave it wins a tie.
- A point is refused as `:not_finite` exactly when it isn't finite, shortcut or not. The only other refusal is `:too_far`.

**Tracks and links,** when the call succeeds
- `unwrap` gives an image for each point, in order, and the first has no shift. Each later shift is the one before plus the shift that `displacement` gives for that step. A tracker takes the same steps.
- `nearest_links` gives a link for each pair, in order, with the shift that `displacement` gives.
- Each image from `unwrap`, a tracker or `reassemble` is what `box.image` gives for that point and shift.
- Whatever boxes a tracker is given, all of its shifts count the edges of the box in which it first accepted a point. Each step that the exact search gives is a shortest one in that box.

**Found links,** when the call succeeds
- Every copy that's within the cutoff, or the sum of the radii, is linked, and no other is. Each link runs in the direction given above, and there are no more than the limit.

**Groups,** when `reassemble` succeeds
- Two points share a group exactly when links lead from one to the other.
- A group is called endless exactly when some loop of its links has a nonzero total shift. The loop that's reported is such a loop, with its true total.
- A group's `directions` is the most loops it has whose total shifts are linearly independent. That's 0 exactly when it's whole.
- No link of a whole group is left split across a wall: the shift of `to` is the shift of `from` plus the link's.
- Even an endless group is one piece: links that aren't split lead from its first point to every other.
- Each group's `members` are exactly its points, in order, and the first has no shift. Groups are in the order of their first points.

**Refusals**
- `reassemble` and `nearest_links` refuse a link to a point that isn't in the list, and name a missing point. `nearest_links` may fail for another reason first.
- `link_displacement` fails with a missing end's number exactly when an end is missing. When it succeeds, it gives the link's shift.
- Finding links fails with `:radii_mismatch`, `:not_finite` and `:negative_reach` exactly as listed above. Its only other refusals are `:too_many` and `:too_far`.
- A tracker fails with `:box_changed` exactly when the box's edges differ from those in which it first accepted a point, whatever the point. `unwrap` never does.
- A tracker stays as it was when it refuses a box or a point.

**Inside the package**
- The short edges that it works with are in order of length, and none gets shorter by adding or subtracting those before it.
- Shortening the edges always ends, and so does the exact search for a nearest copy.

## What's only tested
- **The shortcut in floats.** It's compared with the exact search in slanted boxes and in crystals, down to points within a rounding error of a tie. Each of its answers there also has to be further from a tie than rounding could reach. Its limits are proved to fit the error bound in its comments, but that bound was worked out by hand. The two searches together are compared with a plain model that tries every nearby copy.
- Every position, vector and length that's returned as floats. Positions and vectors are compared with exact whole numbers, down to a point and its own copy.
- **That a box from a cell has your lengths and angles,** with positive y and z and exact right angles, and that a good cell is refused only as `:flat`. The edges are measured, at lengths from 1e-100 to 1e100, and down to cells that are all but flat.
- **That no copy is further than it is on paper,** where every angle is 60°, 90° or 120°. Each such cell is tried at drawn lengths, in exact arithmetic that covers every shift. The allowance for rounding was worked out by hand.
- That the margin of 2^-43 is enough to refuse every cell that's flat in decimals.
- That `short_edges` returns its edges shortest first, and that no equivalent edges at all are shorter.
- That swapping two points gives the opposite shift, and that a reported loop passes no point twice.
- **That finding links gives `:too_many` and `:too_far` only when they apply,** and in that order. It's compared with a plain model that tries every pair at every shift, at exactly the limit and one below it.
- That other copies of the points, or equivalent edges, make the same groups with the same directions. That follows from what's proved, but isn't proved itself.
- The time and memory that finding links takes, or refusing to, which are only measured. slow/memory.sh compares the peaks of native builds with the figures above.
- That the programs on this page print what they say, and that the steps in a changing box don't depend on the copies.
- That good points and links are answered, and `:too_far` is given only as listed above.

## What's checked at run time
A box of more than three dimensions, or of none, is the caller's mistake, which a `require` stops. That found links are sorted, and that none comes twice, is checked on every call. An index or a sum that isn't proved safe is checked, so a bug there would panic and not give a wrong answer.
