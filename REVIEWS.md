# Reviews

## 2027-01-08, at 2fcab4d
**No bug found.**

### What I tried
A separate program imported the package, and I compared its answers with a model in exact fractions, in one, two and three dimensions. The boxes were cubic, close-packed, sheared, thin and all but flat, at scales from 2^-1070 to 2^960.
- **Boxes and displacements:** 5,000 boxes for flatness and short edges, and 56,000 displacements in both directions, at ties, just off them, and up to 1e19 boxes away. Also 30,000 each of images and link vectors, with shifts up to an Int's limit.
- **Links:** 6,000 searches by cutoff or radii, at exactly the limit and below it.
- **Groups and tracks:** 10,000 random sets of links for their directions, loops and positions, and 500 known paths that were wrapped and then unwrapped.
- **Cells:** 70,000 against 100-digit arithmetic, many at the edge of flat. No refusal was wrong, right angles were exact, and the worst error was 3e-16.
- **Wild numbers:** 40,000 calls from the whole range of floats, with no panic or hang.
- **Speed:** 200,000 points as a liquid, sorted, as a droplet, a sheet or a wire in vapor, in a thin slab, all in one place, with mixed radii, and with a cutoff in the wrong units. Each took under 5 s.

### For the owner to decide
README.md names each of these gaps, but each could still hurt a user.
1. **Should a cell that's flat on paper be refused?** With lengths 10, 10, 10, the angles 119.9, 120, 120.1 give `:bad_cell`. But 119.8, 120.1, 120.1, which also add up to 360, make a box 2e-7 high, where a point is 0.001 from its own copy. The angles 10.1, 20.3, 30.4 are accepted too.
2. **Should a cutoff of exactly an edge's length always reach along that edge?** Lengths 3, 3, 3 and angles 60, 60, 60 are a face-centered cubic crystal. One point at cutoff 3 gets 2 links and makes a sheet, where on paper it gets 6 and makes a framework. With 10 in place of 3, it gets 5 and makes a framework. Hexagonal cells with a = b from 2.00 to 6.00 lose one of their 3 links in 192 cases of 401. It's the surprise that the last ticket removed for right angles.
3. **Is "40 bytes a link" the right guide for choosing a limit?** It fits a refusal, but a call that succeeds peaks at twice that. With 1,000 random points in a cube of 10, cutoff 16.8 and limit 10 million, `find_links` alone took 797 MB for its 9.9 million links.
4. **Should `:too_many` be quick even where large radii just miss many small points?** In a cube of 1e9, take a 100 × 100 × 10 grid of spacing 1 and radius 0.5, and 1,000 points of radius 1,000 near (-800, -800, -800). With limit 600,000, the refusal took 26 s.
5. **Should a track warn of a step that may be too long?** In a line of 10, the true path 0, 6, 12, given as 0, 6, 2, unwraps to 0, -4, -8 without a word. The positions alone can't tell the two apart.

The limit for flat boxes and the rule for ties behave as README.md says, and the owner has already settled both.

## 2027-01-08, second review, at 91d6c44
**No bug found.**

### What I tried
The first review checked single calls against models. I looked at whole jobs, and at the program that imports the package.
- **Real crystals:** graphite, selenium, MoS2, silicon, iron, magnesium and iodine, each in 64 supercells, with atoms shuffled and moved up to 999 boxes. All had their known bonds, groups and directions, by cutoff and by radii. Feeding the reassembled positions back in gave the same groups, and moved no molecule.
- **The shortcut in floats:** 1.8 million displacements in crystal cells, nearly all at or near ties, against the same problems scaled by 2^400, which only the exact search takes. No shift differed, and every vector kept its ten digits.
- **Large graphs:** a million points as a ring, a star, endless pairs, lone points and points linked to themselves, and a million links between two points. Each was reassembled in under a second.
- **Other sizes:** a million points in a line and in a plane, lengths near 1e-10 and 1e24, an open axis as long as the largest float, cutoffs of 0 and 5e-324, and radii from a power law. No search for links took over 11 s. In needles and plates up to 1e308 long, a displacement averaged at most 20 µs.
- **Trackers:** 50 million steps with no drift, a copy that went its own way, and a restart from the last position, since a tracker can't be saved as Json or Bytes.
- **Importers:** `stet release` and `stet prove deps` pass in a program that adds the package. Sixteen tasks that shared a box agreed. JavaScript and Wasm builds printed what the native one did, for the crystals and 2,700 of those displacements. A caller can't change a box's edges.

### For the owner to decide
None of these breaks a stated rule, but each could hurt a user.
1. **Should README's way for a changing box say that the points have to be wrapped?** Its path depends on which copies you wrote, though README says elsewhere that points needn't be inside the box. In lines of 10, 10.5 and 10, its points 8, 1, 4 make steps of 3.5 and 3. Their copies 108, 116.5, 114 make steps of -2 and -2.5, without a word.
2. **Should a group say how many separate nets it stands for?** Cuprite is two frameworks that pass through each other and never touch. In a cube of 4, take (0, 0, 0), (2, 2, 2), (1, 1, 1), (3, 3, 1), (3, 1, 3) and (1, 3, 3), at cutoff 2. That's one group, its 2 × 2 × 2 supercell is two, and its 3 × 3 × 3 is one again. So counting groups doesn't count frameworks, and README doesn't warn of it.
3. **Should README warn against using a `length()` as a cutoff?** It's rounded, and the cutoff is exact. In README's diamond, the bond's `length()` is 1.7320508075688772, and that cutoff finds none of the 4 bonds. Of 10,000 random pairs, 5,009 weren't linked at their own `length()`.
4. **Should one large radius in a needle of a box be quick?** Two of README's slow inputs multiply there. In a box of 1 × 1 × 1,000, put a point of radius 100 at the origin, and 10,000 of radius 0 at (i / 10,000, 0.5, 100). The 62,814 links took 63 s, and `:too_many` at limit 10,000 took 20 s. With the small points at z = 101, those took 0.3 s and 0.05 s. I had to contrive this input.
