# Reviews

## 2027-01-09, at 12abd16
Three bugs, all of time or memory. No wrong strand was found, apart from the gaps at the end.

**What I tried,** through a built caller on four cores, with answers compared with plain geometry:
- 1,200 partings on nine kinds of mesh, turned, scaled, moved and rounded to single precision. One ring of only three points, on a long ellipsoid, wasn't laid in its plane, but its way was in doubt. Also 300 sets of regions whose partings were single mesh edges.
- Combing with a known answer on tubes, folds, balls and strips, and whether guides reach all over rough ground, thin shells, spirals and pleats.
- 700 scenes of boxes, rods, plates and panels, for going in, the gap, untouched strands and the tolerance. Also sunken and doubled scalps, and a head 1e9 from the origin.
- Lighter against full strands, at 4 to 2,000 segments. They took at most 1.5 times as long.
- Ties, empty input, extreme settings, and up to 900 partings or 20,000 points of parting.

Below, `sheet` is the function in demo/shapes.stet, and settings that aren't given have their defaults.

### Bugs, worst first
**1. Keeping out takes minutes on a small mesh of long, slanting triangles.**
- Input: a tube of 512 triangles. Let a = (1, 1, 1)/√3, b = (1, −1, 0)/√2 and d = a × b. The mesh is `sheet(256, 1, …)`, with the point 4v·a + 0.3(b cos 2πu + d sin 2πu), and u taken mod 1. One guide runs from p = 2a + 0.3b through p + 0.1b to p + 0.3d. There are 48 segments and `KeepOut { gap: 0.01 }`. Grow 100,000.
- Right: a second or so. The same tube and guide take 0.3 s when upright, with a = (0, 0, 1) and b = (1, 0, 0). Slanting but cut into 100 rows, they take 1.1 s. README.md's worst case is 18 s, for 200,000 triangles.
- Seen: **100 s**, or 0.15 s without `keep_out`. With only 64 sides it's 27 s. A modeler's plain cylinder is like this, once it's tilted.

**2. Growing takes minutes when one side of a parting has many guides and the other has few.**
- Input: the unit square as `sheet(224, 224, …)`, with a parting from (0.5, 0, 0) to (0.5, 1, 0). Guides are upright and 0.05 tall. On the left, 2,000 stand at ((i + 0.5)/80, (j + 0.5)/50), for i under 40 and j under 50. On the right, one stands at (0.75, 0.5). Grow 100,000.
- Right: a few seconds. README.md says that "more guides make it faster" and that "partings cost little". It takes 0.8 s without the parting, and 2.8 s with 12 guides on the left.
- Seen: **185 s**, and 19 s with 200 guides on the left. It's as slow when the right has no guide and `unguided_length` is set.

**3. A small density picture takes gigabytes when it's used on many tiles.**
- Input: 32 by 32 unit squares side by side, each with its own four vertices, whose texture coordinates run from (0, 0) to (1, 1). The picture is 128 by 128, and its pixel i has the value i + 1. There's one upright guide. Call `Coat.new`.
- Right: about 7 MB, by README.md's "450 bytes for each pixel that differs from its neighbors". A picture doesn't repeat, so a caller who wants it tiled has to do this.
- Seen: **7.3 GB and 17 s**, and 1.8 GB for 16 by 16 tiles. At that rate, a picture of 256 by 256 needs about 29 GB, which I didn't run.

### For the owner to decide
README.md or NOTES.md names most of these. Each could hurt a user, and the first seven give no warning.
- **Grass grows through a crate that rests exactly on the ground,** with `keep_out`. Of 162 blades under one, 146 came out of its lid, and none was marked as blocked.
- **Hair stays hidden on a scalp that's sunk by over two gaps.** With a depth of 0.04, a gap of 0.01 and hair combed flat, all 1,000 strands stayed inside the head.
- **A sheet with a back 0.001 behind its front is accepted.** A guide whose root was nearer to the back sent all 998 of the back's strands out through the front.
- **A seam whose vertices differ only by rounding is a crack,** as on a ball made with sin(2π). On the demo's head, that turned 108 of 5,000 strands by over 20 degrees.
- **Five or more guides on one root count as just the first,** though four are blended. Neither page says so.
- **A parting of three points that overhangs a scalp's rim is laid off its line.** On a unit head, 65 of 5,000 strands took the other side's guide, up to 0.035 from the line.
- **Upright grass on a coarse slab leans,** by up to 54 degrees.
- **Lighter strands don't keep the gap between their points.** One came within 0.035 of a head, with a gap of 0.05. They also cut from back to front through a one-sided fence that the full strands go over.
- **Guides don't reach all of a finely folded or coiled mesh,** so growing fails with `:unguided`. One guide missed 24% of a unit sheet with 20 pleats 0.6 deep, and 82% of a spring of 20 turns. Twelve guides missed 54% of 40 pleats 0.4 deep. NOTES.md warns only of narrow passages.
- **Strokes that overshoot at the corners leave roots unguided.** Four in the shape of a #, with one guide inside and two outside, left 22%.
- **A parting from the crotch up can keep two flat legs apart,** though NOTES.md says that it doesn't. On the unit square, with a slot up to y = 0.6 and a parting on to 0.8, a guide at (0.25, 0.3) reached none of the other leg's 1,149 roots.

## 2027-01-09, second review, at a38e234
Four more bugs: two of clumps' shapes, one of time and one of the roots' spread. The code hasn't changed since the review above, so I didn't try its three again.

**What I tried,** through a built caller on four cores. That review looked mostly at partings and obstacles, so I looked at layers, blending and roots:
- 5,000 generated grooms on eight kinds of mesh, including voxels, cones and twisted bands, with extreme layers, density maps, obstacles and tolerances. 131 were refused. The rest had no panic, hang, changed length or root on a black pixel. In 2,000 that had partings, recombing a guide changed strands that don't record it only where it was within a parting's leeway. Without partings, it never did.
- Weights against README.md's formula on balls and tubes, 80 density maps against their known shares, and curls against their radius and pitch. They agreed, to within 0.08 for a weight on a thin tube.
- Clumps, curls and trims in different orders on flat ground, balls and heads, which I drew and looked at.
- Times with up to 100,000 guides or clumps, 20 layers, 400 segments and wide gaps.

Below, `sheet` and `ball` are from demo/shapes.stet. Unless it says otherwise, the mesh is the unit square as `sheet(4, 4, …)`, 1,000 strands grow, and settings have their defaults.

### Bugs, worst first
**1. On a curved mesh, a clump buries upright fur in the skin.**
- Input: `ball(40)`, with one guide from (0, 0, 1) to (0, 0, 1.1). The only layer is the demo's ropes, `Clump { count: 110, strength: 0.85, taper: 0.25 }`.
- Right: every strand stays outside the ball, as it does without the layer. NOTES.md says that a clump doesn't bend a strand below the level of its root, unless the strand or its leader is headed there. Here both head straight out.
- Seen: **185 strands go over 0.01 into the ball,** and 135 end there. Strand 466 goes 0.048 deep, which is half of its length. For each of the 185, the nearest leader points within 20 degrees of the strand's own normal. A plain `Clump { count: 20 }` buries 19. `keep_out` hides it.

**2. Ringlets end in straight spikes that stick out of the coat.**
- Input: one guide through (0.5, 0.5, 0), (0.55, 0.5, 0.1) and (1, 0.5, 0.2), and 48 segments. The layers are `Curl { radius: 0.02, pitch: 0.06 }` and then `Clump { count: 10, strength: 0.9, taper: 0.3 }`.
- Right: curled locks that stay about as low as their leaders. README.md says "Clump afterward for ringlets". No leader rises above 0.124, and nor does any strand without the clump.
- Seen: **spikes up to a height of 0.40,** with or without `keep_out`. In 87 strands, the last 12 or more segments have lost their curl, and turn by under 10 degrees at each joint. Strand 811 has 20 such.
- Upright hair does it too, if it's trimmed before it's clumped. Take a guide from (0.5, 0.5, 0) to (0.5, 0.5, 1), `Curl { radius: 0.03, pitch: 0.1 }`, `Trim { ragged: 0.5 }` and the same clump. Then 115 strands end in such a spike. With the trim last, none does.

**3. Growing takes over a minute when many guides cover only part of a round mesh.**
- Input: `ball(160)`, with 2,000 guides on its cap and no parting. Guide i runs from p to 1.1p, where p is on the unit ball at z = 1 − 0.2(i + 0.5)/2000, and at 2.4i radians around. Grow 100,000.
- Right: a few seconds. README.md says that more guides make it faster. Twelve guides on the same cap take 2 s, and 2,000 over the whole ball take 0.2 s.
- Seen: **71 s**, and 10 s with 200 guides. This resembles bug 2 of the review above, but needs no parting.

**4. On long, thin triangles, roots are spread little better than at random.**
- Input: the unit square as `sheet(256, 1, …)`, which is how a modeler's cylinder is cut. Grow 1,024, and count the roots in 8 by 8 equal cells.
- Right: close to 16 in each. README.md says that roots are "evenly spread at every count", and thinning for a distant view relies on it. `sheet(1, 1, …)` gives exactly 16, and `sheet(23, 23, …)` gives 12 to 20.
- Seen: **8 to 24,** and 6 to 30 over seeds 0 to 19. The variance is 12.5, against 15.75 for random roots. core/roots.tests allows 0.4 of random, but tries only meshes of square cells.

### For the owner to decide
None of these gives a warning.
- **Blending can send strands under the ground, though no guide goes there.** Take a guide through (0.3, 0.5, 0), (0.28, 0.5, 0.1) and (0, 0.5, 0.05), and its mirror image in x = 0.5. Then 218 strands end underground, by up to 0.14. With twelve arching guides combed at random, 62 went under. README.md does say that strands pass through anything without `keep_out`.
- **Curls that are drawn into guides blend into tall, straight hair.** Take two helices at x = 0.3 and 0.7, each 0.3 tall with four turns of radius 0.04, and half a turn out of step. At 48 segments, 217 strands were over 0.6 tall, and up to 1.05. One such guide at 4 segments made every strand 1.05 tall.
- **A pinhole in the mesh can hide the nearest guide.** I took a random 396 of 80,000 triangles out of the unit square, under 20 by 20 guides. For 135 of 10,000 strands, a guide that should weigh over a half weighed under a tenth. NOTES.md warns only of narrow passages.
- **Clumps are slow on pieces that are far apart.** With 20,000 clumps and 100,000 strands, two unit lawns take 9 s when they're 300 apart, and 0.1 s when they're 2 apart.
