# Reviews

## 2027-01-09, at 12abd16
Three bugs, all of time or memory. No wrong strand was found, apart from the gaps at the end.

**What I tried,** through a built caller on four cores, with answers compared with plain geometry:
- 1,200 partings on nine kinds of mesh, turned, scaled, moved and rounded to single precision. One ring of only three points, on a long ellipsoid, wasn't laid in its plane, but its way was in doubt. Also 300 sets of regions whose partings were single mesh edges.
- Combing with a known answer on tubes, folds, balls and strips, and whether guides reach all over rough ground, thin shells, spirals and pleats.
- 700 scenes of boxes, rods, plates and panels, for going in, the gap, untouched strands and the tolerance. Also sunken and doubled scalps, and a head 1e9 from the origin.
- Lighter against full strands, at 4 to 2,000 segments. They took at most 1.5 times as long.
- Ties, empty input, extreme settings, and up to 900 partings or 20,000 points of parting.

Below, `sheet` is the function in demo/shapes.stet, and settings that aren't given have their defaults.

### Bugs, worst first
**1. Keeping out takes minutes on a small mesh of long, slanting triangles.**
- Input: a tube of 512 triangles. Let a = (1, 1, 1)/√3, b = (1, −1, 0)/√2 and d = a × b. The mesh is `sheet(256, 1, …)`, with the point 4v·a + 0.3(b cos 2πu + d sin 2πu), and u taken mod 1. One guide runs from p = 2a + 0.3b through p + 0.1b to p + 0.3d. There are 48 segments and `KeepOut { gap: 0.01 }`. Grow 100,000.
- Right: a second or so. The same tube and guide take 0.3 s when upright, with a = (0, 0, 1) and b = (1, 0, 0). Slanting but cut into 100 rows, they take 1.1 s. README.md's worst case is 18 s, for 200,000 triangles.
- Seen: **100 s**, or 0.15 s without `keep_out`. With only 64 sides it's 27 s. A modeler's plain cylinder is like this, once it's tilted.

**2. Growing takes minutes when one side of a parting has many guides and the other has few.**
- Input: the unit square as `sheet(224, 224, …)`, with a parting from (0.5, 0, 0) to (0.5, 1, 0). Guides are upright and 0.05 tall. On the left, 2,000 stand at ((i + 0.5)/80, (j + 0.5)/50), for i under 40 and j under 50. On the right, one stands at (0.75, 0.5). Grow 100,000.
- Right: a few seconds. README.md says that "more guides make it faster" and that "partings cost little". It takes 0.8 s without the parting, and 2.8 s with 12 guides on the left.
- Seen: **185 s**, and 19 s with 200 guides on the left. It's as slow when the right has no guide and `unguided_length` is set.

**3. A small density picture takes gigabytes when it's used on many tiles.**
- Input: 32 by 32 unit squares side by side, each with its own four vertices, whose texture coordinates run from (0, 0) to (1, 1). The picture is 128 by 128, and its pixel i has the value i + 1. There's one upright guide. Call `Coat.new`.
- Right: about 7 MB, by README.md's "450 bytes for each pixel that differs from its neighbors". A picture doesn't repeat, so a caller who wants it tiled has to do this.
- Seen: **7.3 GB and 17 s**, and 1.8 GB for 16 by 16 tiles. At that rate, a picture of 256 by 256 needs about 29 GB, which I didn't run.

### For the owner to decide
README.md or NOTES.md names most of these. Each could hurt a user, and the first seven give no warning.
- **Grass grows through a crate that rests exactly on the ground,** with `keep_out`. Of 162 blades under one, 146 came out of its lid, and none was marked as blocked.
- **Hair stays hidden on a scalp that's sunk by over two gaps.** With a depth of 0.04, a gap of 0.01 and hair combed flat, all 1,000 strands stayed inside the head.
- **A sheet with a back 0.001 behind its front is accepted.** A guide whose root was nearer to the back sent all 998 of the back's strands out through the front.
- **A seam whose vertices differ only by rounding is a crack,** as on a ball made with sin(2π). On the demo's head, that turned 108 of 5,000 strands by over 20 degrees.
- **Five or more guides on one root count as just the first,** though four are blended. Neither page says so.
- **A parting of three points that overhangs a scalp's rim is laid off its line.** On a unit head, 65 of 5,000 strands took the other side's guide, up to 0.035 from the line.
- **Upright grass on a coarse slab leans,** by up to 54 degrees.
- **Lighter strands don't keep the gap between their points.** One came within 0.035 of a head, with a gap of 0.05. They also cut from back to front through a one-sided fence that the full strands go over.
- **Guides don't reach all of a finely folded or coiled mesh,** so growing fails with `:unguided`. One guide missed 24% of a unit sheet with 20 pleats 0.6 deep, and 82% of a spring of 20 turns. Twelve guides missed 54% of 40 pleats 0.4 deep. NOTES.md warns only of narrow passages.
- **Strokes that overshoot at the corners leave roots unguided.** Four in the shape of a #, with one guide inside and two outside, left 22%.
- **A parting from the crotch up can keep two flat legs apart,** though NOTES.md says that it doesn't. On the unit square, with a slot up to y = 0.6 and a parting on to 0.8, a guide at (0.25, 0.3) reached none of the other leg's 1,149 roots.
