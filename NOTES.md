# Notes

## Open questions
None.

## Rules that always hold
1. The same input and seed always give the same coat. Asking for fewer strands gives exactly the first part of the longer list, whether or not they're kept out, and for lighter strands at any one tolerance.
2. A strand starts on the triangle that it records, and never where the density map is zero. No layer moves its root, and nor does keeping it out.
3. Clumping, curling and keeping out keep the length of each segment of a full strand, within rounding.
4. A strand never borrows from a guide across a parting, whether by blending or by joining a clump. A parting that's drawn in pieces parts the coat as the whole line does.
5. A strand records every guide that shaped it: recombing any other guide leaves it as it was, unless that guide is rooted on a parting and changes sides. At a parting's end, leaning off the end is a third side. At a corner or a crossing, each wedge is a side.
6. On any mesh, blending takes no strand farther below the level of its root than the lowest of its guides alone would, allowing for rounding. A clump doesn't bend a strand below that level, unless the strand or its leader is headed there. The level is square to the smooth normal, and a leader is judged by its own root's.
7. When strands are kept out, none goes in, whether full or lighter, unless it's marked as blocked. To go in is to pass through a triangle of the mesh or an obstacle from front to back, or to leave the root toward the back of its own triangle.
8. Keeping out never changes a strand's guides. A full strand that's blocked is exactly as the layers left it. So is one that doesn't go in and keeps the gap, even if the rest of its clump is turned.
9. A lighter strand is the full strand with some points left out, and all else about it is the same. Its root and tip stay. Each point that's left out is within the tolerance, allowing for rounding, of the segment between the kept points on either side of it.

## Other rules
### Meshes and roots
- An edge is a border unless another triangle runs along it in the opposite direction. Where more than two share an edge, they're paired by their order in the mesh.
- A triangle that's narrower than both a millionth of the mesh's size and a hundredth of its own length counts as having no area. It joins its neighbors, but nothing is rooted on it and it doesn't tilt their normals. It still stops strands that are kept out, if it's wider than rounding.
- Roots depend only on the mesh, the density map and the seed. Adding a layer doesn't change the random choices of layers of other kinds.

### Partings
- The part of a parting that overhangs a border or a hole is ignored. A parting that stops short of a border leaves a way past.
- The straight way leaps a hole, such as the slot between two legs of a flat sheet. A parting from the crotch up can still keep those legs apart, since a guide has to get around its end to reach the other leg.
- A piece of a parting that goes straight back over another doesn't continue it, so a parting that's given twice parts the coat as it does once.
- A parting that ends within another's leeway is carried on to meet it, and one that overshoots by about that much has no loose end. Strokes that overshoot by more can leave strands behind their ends unguided.
- A parting that has a loose end in a guide's region still counts where it runs through another region, or along one that's narrower than an eighth of its length. So a ring on an open parting, or a second stroke that weaves over it, is no window.
- A way that crosses a wiggle in a parting and comes back isn't across, provided that some detour meets no parting.
- A seam can show just past a parting's end. Where the surface curves, two guides' shadows can overlap there, and a strand then needs a guide of its own.
- A parting along the crest of a ridge keeps apart the ground on its two sides, however tall the ridge is, even if the shortest way goes around it.
- If two partings run side by side within their leeway, a guide between them counts as on both.

### Guides
- A guide doesn't reach a separate piece of the mesh. So one scrap can fail the growing, such as a triangle that's joined only by a corner, or a strip between a parting and a rim.
- A root that sees none of the 1,024 scattered points looks for a detour from about 64 triangles around it.
- A root tries the 16 guides that are nearest in space, any that are about as near as the scattered points around it, and those that these points found. It tries them all before it's left unguided, unless eight points around it are in sight and no guide reaches any.
- Combing that's carried far along a bent limb drifts with the limb's curvature. More guides correct it.
- A blended strand that would go lower than its guides falls less steeply wherever they disagree, so that it only just gets as low.

### Clumps
- A strand joins a clump only if it has a straight way to the leader, and already uses or has a straight way to each of the leader's guides. If none of the six nearest clumps will do, it stays loose.
- A clump doesn't bend its own leader, or a strand that no guide reaches.
- A strand that starts behind its leader is drawn along the surface toward the leader's root. One that reaches farther than its leader goes on the way that the leader was heading, leaving any curl aside. It keeps its own curl in both places.
- Where a strand or its leader dips below the level of its own root, the clump may take the strand up to twice as far below.
- To a clump, a strand is curled if a `:curl` came earlier, or if its blended guides bend by over a full circle in all.
- A clump turns each curl around its axis to be in step with the leader's, fully so from a strength of a third. It gathers a curled strand less than its strength says where that would pull the curl straight, as with a high taper or a far leader.

### Keeping out
- A triangle that a root lies on doesn't stop its strand from leaving, unless it's the root's own.
- A strand keeps the gap from the back of a triangle too, unless it passes through within ten gaps, or has no room behind it. Then it's on its way out, for as long as it climbs by a tenth of its length. If it's slower than that, it's turned out by up to 30 degrees.
- Hair isn't drawn out of a head when its scalp is sunk by over two gaps. A strand that lies between them doesn't go in and keeps the gap, so it's left there, hidden. It comes out once it rises, or has no room. A gap of over half the depth brings all of it out.
- Where there's no room for the gap, it's narrowed by a fifth at a time until it fits. A strand will turn sharply to reach room.
- A strand in a clump that meets something head on turns the way that its leader would. One that's straight and exactly head on takes a fixed direction.
- A blocked strand is lightened by the tolerance alone, and stays marked even if it then no longer goes in.
