# Notes

## Open questions
None.

## Rules that always hold
1. A strand never borrows from a guide across a parting, whether by blending or by joining a clump.
2. Asking for fewer strands gives exactly the first part of the longer list, whether or not they're kept out, and for lighter strands at any one tolerance.
3. Clumping and curling keep each full strand's length, within rounding.
4. A strand starts on the triangle that it records, and no layer moves its root.
5. A strand records every guide that shaped it: recombing any other guide leaves it as it was, unless that guide is rooted on a parting and changes sides. At a parting's end, leaning off the end is a third side. At a corner or a crossing, each wedge is a side.
6. Nothing grows where the density map is zero.
7. The same input and seed always give the same coat.
8. A parting that's drawn in pieces parts the coat as the whole line does.
9. When strands are kept out, none goes in, whether full or lighter, unless it's marked as blocked. To go in is to pass through a triangle of the mesh or an obstacle from front to back, or to leave the root toward the back of its own triangle.
10. Keeping a full strand out never changes its root, its segment lengths or its guides.
11. A full strand that doesn't go in and keeps the gap, and one that's blocked, are exactly as the layers left them.
12. A lighter strand has only points of the full strand, in order, with its root and tip. All else about it is the same.
13. Each point that's left out is within the tolerance, allowing for rounding, of the segment between the kept points on either side of it.
14. Asking for lighter strands doesn't change the full ones.
15. On any mesh, a clump doesn't bend a strand below the level of its root, unless the strand or its leader is headed there. That level is square to the smooth normal, and a leader is judged by its own root's.
16. Blending takes no strand farther below that level than the lowest of its guides alone would, allowing for rounding.

## Other rules
- A loose end that sticks out of a closed region still parts that region. So strokes that overshoot each other can leave strands behind their ends unguided.
- The slot between two legs of a flat sheet is a hole, so the straight way leaps it and decides. A parting from the crotch up doesn't keep the legs apart, though the way around its end usually makes the other guide too far to count.
- A guide that lands on the wrong side of a curved mesh's parting is moved by the parting's leeway, which README.md describes. If two partings run side by side within that, it counts as on both.
- A piece of a parting that goes straight back over another doesn't continue it, so a parting that's given twice parts the coat as it does once.
- A way that crosses a wiggle in a parting and comes back isn't across, provided that some detour meets no parting. A seam can show past a parting's end.
- Where the surface curves, two guides' shadows can overlap just past a parting's end, and a strand there then needs a guide of its own.
- The straight way carries on beyond a hole, where a parting that's drawn over the hole doesn't count.
- A parting along the crest of a ridge keeps apart the ground on its two sides, however tall the ridge is, even if the shortest way goes around it.
- A parting that ends within another's leeway is carried on to meet it. One that overshoots by about that much has no loose end.
- A parting that has a loose end in a guide's region still counts where it runs through another region, or along one that's narrower than an eighth of its length. So a ring on an open parting, or a second stroke that weaves over it, is no window.
- The part of a parting that overhangs a border or a hole is ignored. A parting that stops short of a border leaves a way past.
- A root that no guide reaches fails the growing, unless `unguided_length` is set. One scrap is enough, such as a triangle that's joined only by a corner, or a strip between a parting and a rim.
- A guide doesn't reach a separate piece of the mesh. An edge is a border unless another triangle runs along it in the opposite direction. Where more than two share an edge, they're paired by their order in the mesh.
- A triangle that's narrower than both a millionth of the mesh's size and a hundredth of its own length counts as having no area. It joins its neighbors, but nothing is rooted on it and it doesn't tilt their normals.
- Detours around holes and bends go by way of 1,024 scattered points, and a root that sees none of them searches about 64 triangles around it. So a longer passage that's much finer than their spacing may need a guide of its own.
- A root tries the 16 guides that are nearest in space, any that are about as near as the scattered points around it, and those that these points found. So where a crowd of guides is partly hidden, or beyond rough ground, it may blend some that are a little farther than the nearest. It tries them all before it's left unguided, unless eight points around it are in sight and no guide reaches any.
- Combing that's carried far along a bent limb drifts with the limb's curvature. More guides correct it.
- A blended strand that would go lower than its guides falls less steeply wherever they disagree, so that it only just gets as low. Any other is left as it's blended.
- A strand joins a clump only if it has a straight way to the leader, and already uses or has a straight way to each of the leader's guides. If none of the six nearest clumps will do, it stays loose.
- A strand that starts behind its leader is drawn along the surface toward the leader's root. Where it or its leader dips below the level of its own root, the clump may take it up to twice as far below.
- A strand that reaches farther than its leader goes on the way that the leader was heading, leaving any curl aside. It keeps its own curl there, and on its way to the leader's root.
- To a clump, a strand is curled if a `:curl` came earlier, or if its blended guides bend by over a full circle in all.
- A clump turns each curl around its axis to be in step with the leader's, fully so from a strength of a third. It gathers a curled strand less than its strength says where that would pull the curl straight, as with a high taper or a far leader.
- A clump's leader, and a strand that no guide reaches, aren't bent by that clump.
- A strand keeps the gap from the back of a triangle too, unless it passes through within ten gaps, or has no room behind it. Then it's on its way out, for as long as it climbs by a tenth of its length. If it's slower than that, it's turned out by up to 30 degrees.
- Hair isn't drawn out of a head when its scalp is sunk by over two gaps. A strand that lies between them doesn't go in and keeps the gap, so it's left there, hidden. It comes out once it rises, or has no room. A gap of over half the depth brings all of it out.
- Room for the gap is looked for one segment at a time, and earlier ones aren't moved. Where there's none, the gap is narrowed by a fifth at a time until it fits. A strand will turn sharply to reach room.
- A strand in a clump that meets something head on turns the way that its leader would. One that's straight and exactly head on takes a fixed direction.
- A strand that needs no bending stays as it was, even if the rest of its clump is turned.
- Any triangle that's wider than rounding stops strands, even a sliver of the mesh on which nothing grows. One that a root lies on doesn't stop its strand from leaving, unless it's the root's own.
- A lighter strand keeps a point that the tolerance would let go, if it would go in without it. Its segments may come closer than the gap. A blocked strand is lightened by the tolerance alone, and stays marked even if it then no longer goes in.
- Roots depend only on the mesh, the density map and the seed. Adding a layer doesn't change the random choices of layers of other kinds.
- A density picture is constant over each pixel, and doesn't repeat: texture coordinates outside 0 to 1 are refused.
- Coordinates, lengths, gaps and tolerances beyond 1e60 are refused, since areas would overflow.
