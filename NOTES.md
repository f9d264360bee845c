# Notes

## Open questions
- **What is "across" a parting that doesn't divide the surface?** A guide is across it if the straight way over the surface, from the strand's root to the guide's, ends on its other side. So guides mix again past a parting's end, and a seam can show there. A way that crosses a wiggle and comes back isn't across, provided that some detour meets no parting. The straight way carries on beyond a hole. Where it never arrives, as between two limbs, only the parts up to the first gap from each end are judged, each for no more than the detour's length. A parting that divides the surface keeps no guide from its own side.
- **Are partings that continue each other one parting?** Each is judged by itself. So a way that crosses one and comes back over the other is across both, and a zigzag that's drawn in pieces can leave strands unguided where one line wouldn't.
- **May recombing a guide that's rooted on a parting change strands that don't record it?** It does if the guide changes sides. At a corner, a crossing or an end of a parting it also can without that, since the guide is attached a little way along its lean there. Rule 5 has this exception.
- **What grows where no guide can be reached?** Growing fails and names the triangle, unless the caller gives a length for such strands. They then stand upright and record no guides.

## Rules that always hold
1. A strand never borrows from a guide across a parting, whether by blending or by joining a clump.
2. Asking for fewer strands gives exactly the first part of the longer list.
3. Clumping and curling keep each strand's length, within rounding.
4. A strand starts on the triangle that it records, and no layer moves its root.
5. A strand records every guide that shaped it: recombing any other guide leaves it as it was, unless that guide is rooted on a parting and changes sides, or is rooted on a corner, a crossing or an end of one.
6. Nothing grows where the density map is zero.
7. The same input and seed always give the same coat.

## Other rules
- A guide that's rooted on a parting belongs to the side toward which its tip leans. If it leans to neither, it's refused, unless it leans off the parting's end. It counts as on the parting within four millionths of the mesh's size.
- The part of a parting that overhangs a border or a hole is ignored. A parting that stops short of a border leaves a way past.
- A guide doesn't reach a separate piece of the mesh. An edge is a border unless another triangle runs along it in the opposite direction.
- A triangle that's narrower than both a millionth of the mesh's size and a hundredth of its own length counts as having no area. It joins its neighbors, but nothing is rooted on it and it doesn't tilt their normals.
- Detours around holes and bends go by way of 1,024 scattered points, and a root that sees none of them searches about 64 triangles around it. So a longer passage that's much finer than their spacing may need a guide of its own.
- Combing that's carried far along a bent limb drifts with the limb's curvature. More guides correct it.
- A strand joins a clump only if it has a straight way to the leader, and already uses or has a straight way to each of the leader's guides. If none of the six nearest clumps will do, it stays loose.
- A clump's leader, and a strand that no guide reaches, aren't bent by that clump.
- Roots depend only on the mesh, the density map and the seed. Adding a layer doesn't change the random choices of layers of other kinds.
- A density picture is constant over each pixel, and doesn't repeat: texture coordinates outside 0 to 1 are refused.
- Coordinates and lengths beyond 1e60 are refused, since areas would overflow.
