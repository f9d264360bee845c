# Notes

## Open questions
- **What is "across" a parting that doesn't divide the surface?** A guide is taken to be across it if the straight way over the surface, from the strand's root to the guide's, meets it. So guides mix again past a parting's end.
- **What grows where no guide can be reached?** Growing fails and names the triangle, unless the caller gives a length for such strands. They then stand upright and record no guides.

## Rules that always hold
1. A strand never borrows from a guide across a parting, whether by blending or by joining a clump.
2. Asking for fewer strands gives exactly the first part of the longer list.
3. Clumping and curling keep each strand's length, within rounding.
4. A strand starts on the triangle that it records, and no layer moves its root.
5. A strand records every guide that shaped it: recombing any other guide leaves it as it was.
6. Nothing grows where the density map is zero.
7. The same input and seed always give the same coat.
