# fur
This package grows hair, fur or grass on a triangle mesh. An artist combs a dozen guide curves, and it grows thousands of strands that follow them. It can clump, curl and trim the strands, part them along lines, keep them out of a head, and thin them for a distant view. It returns each strand as a list of points, and leaves the drawing to you.

## Growing a coat
Add the package to a Stet project with `stet add PATH_TO_THIS_FOLDER me/fur`. Then describe what you want in a `Groom`, make a `Coat` from that, and ask the coat for as many strands as you need.

```stet
import me/fur { Clump, Coat, Curl, Groom, Mesh, Trim }
import vectors { vec3 }

fn main() {
  // A square of ground, combed away from a parting down its middle.
  coat = Coat.new(Groom {
    mesh: Mesh {
      vertices: [vec3(0.0, 0.0, 0.0), vec3(1.0, 0.0, 0.0), vec3(1.0, 1.0, 0.0), vec3(0.0, 1.0, 0.0)],
      triangles: [[0, 1, 2], [0, 2, 3]],
    },
    guides: [
      [vec3(0.3, 0.5, 0.0), vec3(0.25, 0.5, 0.1), vec3(0.1, 0.5, 0.15)],
      [vec3(0.7, 0.5, 0.0), vec3(0.75, 0.5, 0.1), vec3(0.9, 0.5, 0.15)],
    ],
    density: :per_vertex([1.0, 1.0, 0.2, 0.2]),
    partings: [[vec3(0.5, 0.0, 0.0), vec3(0.5, 1.0, 0.0)]],
    layers: [
      :curl(Curl { radius: 0.01, pitch: 0.12 }),
      :clump(Clump { count: 80 }),
      :trim(Trim { ragged: 0.3 }),
    ],
    seed: 7,
  })

  strands = coat.grow(5000)
  Console.print("{strands.size} strands")
  for strand in strands[..3] {
    (root, tip) = (strand.points[0], strand.points[strand.points.size - 1])
    Console.print("{strand.rank}: triangle {strand.triangle}, guide {strand.guides[0].guide}")
    Console.print("   from x = {root.x.to_fixed(2)} to x = {tip.x.to_fixed(2)}")
  }
}
```

That program prints:

```text
5000 strands
0: triangle 0, guide 1
   from x = 0.81 to x = 0.91
1: triangle 1, guide 0
   from x = 0.18 to x = 0.05
2: triangle 0, guide 1
   from x = 0.60 to x = 0.72
```

`Coat.new` checks the groom, and fails with a `Problem` that names what's wrong. To see what coats look like, run the demo in this folder. It draws a lawn and five heads of hair.

    stet build demo/main.stet -o tmp/demo && tmp/demo > tmp/demo.svg

### What a strand is
A coat stands for an endless list of strands, and a strand's place in that list is its rank. `coat.grow(count)` returns the strands of ranks 0 to `count - 1`, and `coat.strand(rank)` returns just one.

| A `Strand`'s field | What it holds |
|-|-|
| `points` | These run from its root to its tip. |
| `rank` | This is its place in the list. |
| `triangle` and `barycentric` | These are the triangle that its root is on, and the weights of that triangle's corners there. |
| `guides` | These are the guides that shaped it, heaviest first, with their weights. |
| `is_blocked` | This is set if it was to be kept out of something, and no way was found. |

### What goes in a groom
Only `mesh` and `guides` are required.

| A `Groom`'s field | What it does |
|-|-|
| `mesh` | It holds the vertices and triangles. Strands grow on the side from which a triangle runs counterclockwise. Vertices are joined if they're in exactly the same place. |
| `guides` | Each is a list of points from root to tip, and is attached where the surface is nearest to its root. |
| `density` | It says how thickly strands grow, and is `:even`, `:per_vertex(values)` or `:image(Image { width, height, values, uvs })`. Only the values' ratios matter, and nothing grows where it's zero. |
| `layers` | They clump, curl and trim the strands, as described below. |
| `partings` | They're lines across which no strand borrows from a guide, as described below. |
| `seed` | It decides the roots, the start of each curl and a ragged trim. |
| `segments` | It says how many segments a strand has before it's trimmed. The default is 12. |
| `unguided_length` | It lets a strand that no guide reaches stand upright at this length. Without it, growing that strand fails with `:unguided(triangle)`. |
| `keep_out` | It keeps strands out of the mesh and any obstacles, as described below. |

### How guides shape a strand
A strand blends up to four of the guides that are nearest to it over the surface. A guide at distance d weighs (1/d − 1/f)², where f is the distance of the fifth nearest, or four times that of the nearest if that's less. Each guide's shape is carried along the surface to the root, so hair that lies flat at a guide lies flat all around a limb. Blending takes no strand farther below the level of its root than the lowest of its guides alone would.

### Clumps, curls and trims
Layers are applied in order, after blending. There can be several of a kind, such as large clumps and then small ones. No layer moves a root, and only a trim changes a strand's length.

| Layer | What it does |
|-|-|
| `:clump(Clump { count, strength, taper })` | The first `count` strands lead clumps. The rest bend toward the nearest leader, and add its guides to their own. `strength` is from 0 to 1. A low `taper` makes ropes, and a high one gathers only the tips. A clump doesn't bend a strand below the level of its root, unless the strand or its leader is headed there. |
| `:curl(Curl { radius, pitch })` | It winds each strand into a helix that advances by `pitch` in each turn. Allow six segments to a turn. Clump afterward for ringlets, which wind in step and stay curled to their tips. |
| `:trim(Trim { max_length, ragged })` | It cuts each strand to `max_length`, and then by a random share of up to `ragged`. A cut strand may have fewer points. |

### Partings
A parting is a list of points on or near the surface. They're joined by the straight way over it, so a few will wrap around a head. Repeat the first point to close a ring. Pieces that end at exactly the same point count as one line, in any order and direction, unless three or more end there.

A strand never borrows from a guide that's across a parting. A guide is across one if the way from the strand's root to it ends on the parting's other side, so guides mix again past a parting's end. A parting that closes off a region keeps no guide from its own region, whether it does so alone or with others, as two rings on a doughnut do. A loose end that sticks out into the region still does.

A guide that's rooted on a parting belongs to the side toward which its tip leans. At a corner or a crossing each wedge is a side, and off an end is a third.

### Distant views
Asking for fewer strands gives exactly the first part of the longer list, and those still cover the whole surface. So for a distant view, draw only the first strands, and make them wider.

Strands can also be lighter, which means that they have fewer points. Give a tolerance in the mesh's units, such as the width of a pixel at that distance. One coat serves any number of tolerances.

```stet
import me/fur { Coat }

fn report(coat: Coat) {
  far = coat.grow_lighter(500, 0.01)
  one = coat.lighter_strand(77, 0.01)  // The same as far[77].
  Console.print("{far.sum(strand => strand.points.size)} points, {one.points.size} in strand 77")
}
```

A lighter strand is the full one with some points left out. The root and the tip stay, and no point is moved. Each point that's left out is within the tolerance of the segment between the kept points on either side of it. The strand's other fields are those of the full one. A tolerance that isn't over 0 and at most 1e60 is refused with `:bad_tolerance`.

These are the points in 100,000 trimmed strands of 24 segments, kept out of the demo's head, whose radius is 1:

| Tolerance | Clumped | Curled and clumped |
|-|-|-|
| Full strands | 2,250,946 | 2,250,946 |
| 0.001 | 1,282,639 | 2,246,832 |
| 0.01 | 614,944 | 2,066,229 |
| 0.03 | 400,006 | 849,755 |
| 0.1 | 300,000 | 470,999 |

### Keeping strands out
Without `keep_out`, strands pass through anything. With it, they're turned aside after all of the layers.

```stet
import me/fur { Coat, Groom, KeepOut, Mesh, Strand }

fn hair(groom: Groom, shoulders: Mesh, collar: Mesh) -> List<Strand> {
  keep_out = KeepOut { gap: 0.01, obstacles: [shoulders, collar] }
  Coat.new(Groom { ..groom, keep_out }).grow(5000).filter(strand => not strand.is_blocked)
}
```

- No strand goes in, unless it's blocked. To go in is to pass through a triangle of the mesh or an obstacle from front to back, anywhere along a segment, or to leave the root toward the back of its own triangle. Back to front is allowed, so hair on a slightly sunken scalp comes out. Give a collar both sides if it's to stop hair from both.
- Each point keeps the gap, to within 1%. At a distance s along the strand, the gap is at most s/10. A point comes closer only where there's no room, or on its way out from behind something. A gap that isn't a positive length is refused with `:bad_gap`.
- Strands are only bent, and one that doesn't go in and keeps the gap isn't touched. Any other runs along what it meets, and takes up its own directions again when it's past. A clump turns as one, and so does the widest `:curl` of which the strand has a whole turn, in three or more segments.
- A strand is blocked if no way is found for one of its segments. It's then returned as the layers left it, with `is_blocked` set. That happens to one that's boxed in, and shorter segments usually free it.
- A lighter strand doesn't go in either, unless it's blocked. It keeps the points that it needs to get around a head, however large the tolerance.
- Obstacles grow nothing, and don't change roots or blending. They may be open, be empty or overlap, and triangles with no area are ignored. One with a missing vertex or a coordinate out of range is refused with `:bad_obstacle(index)`.

## What's proved, and what's only tested
A proof covers every input, and a test covers only those that it tries. The main proofs are in proved.stet. They're about grooms that are accepted and calls that return, so they don't rule out a panic or a slow call. Those about lists assume that work on several cores gives the same result as on one.

| What's proved | Where the proof stops |
|-|-|
| Asking for fewer strands gives exactly the first part of the longer list, even from another coat of the same groom. If the longer list grows, so does the shorter. `strand(rank)` is the same strand as in the list. | How evenly those strands are spread is only tested. |
| Adding, removing or changing clumps and curls never changes a full strand's root or the lengths of its segments, even among trims. Measuring between its points gives those lengths to within 1e-10. | That bound is for coordinates within 1,000 of the origin, and segments from 1e-9 to 1,000 long. |
| A strand starts exactly at the spot that its triangle and weights record. The triangle is one of the mesh's. To within 1e-11, each weight is from 0 to 1 and they add up to 1. | The arithmetic that turns the weights into a point is only tested. |
| Nothing grows on a triangle whose three vertices have no density, or whose texture coordinates lie in a box of black pixels. | Finding that box is only tested. So is keeping off the zeros of a triangle that's partly lit. |
| With `unguided_length` set, growing full strands doesn't fail. | That a guide reaches the strands that it should is only tested. |
| A strand never records a guide that partings cut off from it completely. Nor does it record one that's across a parting by the straight way, if that way is short and the surface twists by at most 30 degrees between its ends. | For that second rule, a parting doesn't count where it was found to close off a region, since the first rule covers that. Longer or more twisted ways, as between two legs, are only tested. So is the geometry: where partings and guides land, what the partings close off, and where a way runs and crosses them. That a strand records every guide that shaped it, and joins no clump across a parting, is only tested too. |
| With `keep_out`, no strand goes in unless it's marked as blocked, whether it's full or lighter. Each full strand is checked after it's bent, and is marked only if it does go in. Keeping out doesn't change a full strand's rank, root, segment lengths or guides, and a blocked one keeps its points too. | Finding where a segment goes in is only tested. That leaves out an obstacle's triangle on which the root lies, so grass grows unmarked through a crate that rests exactly on the ground. That strands keep the gap, and that few are blocked, are only tested too. |
| A lighter strand has only points of the full strand, in order, with its root and tip, and the same other fields. Each point that's left out is within the tolerance of the segment that skips it, allowing for rounding. Fewer are exactly the first part of more, and `lighter_strand` gives the same one as the list. They grow whenever the full strands do, if the tolerance is accepted. | That any points are left out is only tested. So are which tolerances are accepted, and which problem is reported. |

These things are only tested:
- The weights match a plain model, shapes follow the surface, and clumps, curls and trims look as they're described above. Slivers in the mesh don't change the coat.
- Roots follow the density map. On meshes of square cells, they're evenly spread at every count.
- A guide reaches the strands that are in plain sight of it, or behind a hole, a bend or a jagged rim, apart from the limits below. A crowd of guides takes no strand's guide away.
- A strand records every guide that shaped it, so recombing another leaves it alone, unless that one is on a parting and changes sides. That's tried along partings, and at their ends, corners and crossings.
- On generated grooms, on flat, stepped, round and hollow ground, neither a clump nor blending takes a strand lower than it may. A clumped curl keeps over a third of the bending in its last turn and stays with its lock, even if it's drawn into a lone guide.
- The parting rule is compared with plain geometry for generated partings: several at once on flat ground, among holes and on a ball, one that divides hills with holes, and one of a few points over a scalp or a mound. Folds, fins and cracks are tried by example.
- A line in pieces parts the coat as the whole line does. Each region that partings close off together keeps its own guide, on flat ground and on a doughnut. Each of two legs follows its own guide, wherever that is.
- A guide on the drawn parting takes the side toward which it leans, on flat ground and on generated heads.
- Going in and the gap are compared with plain geometry, on heads and among generated heaps of triangles. A strand that needs no bending isn't touched, none is blocked in generated creases, pits and funnels, curls stay round and clumps stay together.
- Good input is accepted, bad input is refused, and messy meshes neither crash nor hang. Indexes are checked at run time.
- A crowd of guides costs little on balls, limbs, slots and parted ground, and so does tilting a pole.

`stet test --scripts` runs the tests, and the scripts in test/ too. Three of those try the main rules on heads of 100,000 strands, one compares times, and one runs the first example above.

## Limits
Most of these give no warning. NOTES.md has the finer rules.

### The mesh and the density
- A seam whose vertices differ by rounding is a crack, as on a ball that's made with sin(2π), and the combing can change along it. Make those vertices exactly equal, and the seam won't show.
- Give a sheet just one side. If two triangles have the same three corners and face opposite ways, the mesh is refused with `:two_sided(triangle)`, unless the density is zero all over both. Only such exact pairs are found. A back that's split into other triangles, or is a little way off the front, is accepted and can grow a wrong coat.
- Normals are smoothed over every edge, however sharp. So upright grass on a coarse slab leans outward, by up to 54 degrees on one of twelve triangles. To avoid that, pass only the slab's top, or add a narrow row of triangles along the top's edges, which keeps the lean within that row.
- On long, thin triangles, such as those of a plain cylinder, roots are spread little better than at random. That shows most in a distant view.
- A density picture is constant over each pixel, and doesn't repeat. Texture coordinates outside 0 to 1 are refused.
- Coordinates, lengths, gaps and tolerances beyond 1e60 are refused, since areas would overflow.

### Guides and strands
- Five or more guides on one root count as just the first, though four are blended.
- Guides may not reach all of a finely pleated or coiled mesh, and a pinhole in a mesh can hide the nearest guide. Detours around holes and bends go by way of 1,024 points that are scattered over the surface, so a passage that's much finer than their spacing may need a guide of its own.
- Where a crowd of guides is partly hidden, or is beyond rough ground, a strand may blend some that are a little farther than the nearest.
- Curls that are drawn into guides can blend into tall, straight hair. That happens where two guides' curls are out of step, or where there are too few segments to follow a curl. A `:curl` layer doesn't have this fault.
- Strands don't collide with each other.
- A lighter strand may not have the fewest points possible. It may also measure shorter, since what this page says of lengths is about full strands.

### Partings
- The straight way over the surface decides what's across a parting, provided that it's short and direct. It's short if it's at most twice as long as the gap between its ends. It stops being direct only if the surface twists by over 30 degrees between them and there's also a shorter way that meets no parting.
- Otherwise, as between two legs, the shortest way over the surface decides, with partings ignored. That way goes through the scattered points, so it's only as exact as their spacing, which is about a thirtieth of the width of a square of the same area. A strand that's within that distance of the edge of a parting's shadow may go either way, and a shorter parting may be missed.
- A guide is on a parting if it lands within four millionths of the mesh's size from it. If it then leans to neither side by over a fiftieth of its reach, and not off an end, it's refused.
- On a curved mesh, facets move both the guide and the parting, so there's more leeway. It's twice the facet's tilt from the smooth normals, times how far the guide and that span of the parting were moved to lay them on the surface. That's nothing on flat ground, and at most an eighth of the longest edge of the guide's triangle. On a unit ball of 8,192 triangles, it's under 0.01. A guide that's farther off keeps the side where it lands. So does one that's only within this leeway and leans to neither side by over a twentieth.
- A long span that ends beyond a rim can be laid farther off than that. On a scalp, give such a parting a point every 30 degrees or so.

### Keeping out
- Grass grows unmarked through a crate that rests exactly on the ground, so lift the crate a little.
- A strand may be blocked though there's a way out. Its segments are placed in order from the root, and are never taken back. Each gets up to 24 turns along what's in its way, and then 256 directions all around, about 13 degrees apart.
- Only the widest `:curl` is turned as a whole. Other curls, such as those drawn into a guide, are flattened where they touch.
- Between its points, a lighter strand may come closer than the gap.

### Time and memory
These are the times for 100,000 curled, clumped and trimmed strands of 24 segments, from 12 guides, on four cores. bench/main.stet measures them.

| Head | Without | Kept out |
|-|-|-|
| 10,000 triangles | 0.4 s | 1.4 s |
| 100,000 triangles | 1 s | 2.7 s |
| The same, with an obstacle of 100,000 more | | 3 s |
| The same, with 48 segments that are combed into the head | | 10 s |
| 100,000 triangles, under a cap of 100,000 that leaves no room anywhere | | 18 s |
| A million triangles | 7 s | 11 s |

- A density picture costs about 450 bytes for each pixel that differs from its neighbors, so a smooth one of 4096 by 4096 takes 8 GB and 11 s. It costs that memory again for each tile that uses it, and one of 128 by 128 took 7 GB on 32 by 32 tiles. Scale a picture down first.
- Many clumps are slow on pieces that are far apart. With 20,000 clumps and 100,000 strands, two unit lawns took 9 s when they were 300 apart, and 0.1 s when they were 2 apart.
- A very knobbly surface takes three times as long as a smooth one. More guides make growing faster if they're spread over the surface, and thousands in one part of it cost up to about twice as much as twelve there.
- Growing is slow where a crowd of guides doesn't reach a narrow place, or the edge of an open parting's shadow, since a root there tries them all. A guide of its own cures that.
- Partings cost little unless hundreds of them cross. A thousand that all run over the same two triangles take 7 s and 1.6 GB.
- Keeping strands out of long, thin triangles is slower when those are tilted. For 100,000 strands of 48 segments, a plain cylinder takes about 0.2 s when it's upright, and under 1 s when it's tilted. Among 900 tilted poles, it takes 3 s.
- On the demo's head, lighter strands take up to a tenth longer to grow than full ones. Plain strands from one guide, with hundreds of segments or more, take up to about twice as long.
