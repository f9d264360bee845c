# fur
Grows thousands of hairs or grass blades from a few guide curves, with clumping, curl, partings and stable thinning for distant views.

Add it to a Stet project with `stet add PATH_TO_THIS_FOLDER me/fur`.

```stet
import me/fur { Clump, Coat, Curl, Groom, Mesh, Trim }
import vectors { vec3 }

fn main() {
  // A square of ground, combed away from a parting down its middle.
  coat = Coat.new(Groom {
    mesh: Mesh {
      vertices: [vec3(0.0, 0.0, 0.0), vec3(1.0, 0.0, 0.0), vec3(1.0, 1.0, 0.0), vec3(0.0, 1.0, 0.0)],
      triangles: [[0, 1, 2], [0, 2, 3]],
    },
    guides: [
      [vec3(0.3, 0.5, 0.0), vec3(0.25, 0.5, 0.1), vec3(0.1, 0.5, 0.15)],
      [vec3(0.7, 0.5, 0.0), vec3(0.75, 0.5, 0.1), vec3(0.9, 0.5, 0.15)],
    ],
    density: :per_vertex([1.0, 1.0, 0.2, 0.2]),
    partings: [[vec3(0.5, 0.0, 0.0), vec3(0.5, 1.0, 0.0)]],
    layers: [
      :curl(Curl { radius: 0.01, pitch: 0.12 }),
      :clump(Clump { count: 80 }),
      :trim(Trim { ragged: 0.3 }),
    ],
    seed: 7,
  })

  near = coat.grow(5000)
  far = coat.grow(500)  // Exactly the first 500 of those, and still evenly spread.
  for strand in far[..3] {
    Console.print("{strand.rank}: triangle {strand.triangle}, guide {strand.guides[0].guide}")
  }

  Console.print("{near.size} strands")
}
```

The demo draws a lawn, and five heads whose hair is kept out of them:

    stet build demo/main.stet -o tmp/demo && tmp/demo > tmp/demo.svg

## What goes in
`Coat.new` checks a `Groom`, and fails with a `Problem` that names what's wrong. Only `mesh` and `guides` are required.

| Field | What it is |
|-|-|
| `mesh` | Vertices and triangles. Strands grow on the side from which a triangle runs counterclockwise. Vertices in exactly the same place are joined, so texture seams don't show. |
| `guides` | Curves from root to tip, each attached where the surface is nearest to its root. |
| `density` | `:even`, `:per_vertex(values)` or `:image(Image { width, height, values, uvs })`. Only the values' ratios matter. |
| `partings` | Lines on or near the surface. Their points are joined by the straight way over it, so a few will wrap around a head. Repeat the first point to close a ring. Pieces that end at exactly the same point count as one line, in any order and direction, unless three or more end there. |
| `layers` | Applied in order. There can be several of a kind, such as large clumps and then small ones. |
| `seed` | Decides the roots, the start of each curl and a ragged trim. |
| `segments` | How many segments a strand has before it's trimmed. The default is 12. |
| `unguided_length` | Lets a strand that no guide reaches stand upright at this length. Without it, growing that strand fails with `:unguided(triangle)`. |
| `keep_out` | Keeps strands out of the mesh and any obstacles. See below. |

**A guide is across a parting** if the way from the strand's root to it ends on the parting's other side. So guides mix again past a parting's end.
- Where the straight way over the surface is short and direct, that's the way that counts. It's short if it's at most twice as long as the gap between its ends. It stops being direct only if the surface twists by over 30 degrees between them and there's also a shorter way that meets no parting.
- Otherwise, as between two legs, it's the shortest way over the surface, with partings ignored. **That's found through 1,024 scattered points, so it's only as exact as their spacing,** which is about a thirtieth of the width of a square of the same area. A strand that's within that distance of the edge of a parting's shadow may go either way, and a shorter parting may be missed.

A parting that closes off a region keeps no guide from its own region, whether it does so alone or with others, as two rings on a doughnut do. A loose end that sticks out into the region still does.

**A guide on a parting belongs to the side toward which its tip leans.** At a corner or a crossing each wedge is a side, and off an end is a third.
- It's on the parting if it lands within four millionths of the mesh's size from it. If it then leans to neither side by over a fiftieth of its reach, and not off an end, it's refused.
- On a curved mesh, facets move both the guide and the line, so there's more leeway: twice the facet's tilt from the smooth normals, times how far the guide and that span of the line were moved to lay them on the surface. That's nothing on flat ground, and **at most an eighth of the longest edge of the guide's triangle.** On a unit ball of 8,192 triangles, it's under 0.01. A guide that's farther off keeps the side where it lands. So does one that's only within this leeway and leans to neither side by over a twentieth.
- A long span that ends beyond a rim can be laid farther off than that. On a scalp, give such a parting a point every 30 degrees or so.

**Give a sheet just one side.** If two triangles have the same three corners and face opposite ways, the mesh is refused with `:two_sided(triangle)`, unless the density is zero all over both. Only such exact pairs are found. A back that's split into other triangles, or is a little way off the front, is accepted and can grow a wrong coat.

**Normals are smoothed over every edge,** however sharp. So upright grass on a coarse slab leans outward, by up to 54 degrees on one of twelve triangles. To avoid that, pass only the slab's top, or add a narrow row of triangles along the top's edges, which keeps the lean within that row.

| Layer | What it does |
|-|-|
| `:clump(Clump { count, strength, taper })` | The first `count` strands lead clumps, and the rest bend toward the nearest. `strength` is from 0 to 1. A low `taper` makes ropes, and a high one gathers only the tips. It doesn't bend a strand below the level of its root, unless the strand or its leader is headed there. |
| `:curl(Curl { radius, pitch })` | Winds each strand into a helix that advances by `pitch` in each turn. Allow six segments to a turn. Clump afterward for ringlets, which wind in step and stay curled to their tips. |
| `:trim(Trim { max_length, ragged })` | Cuts each strand to `max_length`, and then by a random share of up to `ragged`. A cut strand may have fewer points. |

## Keeping strands out
Without `keep_out`, strands pass through anything. With it, they're turned aside after all of the layers:

```stet
import me/fur { Coat, Groom, KeepOut, Mesh, Strand }

fn hair(groom: Groom, shoulders: Mesh, collar: Mesh) -> List<Strand> {
  keep_out = KeepOut { gap: 0.01, obstacles: [shoulders, collar] }
  Coat.new(Groom { ..groom, keep_out }).grow(5000).filter(strand => not strand.is_blocked)
}
```

- **No strand goes in, unless it's blocked.** To go in is to pass through a triangle of the mesh or an obstacle from front to back, anywhere along a segment, or to leave the root toward the back of its own triangle. Back to front is allowed, so hair on a slightly sunken scalp comes out. Give a collar both sides if it's to stop hair from both.
- **Each point keeps the gap,** to within 1%. At a distance s along the strand, the gap is at most s/10. A point comes closer only where there's no room, or on its way out from behind something.
- **Strands are only bent.** One that doesn't go in and keeps the gap isn't touched. Any other runs along what it meets, and takes up its own directions again when it's past. A clump turns as one, and so does the widest `:curl` of which the strand has a whole turn, in three or more segments. Other curls, such as those drawn into a guide, are flattened where they touch.
- **Obstacles** grow nothing, and don't change roots or blending. They may be open, be empty or overlap, and triangles with no area are ignored. One with a missing vertex or a coordinate out of range is refused with `:bad_obstacle(index)`, and a gap that isn't a positive length with `:bad_gap`.

**A strand is blocked if no way is found for one of its segments.** They're placed in order from the root, and never taken back. Each gets up to 24 turns along what's in its way, and then 256 directions all around, about 13 degrees apart. A blocked strand is returned as the layers left it, with `is_blocked` set. That happens to one that's boxed in, and shorter segments usually free it.

On four cores, for 100,000 curled, clumped and trimmed strands of 24 segments:

| Head | Without | Kept out |
|-|-|-|
| 10,000 triangles | 0.4 s | 1.4 s |
| 100,000 triangles | 1 s | 2.7 s |
| The same, with an obstacle of 100,000 more | | 3 s |
| The same, with 48 segments that are combed into the head | | 10 s |
| 100,000 triangles, under a cap of 100,000 that leaves no room anywhere | | 18 s |
| A million triangles | 7 s | 11 s |

Long, thin triangles may be at any tilt, in the mesh or an obstacle. Keeping 100,000 strands of 48 segments out of a plain cylinder takes about 0.2 s when it's upright, and under 1 s when it's tilted. Among 900 tilted poles, it takes 3 s.

## What comes out
`coat.grow(count)` returns the strands of ranks 0 to `count - 1`, and `coat.strand(rank)` returns one. A `Strand` has its `rank`, its root's `triangle` and `barycentric` weights, its `points`, the `guides` that shaped it with their weights, and `is_blocked`. For a distant view, draw only the first strands, and make them wider. They can also be lighter, as below.

A strand blends up to four of the guides that are nearest over the surface. A guide at distance d weighs (1/d − 1/f)², where f is the distance of the fifth nearest, or four times that of the nearest if that's less. Each guide's shape is carried along the surface to the root, so hair that lies flat at a guide lies flat all around a limb. Blending takes no strand farther below the level of its root than the lowest of its guides alone would. Joining a clump adds its leader's guides. Strands don't collide with each other.

On four cores, 100,000 curled, clumped and trimmed strands from 12 guides take about 0.4 s on 10,000 triangles, 1 s on 100,000 and 7 s on a million. A very knobbly surface takes three times as long, and more guides make it faster if they're spread over it. bench/main.stet measures these.

Thousands of guides in one part of the mesh cost up to about twice as much as twelve there. That's because a root doesn't try them all, so **where a crowd of them is partly hidden, or beyond rough ground, it may blend some that are a little farther than the nearest.** It's still slow where no guide reaches a narrow place, or the edge of an open parting's shadow, since a root there does try them all. A guide of its own cures that.

A density picture costs about 450 bytes for each pixel that differs from its neighbors, so a smooth one of 4096 by 4096 takes 8 GB and 11 s. Scale it down first. Partings cost little unless hundreds of them cross: 1,000 that all run over the same two triangles take 7 s and 1.6 GB.

## Lighter strands
For a distant view, give a tolerance in the mesh's units, such as the width of a pixel at that distance. One coat serves any number of tolerances.

```stet
import me/fur { Coat }

fn report(coat: Coat) {
  far = coat.grow_lighter(500, 0.01)
  one = coat.lighter_strand(77, 0.01)  // The same as far[77].
  Console.print("{far.sum(strand => strand.points.size)} points, {one.points.size} in strand 77")
}
```

- **A lighter strand is the full one with some points left out.** The root and the tip stay, and no point is moved. Each that's left out is within the tolerance of the segment between the kept points on either side of it. It may not have the fewest points possible.
- **Its other fields are the full strand's.** It may measure shorter, since what this page says of lengths is about full strands.
- **With `keep_out`, it still doesn't go in, unless it's blocked.** It keeps the points that it needs to get around a head, however large the tolerance. Between its points, it may come closer than the gap.
- A tolerance that isn't over 0 and at most 1e60 is refused with `:bad_tolerance`.

These are the points in 100,000 trimmed strands of 24 segments, kept out of the demo's head, whose radius is 1:

| Tolerance | Clumped | Curled and clumped |
|-|-|-|
| Full strands | 2,250,946 | 2,250,946 |
| 0.001 | 1,282,639 | 2,246,832 |
| 0.01 | 614,944 | 2,066,229 |
| 0.03 | 400,006 | 849,755 |
| 0.1 | 300,000 | 470,999 |

There they take up to a tenth longer to grow than full strands. Plain strands from one guide, with hundreds of segments or more, take up to about twice as long. bench/main.stet measures both.

## What's proved, and what's tested
The main claims are in proved.stet. They're about grooms that are accepted and calls that return, so they don't rule out a panic or a slow call. The rules about lists assume that work on several cores gives the same result as on one.

| Proved | Where the proof stops |
|-|-|
| **Partings.** A strand never records a guide that partings cut off from it completely. Nor does it record one that's across a parting by the straight way, if that way is short and the surface twists by at most 30 degrees between its ends. | For that second rule, a parting doesn't count where it was found to close off a region, since the first rule covers that. Longer or more twisted ways, as between two legs, are only tested. So is the geometry: where partings and guides land, what the partings close off, and where a way runs and crosses them. That a strand records every guide that shaped it, and joins no clump across a parting, is only tested too. |
| **Fewer strands.** Asking for fewer gives exactly the first part of the longer list, even from another coat of the same groom. If the longer list grows, so does the shorter. `strand(rank)` is the same strand as in the list. | |
| **Length.** Adding, removing or changing clumps and curls never changes a full strand's root or the lengths of its segments, even among trims. Measuring between its points gives those lengths to within 1e-10. | That bound is for coordinates within 1,000 of the origin, and segments from 1e-9 to 1,000 long. |
| **Roots.** A strand starts exactly at the spot that its triangle and weights record. The triangle is one of the mesh's. To within 1e-11, each weight is from 0 to 1 and they add up to 1. | The arithmetic that turns the weights into a point is only tested. |
| **Zero density.** Nothing grows on a triangle whose three vertices have no density, or whose texture coordinates lie in a box of black pixels. | Finding that box is only tested. So is keeping off the zeros of a triangle that's partly lit. |
| **Keeping out.** With `keep_out`, no strand goes in unless it's marked as blocked, whether it's full or lighter. Each full strand is checked after it's bent, and is marked only if it does go in. Keeping out doesn't change a full strand's rank, root, segment lengths or guides, and a blocked one keeps its points too. | Finding where a segment goes in is only tested. That leaves out an obstacle's triangle on which the root lies, so grass grows unmarked through a crate that rests exactly on the ground. That strands keep the gap, and that few are blocked, are only tested too. |
| **Lighter strands.** Each has only points of the full strand, in order, with its root and tip, and the same other fields. Each point that's left out is within the tolerance of the segment that skips it, allowing for rounding. Fewer are exactly the first part of more, and `lighter_strand` gives the same one as the list. They grow whenever the full strands do, if the tolerance is accepted. | That any points are left out is only tested. So are which tolerances are accepted, and which problem is reported. |
| **Unguided strands.** With `unguided_length` set, growing full strands doesn't fail. | That a guide reaches the strands that it should is only tested. |

Only tested:
- The parting rule is compared with plain geometry for generated partings: several at once on flat ground, among holes and on a ball, one that divides hills with holes, and one of a few points over a scalp or a mound. Folds, fins and cracks are tried by example.
- A line in pieces parts the coat as the whole line does. Each region that partings close off together keeps its own guide, on flat ground and on a doughnut. Each of two legs follows its own guide, wherever that is.
- A guide on the drawn parting takes the side toward which it leans, on flat ground and on generated heads.
- A guide that's in plain sight, or behind a hole, a bend or a jagged rim, does reach the strand. NOTES.md says where it may not.
- A strand records every guide that shaped it, so recombing another leaves it alone, unless that one is on a parting and changes sides. That's tried along partings, and at their ends, corners and crossings.
- The weights match a plain model, shapes follow the surface, and clumps, curls and trims look as they're described above. Slivers in the mesh don't change the coat.
- On generated grooms, on flat, stepped, round and hollow ground, neither a clump nor blending takes a strand lower than it may. A clumped curl keeps over a third of the bending in its last turn and stays with its lock, even if it's drawn into the guide.
- A crowd of guides takes no strand's guide away. Such a crowd costs little on balls, limbs, slots and parted ground, and so does tilting a pole.
- Going in and the gap are compared with plain geometry, on heads and among generated heaps of triangles. A strand that needs no bending isn't touched, none is blocked in generated creases, pits and funnels, curls stay round and clumps stay together.
- Roots follow the density map, and are evenly spread at every count.
- Good input is accepted, bad input is refused, and messy meshes neither crash nor hang.

Indexes are checked at run time. `stet test --scripts` also runs the scripts in test/. Three try the main rules on heads of 100,000 strands, and one compares times.
