// Meshes with slivers, repeats, flipped faces and edges that many triangles share.
import fur { Clump, Coat, Curl, Groom, Mesh, Trim, Vector }
import vectors { vec3 }
import ./support/grooms { kept_out }
import ./support/meshes { moved, room }
import ./support/strands { length }

type Small = Int where 0 <= it <= 2
type Corner = Int where 0 <= it <= 5
type Point = (Small, Small, Small)

fn point(at: Point) -> Vector { vec3(F64(at.0), F64(at.1), F64(at.2)) }

// Leaves out each triangle that's refused for mirroring another.
fn one_sided_coat(take groom: Groom) -> Coat {
  loop {
    return Coat.new(groom) catch :two_sided(triangle) {
      _ = groom.mesh.triangles.remove(triangle)
      continue
    }
  }
}

test "any heap of triangles is refused or grows sound strands" (
  vertices: [Point; 6],
  triangles: [(Corner, Corner, Corner)],
  guides: [(Point, Point)],
  parting: (Point, Point),
) {
  groom = Groom {
    mesh: Mesh {
      vertices: vertices.map(point),
      triangles: triangles.first_items(12).map(((a, b, c)) => [Int(a), Int(b), Int(c)]),
    },
    guides: guides.first_items(4).map(((from, to)) => copy [point(from), point(to) + 0.25][..]),
    partings: [[point(parting.0), point(parting.1) + vec3(0.0, 0.0, 0.5)]],
    layers: [
      :curl(Curl { radius: 0.1, pitch: 0.3 }),
      :clump(Clump { count: 3 }),
      :trim(Trim { ragged: 1.0 }),
    ],
    segments: 3,
    unguided_length: 1.0,
  }

  coat = one_sided_coat(groom) catch problem {
    expect problem is :no_area | :guide_on_parting(_)
    return
  }

  for strand in coat.grow(20) {
    expect strand.points.all(at => at.is_finite()) and 0.0 < length(strand) < 4.0
  }
}

test "the largest coordinates don't overflow" {
  huge = each(1e60, 1e-60)
  far = each(1e60, 1.0, 1e-60)
  groom = Groom {
    mesh: Mesh {
      vertices: [vec3(-huge, -huge, 0.0), vec3(huge, -huge, 0.0), vec3(0.0, huge, huge)],
      triangles: [[0, 1, 2]],
    },
    guides: [[vec3(-far, 0.3 * far, far), vec3(far, far, -far)]],
    partings: [[vec3(0.1 * far, -far, 0.0), vec3(far, far, far)]],
    layers: [:curl(Curl { radius: far, pitch: huge }), :clump(Clump { count: 3 })],
    unguided_length: far,
  }

  coat = Coat.new(groom) catch :guide_on_parting(_) { return }
  for strand in coat.grow(20) { expect strand.points.all(at => at.is_finite()) }
}

test "the largest and smallest gaps and obstacles don't overflow" {
  (size, far) = (each(1e60, 1.0, 1e-60), each(1e60, 1.0, 1e-60))
  groom = Groom {
    mesh: moved(room(), size, Vector.zero()),
    guides: [],
    layers: [:curl(Curl { radius: far / 20.0, pitch: far / 5.0 })],
    unguided_length: far,
  }

  obstacle = moved(room(), each(1e60, 1e-60), Vector.zero())
  for strand in Coat.new(kept_out(groom, [obstacle], each(1e60, 1.0, 5e-324))).grow(5) {
    expect strand.points.all(at => at.is_finite())
  }
}
