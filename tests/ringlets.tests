// A curl that's clumped stays curled to its tip, and goes on with its lock.
import fur { Clump, Curl, Groom, Layer, Strand, Trim, Vector }
import vectors { vec3 }
import ../core/meshes { square }
import ./helpers { grown, guide, length, mean_stray, up }
import ./solids { bends }

fn ropes() -> Layer { :clump(Clump { count: 10, strength: 0.9, taper: 0.3 }) }

fn lawn(comb: List<Vector>, layers: List<Layer>) -> Groom {
  Groom { mesh: square(4), guides: [comb], layers, segments: 48 }
}

// Whether its last six segments turn by under 10 degrees at each joint between them.
fn ends_in_spike(strand: Strand) -> Bool {
  bends(strand).last_items(5).all(angle => angle.to_degrees() < 10.0)
}

test "case 3: leaning ringlets have no spikes, and still gather" {
  comb = [vec3(0.5, 0.5, 0.0), vec3(0.55, 0.5, 0.1), vec3(1.0, 0.5, 0.2)]
  strands = grown(lawn(comb, [:curl(Curl { radius: 0.02, pitch: 0.06 }), ropes()]), 1000)
  expect strands.count(ends_in_spike) == 0
  expect strands.all(strand => strand.points.all(point => point.z <= 0.2))
  expect mean_stray(strands, 10) <= 0.07
}

test "case 4: ringlets that are longer than their leaders have no spikes" {
  layers: List<Layer> = [:curl(Curl { radius: 0.03, pitch: 0.1 }), :trim(Trim { ragged: 0.5 })]
  loose = grown(lawn(guide(0.5, 0.5, up), layers), 1000)
  strands = grown(lawn(guide(0.5, 0.5, up), layers + [ropes()]), 1000)
  expect strands.count(ends_in_spike) == 0
  for strand in strands {
    expect length(strand).is_near(length(loose[strand.rank]), 1e-13)
  }
}
