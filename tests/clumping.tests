import fur { Clump, Coat, Curl, Groom, Layer, Trim, Vector }
import vectors { vec3 }
import ../demo/shapes { ball }
import ./support/grooms { guide, lawn }
import ./support/parting_model { is_across }
import ./support/places { Tick, is_near, line, up }
import ./support/strands as helpers { grown, guide_numbers, mean_stray, reach, root, tip }
import ./support/strands { weight_of }

test "tips gather at the nearest leader, by as much as the strength says" {
  strength = each(0.5, 1.0)
  clump = Clump { count: 16, strength, taper: each(0.5, 1.0, 2.0) }
  strands = grown(lawn([:clump(clump)], guide(0.5, 0.5, up * 3.0), 24), 200)
  for strand in strands {
    leader = strands[..16].min_by(other => (root(other) - root(strand)).length()) else panic("16")
    expect is_near(reach(leader), up * 3.0)
    expected = root(strand).mix(root(leader), strength)
    expect (tip(strand) - expected).xy().length() < 0.005
  }
}

test "a clump of no strength changes nothing" {
  slack: Layer = :clump(Clump { count: 3, strength: 0.0 })
  expect grown(lawn([slack], segments: 24), 20) == grown(lawn(segments: 24), 20)
}

test "hair that lies flat doesn't double back to join a clump" {
  flat = vec3(0.2, 0.0, 0.01)
  groom = lawn([:clump(Clump { count: 4, strength: 1.0 })], guide(0.5, 0.5, flat), 24)
  for strand in grown(groom, 200) {
    for i in 1..strand.points.size {
      expect (strand.points[i] - strand.points[i - 1]).dot(flat) > 0.0
    }
  }
}

test "a clump after a curl makes a ringlet" {
  clump: Layer = :clump(Clump { count: 1, strength: 1.0, taper: 0.01 })
  groom = lawn([:curl(Curl { radius: 1.0, pitch: 20.0 }), clump], guide(0.5, 0.5, up * 50.0), 24)
  strands = grown(groom, 20)
  for strand in strands {
    expect is_near(strand.points[18], strands[0].points[18], 0.3)
  }
}

test "a clump doesn't reach over a parting" {
  groom = Groom {
    ..lawn([:clump(Clump { count: 1, strength: 1.0 })], guide(0.5, 1.0), 24),
    partings: [line([(0.5, 0.0), (0.5, 0.9)])],
  }

  strands = grown(groom, 200)
  for strand in strands[1..] {
    is_loose = is_near(reach(strand), up * 0.2)
    expect is_loose == is_across(root(strand), root(strands[0]), groom.partings[0])
  }
}

test "a leader doesn't pass on a guide that's across a parting from the strand" {
  groom = Groom {
    ..lawn([:clump(Clump { count: each(2, 5, 9) })], segments: 24),
    guides: [guide(0.45, 0.3), guide(0.55, 0.3)],
    partings: [line([(0.5, 0.0), (0.5, 0.35)])],
  }

  for strand in grown(groom, 500) {
    for number in guide_numbers(strand) {
      expect not is_across(root(strand), groom.guides[number][0], groom.partings[0])
    }
  }
}

fn short_and_tall(layers: List<Layer>) -> Groom {
  Groom { ..lawn(layers), guides: [guide(0.25, 0.5, up * 0.2), guide(0.75, 0.5, up * 0.4)] }
}

test "joining a clump moves a share of the weight to the leader's guides" {
  loose = grown(short_and_tall([]), 1000)
  clumped = grown(short_and_tall([:clump(Clump { count: 1, strength: 0.8, taper: 1.0 })]), 1000)
  expect clumped[0] == loose[0]
  for strand in clumped {
    for number in [0, 1] {
      expected = 0.6 * weight_of(loose[strand.rank], number) + 0.4 * weight_of(loose[0], number)
      expect weight_of(strand, number).is_near(expected, 1e-12)
    }
  }
}

test "if every strand leads a clump, none is changed" {
  clump: Layer = :clump(Clump { count: 1000, strength: 0.8, taper: 1.0 })
  expect grown(short_and_tall([clump]), 1000) == grown(short_and_tall([]), 1000)
}

test "a strand that no guide reaches isn't clumped, but is trimmed" {
  layers: List<Layer> = [
    :clump(Clump { count: 10, strength: 1.0 }),
    :trim(Trim { max_length: 0.1 }),
  ]
  for strand in grown(Groom { ..lawn(layers), guides: [], unguided_length: 0.3 }, 1000) {
    expect strand.guides == [] and strand.points.size == 5 and is_near(reach(strand), up * 0.1)
  }
}

test "a clump whose setting is out of range is refused" {
  bad = each(
    Clump { count: 0 },
    Clump { count: 1, strength: 1.5 },
    Clump { count: 1, strength: F64.nan() },
    Clump { count: 1, taper: 0.0 },
  )

  expect Coat.new(lawn([:clump(bad)])) fails :bad_layer(0)
}

test "grass that rises and then bends doesn't dive into the ground to join a rope" {
  blade = [vec3(0.5, 0.5, 0.0), vec3(0.5, 0.5, 0.05), vec3(0.55, 0.5, 0.09), vec3(0.7, 0.5, 0.1)]
  groom = lawn([:clump(Clump { count: 10, taper: 0.3 })], blade, 24)
  for strand in grown(groom, 200) { expect strand.points.all(point => point.z >= -1e-12) }
}

test "if no guide ever slopes down, no clump takes a strand below the ground" (
  steps: [(i8, i8, Tick); 3],
  count: Tick,
  strength: Tick,
  taper: Tick,
  segments: Tick,
  seed: Int,
) {
  var blade: List<Vector> = [vec3(0.5, 0.5, 0.0), vec3(0.5, 0.5, 0.02)]
  for (x, y, rise) in steps {
    blade.push(blade[blade.size - 1] + vec3(F64(x) + 30.0, F64(y), 4.0 * F64(rise)) / 1000.0)
  }

  clump = Clump {
    count: count + 1,
    strength: 1.0 - F64(strength) / 24.0,
    taper: 0.05 + F64(taper) / 12.0,
  }

  groom = Groom { ..lawn([:clump(clump)], blade, 25 - segments), seed }
  for strand in grown(groom, 60) { expect strand.points.all(point => point.z >= -1e-12) }
}

fn furry_ball(clump: Clump) -> Groom {
  Groom { mesh: ball(40), guides: [[up, up * 1.1]], layers: [:clump(clump)] }
}

test "ropes of short fur stay out of a ball, and still gather" {
  strands = grown(furry_ball(Clump { count: 110, strength: 0.85, taper: 0.25 }), 1000)
  expect strands.count(strand => strand.points.any(point => point.length() < 0.997)) == 0
  expect mean_stray(strands, 110) <= 0.09
}

test "short fur stays out of a ball, though its leaders are far around it" {
  (strength, taper) = each((0.8, 1.0), (1.0, 0.25))
  strands = grown(furry_ball(Clump { count: 20, strength, taper }), 1000)
  expect strands.count(strand => strand.points.any(point => point.length() < 0.997)) == 0
}
