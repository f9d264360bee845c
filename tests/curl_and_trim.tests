import fur { Clump, Coat, Curl, Groom, Layer, Trim }
import vectors { vec3 }
import ./support/grooms { guide, lawn }
import ./support/places { is_near, up }
import ./support/strands { grown, length, reach }

test "a curl has the radius and pitch that were asked for" {
  // One turn is 0.1 long, and so takes 50 segments.
  (radius, pitch) = (0.08 / 6.283185307179586, 0.06)
  for strand in grown(lawn([:curl(Curl { radius, pitch })], segments: 500), 5) {
    expect is_near(strand.points[250] - strand.points[200], up * pitch)
    expect (strand.points[225] - strand.points[200]).xy().length().is_near(2.0 * radius, 1e-4)
    expect length(strand).is_near(1.0, 1e-12)
  }
}

test "neighbors don't curl in step" {
  [first, second] = grown(lawn([:curl(Curl { radius: 0.05, pitch: 0.4 })]), 2) else panic("two")
  expect not is_near(reach(first), reach(second), 1e-4)
}

test "a curl of no radius changes nothing" {
  for strand in grown(lawn([:curl(Curl { radius: 0.0, pitch: 0.1 })]), 5) {
    expect is_near(reach(strand), up)
  }
}

test "a curl keeps the length of a strand whose guides all but cancel" {
  rise = each(0.0, 3e-162, 1e-157, 1e-100)
  guides = [guide(0.5, 0.5, vec3(1.0, 0.0, rise)), guide(0.5, 0.5, vec3(-1.0, 0.0, rise))]
  layers: List<Layer> = each([], [:curl(Curl { radius: 0.1, pitch: 0.3 })])
  for strand in grown(Groom { ..lawn(layers, segments: 1), guides }, 5) {
    expect length(strand).is_near(1.0, 1e-12)
  }
}

test "a trim cuts the tip off, and leaves the rest where it was" {
  curl: Layer = :curl(Curl { radius: 0.05, pitch: 0.4 })
  (max_length, kept) = each((0.01, 1), (0.25, 3), (0.3, 4), (0.99, 12))
  whole = grown(lawn([curl]), 5)
  for strand in grown(lawn([curl, :trim(Trim { max_length })]), 5) {
    expect length(strand).is_near(max_length, 1e-12) and strand.points.size == kept + 1
    expect strand.points[..kept] == whole[strand.rank].points[..kept]
  }
}

test "a trim never lengthens a strand" {
  expect grown(lawn([:trim(Trim { max_length: 1.5 })]), 5) == grown(lawn(), 5)
}

test "a trim or a clump that does nothing doesn't change a later curl" {
  curl: Layer = :curl(Curl { radius: 0.05, pitch: 0.4 })
  idle: Layer = each(:trim(Trim { max_length: 5.0 }), :clump(Clump { count: 10, strength: 0.0 }))
  expect grown(lawn([idle, curl]), 1000) == grown(lawn([curl]), 1000)
}

test "a ragged trim spreads the lengths evenly" {
  lengths = grown(lawn([:trim(Trim { max_length: 0.8, ragged: 0.5 })]), 1000).map(length)
  expect lengths.all(each => 0.4 < each <= 0.8)
  expect 450 < lengths.count(each => each < 0.6) < 550
}

test "a layer whose setting is out of range is refused" {
  bad: Layer = each(
    :curl(Curl { radius: -0.1, pitch: 1.0 }),
    :curl(Curl { radius: F64.infinity(), pitch: 1.0 }),
    :curl(Curl { radius: 0.1, pitch: 0.0 }),
    :trim(Trim { max_length: 0.0 }),
    :trim(Trim { max_length: F64.nan() }),
    :trim(Trim { ragged: 1.1 }),
  )

  expect Coat.new(lawn([:trim(Trim {}), bad])) fails :bad_layer(1)
}
