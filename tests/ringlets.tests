// A curl that's clumped stays curled to its tip, and goes on with its lock.
import fur { Clump, Curl, Groom, Layer, Strand, Trim, Vector }
import math { tau }
import vectors { vec3 }
import ./support/grooms { guide, lawn }
import ./support/places { Tick }
import ./support/strands as helpers { grown, length, mean_stray, root, tip }
import ./support/strands { bends }

fn ropes() -> Layer { :clump(Clump { count: 10, strength: 0.9, taper: 0.3 }) }

// Whether its last six segments turn by under 10 degrees at each joint between them.
fn ends_in_spike(strand: Strand) -> Bool {
  bends(strand).last_items(5).all(angle => angle.to_degrees() < 10.0)
}

test "leaning ringlets have no spikes, and still gather" {
  comb = [vec3(0.5, 0.5, 0.0), vec3(0.55, 0.5, 0.1), vec3(1.0, 0.5, 0.2)]
  strands = grown(lawn([:curl(Curl { radius: 0.02, pitch: 0.06 }), ropes()], comb, 48), 1000)
  expect strands.count(ends_in_spike) == 0
  expect strands.all(strand => strand.points.all(point => point.z <= 0.2))
  expect mean_stray(strands, 10) <= 0.07
}

test "ringlets that are longer than their leaders have no spikes" {
  layers: List<Layer> = [:curl(Curl { radius: 0.03, pitch: 0.1 }), :trim(Trim { ragged: 0.5 })]
  loose = grown(lawn(layers, segments: 48), 1000)
  strands = grown(lawn(layers + [ropes()], segments: 48), 1000)
  expect strands.count(ends_in_spike) == 0
  for strand in strands {
    expect length(strand).is_near(length(loose[strand.rank]), 1e-13)
  }
}

// Straight hair that's curled, trimmed and then clumped.
type Style {
  length: Tick,
  lean: Tick,
  segments_in_turn: Int where 6 <= it <= 14,
  tightness: Tick,
  ragged: Tick,
  leaders: Tick,
  slackness: Tick,
  taper: Tick,
}

fn Style.heading(self) -> Vector {
  angle = F64(@lean) / 20.0
  vec3(angle.sin(), 0.0, angle.cos())
}

fn Style.strand_length(self) -> F64 { 0.4 + F64(@length) / 30.0 }

fn Style.curl(self) -> Curl {
  turn_length = @strand_length() * F64(@segments_in_turn) / 48.0
  angle = (45.0 + 1.25 * F64(@tightness)).to_radians()
  Curl { radius: turn_length * angle.sin() / tau, pitch: turn_length * angle.cos() }
}

fn Style.trim(self) -> Layer { :trim(Trim { ragged: F64(@ragged) / 40.0 }) }

fn Style.clump(self) -> Clump {
  Clump {
    count: 6 + @leaders,
    strength: 1.0 - F64(@slackness) / 24.0,
    taper: 0.05 + F64(@taper) / 8.0,
  }
}

fn Style.groom(self) -> Groom {
  lawn([:curl(@curl()), @trim()], guide(0.5, 0.5, @heading() * @strand_length()), 48)
}

fn Style.expect_ringlets(self, groom: Groom) {
  loose = grown(groom, 60)
  for strand in grown(Groom { ..groom, layers: groom.layers + [:clump(@clump())] }, 60) {
    // Its last turn may be stretched, but it's still a curl.
    before = loose[strand.rank]
    turn = @segments_in_turn
    expect bends(strand).last_items(turn).sum() > bends(before).last_items(turn).sum() / 3.0

    // It doesn't stray from the line of its lock, beyond the width of the two curls.
    leader = loose[..@clump().count].min_by(each => (root(each) - root(strand)).length())
      else panic("there are leaders")
    [was, now] = [before, strand].map(each => (tip(each) - root(leader)).cross(@heading()).length())
      else panic("there are two")
    expect now < was + 4.0 * @curl().radius
  }
}

test "a curl stays curled to its tip, and goes on with its lock" (style: Style, seed: Int) {
  style.expect_ringlets(Groom { ..style.groom(), seed })
}

test "so does a curl that's drawn into a guide" (style: Style, seed: Int) {
  drawn = grown(Groom { ..style.groom(), layers: [:curl(style.curl())], seed }, 1)[0]
  style.expect_ringlets(Groom { ..lawn([style.trim()], drawn.points, 48), seed })
}

test "upright ringlets stand no higher than loose curls, at any strength" (slackness: Tick) {
  curl: Layer = :curl(Curl { radius: 0.03, pitch: 0.1 })
  clump: Layer = :clump(Clump { count: 10, strength: 1.0 - F64(slackness) / 24.0, taper: 0.3 })
  top = tip(grown(lawn([curl], segments: 48), 1)[0]).z
  for strand in grown(lawn([curl, clump], segments: 48), 60) { expect tip(strand).z < 1.1 * top }
}
