// Prints an SVG picture of a head of hair in several styles, and of a lawn.
import fur { Clump, Coat, Curl, Layer, Trim }
import vectors { vec3 }
import ./drawing
import ./grooms
import ./shapes

fn main() {
  ball = shapes.ball(24)
  tufts: Layer = :clump(Clump { count: 60, strength: 0.9 })
  wisps: Layer = :clump(Clump { count: 400, strength: 0.6 })
  ropes: Layer = :clump(Clump { count: 110, strength: 0.85, taper: 0.25 })
  curls: Layer = :curl(Curl { radius: 0.06, pitch: 0.22 })
  ragged: Layer = :trim(Trim { ragged: 0.25 })

  combed = Coat.new(grooms.kept_head(ball, [])).grow(4000)
  clumped = Coat.new(grooms.kept_head(ball, [tufts, wisps, ragged])).grow(4000)
  curled = Coat.new(grooms.kept_head(ball, [curls, ropes, ragged])).grow(4000)
  cropped =
    Coat.new(grooms.kept_head(ball, [:trim(Trim { max_length: 0.3 }), wisps, ragged])).grow(4000)
  lawn = grooms.lawn()
  corners = [0, 1, 3, 2].map(vertex => lawn.mesh.vertices[vertex])

  brown = vec3(0.72, 0.45, 0.22)
  picture = drawing.picture([
    ("12 guides and a parting", drawing.head(combed, brown, 0.9)),
    ("Clumped", drawing.head(clumped, brown, 0.9)),
    // For a distant view, draw only the first strands, and make them wider.
    ("The first eighth, drawn wider", drawing.head(clumped[..500], brown, 4.0)),
    ("Curled, then clumped", drawing.head(curled, vec3(0.9, 0.42, 0.16), 0.9)),
    ("Trimmed", drawing.head(cropped, vec3(0.45, 0.42, 0.42), 0.9)),
    ("3 guides and a painted path", drawing.lawn(Coat.new(lawn).grow(5000), corners)),
  ])

  Console.print(picture.text())
}
