// Draws strands as SVG lines, from back to front.
import fur { Strand, Vector }
import markup
import vectors { vec3 }

// The picture's units in one of the mesh's, and the size of a panel in them.
const zoom = 140.0
const panel_size = 400

// The viewer looks down by this many radians.
const tilt = 0.5

// Returns how far right, down and away a point is.
fn seen(point: Vector) -> Vector {
  (sin, cos) = (tilt.sin(), tilt.cos())
  vec3(point.x, -point.z * cos - point.y * sin, point.y * cos - point.z * sin)
}

fn coordinates(points: [Vector]) -> Text {
  points.map(at => "{(at.x * zoom).to_fixed(1)},{(at.y * zoom).to_fixed(1)}").join(" ")
}

fn rgb(color: Vector) -> Text {
  bytes = [color.x, color.y, color.z].map(part => (255.0 * part).to_int_clamped(0, 255).hex(2))
  "#{bytes.join("")}"
}

type Stroke { depth: F64, shape: Html }

// Each strand is drawn in three parts, which grow lighter and thinner toward its tip.
fn strokes(strand: Strand, color: Vector, width: F64) -> List<Stroke> {
  points = strand.points.map(seen)
  last = points.size - 1
  var found = List<Stroke>()
  for part in 0..3 {
    (from, to) = (last * part / 3, last * (part + 1) / 3)
    if from == to { continue }
    sheen = 1.0 - (points[to] - points[from]).normalize_or_zero().dot(vec3(0.5, 0.8, 0.3)).abs()
    light = 0.35 + 0.15 * F64(part) + 0.3 * sheen + 0.04 * F64(strand.rank % 7)
    thickness = (width * (1.0 - 0.25 * F64(part))).to_fixed(2)
    found.push(Stroke {
      depth: (points[from].z + points[to].z) / 2.0,
      shape: "<polyline points='{coordinates(points[from..to + 1])}' stroke='{rgb(color * light)}' stroke-width='{thickness}'/>\n",
    })
  }

  found
}

pub fn head(strands: [Strand], color: Vector, width: F64) -> Html {
  face: Html = """
    <circle r='{zoom}' fill='#e3bf9f'/>
    <path d='M-45 35v10M45 35v10M-25 85q25 18 50 0' stroke='#6b4a3a' stroke-width='8'/>

    """
  skin = Stroke { depth: 0.0, shape: face }
  layered(strands.flat_map(strand => strokes(strand, color, width)) + [skin])
}

// The soil is the flat shape that has these corners.
pub fn lawn(strands: [Strand], corners: [Vector]) -> Html {
  soil = Stroke {
    depth: F64.infinity(),
    shape: "<polygon points='{coordinates(corners.map(seen))}' fill='#8a7050'/>\n",
  }

  layered(strands.flat_map(strand => strokes(strand, vec3(0.5, 0.75, 0.22), 1.6)) + [soil])
}

fn layered(take all: List<Stroke>) -> Html {
  all.sort_by(stroke => -stroke.depth)
  "{all.map(stroke => stroke.shape)}"
}

// Lays out titled panels, three to a row.
pub fn picture(panels: [(Str, Html)]) -> Html {
  var placed = List<Html>()
  for i, (title, panel) in panels {
    (x, y) = (panel_size * (i % 3) + panel_size / 2, panel_size * (i / 3) + panel_size / 2)
    placed.push(
      "<g transform='translate({x} {y})'>\n{panel}<text y='185' fill='#333'>{title}</text></g>\n"
    )
  }

  (width, height) = (3 * panel_size, panels.size.ceil_div(3) * panel_size)
  """
    <svg xmlns='http://www.w3.org/2000/svg' viewBox='0 0 {width} {height}' fill='none'
      stroke-linecap='round' font-family='sans-serif' text-anchor='middle'>
    <rect width='{width}' height='{height}' fill='#f4f1ea'/>
    {placed}</svg>
    """
}
