// Joins partings that continue each other end to end into one line.
import ../geometry/vector { Place, Vector, place_of }
import ../problem { Problem, is_in_range }

// Unit vectors that are this close differ only by rounding.
const same_heading = 1e-6

data End { piece: Int, is_last: Bool }

type Joiner { pieces: [List<Vector>], ends: Map<Place, List<End>>, is_used: List<Bool> }

// Checks the partings, and returns the lines that they make.
pub fn joined(partings: [List<Vector>]) -> List<List<Vector>> {
  var joiner = Joiner { pieces: partings, ends: Map(), is_used: List.filled(partings.size, false) }
  for piece, points in partings {
    if not points.all(is_in_range) or points.all(point => point == points[0]) {
      fail Problem.bad_parting(piece)
    }

    for end in [End { piece, is_last: false }, End { piece, is_last: true }] {
      joiner.ends.get_or_insert(place_of(joiner.point_at(end)), []).push(end)
    }
  }

  var lines = List<List<Vector>>()
  for piece in 0..partings.size {
    if not joiner.is_used[piece] { lines.push(joiner.line_through(piece)) }
  }

  lines
}

// The line runs the way that most of its pieces do, so that it's laid just as if it were uncut.
fn Joiner.line_through(edit self, piece: Int) -> List<Vector> {
  @is_used[piece] = true
  ahead = @pieces_beyond(End { piece, is_last: true })
  behind = @pieces_beyond(End { piece, is_last: false })
  starts = behind.reversed().map(end => end.other()) + [End { piece, is_last: false }] + ahead

  var points: List<Vector> = [@point_at(starts[0])]
  for start in starts { points.extend(@points_from(start)[1..]) }
  if 2 * starts.count(start => start.is_last) > starts.size { points.reversed() } else { points }
}

// Uses up the pieces that carry on from an end, and returns the near end of each.
fn Joiner.pieces_beyond(edit self, end: End) -> List<End> {
  var found = List<End>(), last = end
  while @continuation(last) is some(next) and not @is_used[next.piece] {
    @is_used[next.piece] = true
    found.push(next)
    last = next.other()
  }

  found
}

fn Joiner.continuation(self, end: End) -> End? {
  [first, second] = try @ends.get(place_of(@point_at(end))) else return none

  // A piece that goes straight back over another would cancel it, as if neither were there.
  if (@heading(first) - @heading(second)).length() <= same_heading { return none }
  if first == end { second } else { first }
}

fn End.other(self) -> End { End { ..self, is_last: not @is_last } }

fn Joiner.point_at(self, end: End) -> Vector {
  points = @pieces[end.piece]
  points[if end.is_last { points.size - 1 } else { 0 }]
}

fn Joiner.points_from(self, end: End) -> List<Vector> {
  if end.is_last { @pieces[end.piece].reversed() } else { @pieces[end.piece] }
}

// The direction in which a piece leaves one of its ends.
fn Joiner.heading(self, end: End) -> Vector {
  start = @point_at(end)
  next = @points_from(end).first_where(point => point != start) else panic("the piece is a line")
  (next - start).normalize_or_zero()
}
