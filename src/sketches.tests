// Small pictures for the other tests.
import ./geometry { Point, Stroke, distance, point }

pub fn stroke(corners: [(Int, Int)]) -> Stroke {
  Stroke { points: corners.map(((x, y)) => point(F64(x), F64(y))) }
}

pub fn zigzag(corners: Size, pitch: F64, height: F64) -> Stroke {
  Stroke { points: List.filled_by(corners, i => point(pitch * F64(i), height * F64(i % 2))) }
}

// A coarse grid makes shared ends, ties, dots and repeated strokes common.
pub type GridLine = Int where 0 <= it <= 6
pub data Spot { x: GridLine, y: GridLine }
pub type Spots = List<Spot> where 1 <= it.size <= 4
pub data Scribble { start: Spot, rest: Spots, is_closed: Bool }
pub type Scribbles = List<Scribble> where 1 <= it.size <= 8
pub data Sketch { scribbles: Scribbles }

pub fn Sketch.strokes(self) -> List<Stroke> {
  @scribbles.map(scribble => {
    var spots: List<Spot> = [scribble.start]
    spots.extend(scribble.rest)
    if scribble.is_closed { spots.push(scribble.start) }
    stroke(spots.map(spot => (spot.x * 10, spot.y * 10)))
  })
}

pub fn is_near(a: Point, b: Point) -> Bool { distance(a, b) <= 1e-9 }

// Returns the distance from a point to the nearest place on a stroke.
pub fn distance_from(line: Stroke, p: Point) -> F64 {
  var nearest = F64.infinity()
  for i in 1..line.points.size { nearest = min(nearest, distance_from_piece(line, i, p)) }
  nearest
}

fn distance_from_piece(line: Stroke, end: Size, p: Point) -> F64 {
  (a, b) = (line.points[end - 1], line.points[end])
  if a == b { return distance(a, p) }

  fraction = ((p - a).dot(b - a) / (b - a).length_squared()).clamp(0.0, 1.0)
  distance(a + (b - a) * fraction, p)
}

// Returns whether each of a line's points, and three more on each of its pieces, is near the other.
pub fn is_within(line: Stroke, other: Stroke, limit: F64) -> Bool {
  pieces = other.points.size - 1
  var last = 0
  for i in 1..line.points.size {
    for quarter in 0..=4 {
      p = line.points[i - 1].mix(line.points[i], F64(quarter) / 4.0)

      // This searches outward from the piece that the last point was near, which is much quicker.
      var tried = 0, piece = last
      while not (distance_from_piece(other, piece + 1, p) <= limit) {
        tried += 1
        if tried == pieces { return false }
        piece = (piece + if tried % 2 == 1 { tried } else { -tried }).floor_mod(pieces)
      }

      last = piece
    }
  }

  true
}
