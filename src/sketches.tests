// Small pictures for the other tests.
import ./geometry { Point, Stroke, distance, point }

pub fn stroke(corners: [(Int, Int)]) -> Stroke {
  Stroke { points: corners.map(((x, y)) => point(F64(x), F64(y))) }
}

// A coarse grid makes shared ends, ties, dots and repeated strokes common.
pub type GridLine = Int where 0 <= it <= 6
pub data Spot { x: GridLine, y: GridLine }
pub type Spots = List<Spot> where 1 <= it.size <= 4
pub data Scribble { start: Spot, rest: Spots, is_closed: Bool }
pub type Scribbles = List<Scribble> where 1 <= it.size <= 8
pub data Sketch { scribbles: Scribbles }

pub fn Sketch.strokes(self) -> List<Stroke> {
  @scribbles.map(scribble => {
    var spots: List<Spot> = [scribble.start]
    spots.extend(scribble.rest)
    if scribble.is_closed { spots.push(scribble.start) }
    stroke(spots.map(spot => (spot.x * 10, spot.y * 10)))
  })
}

pub fn is_near(a: Point, b: Point) -> Bool { distance(a, b) <= 1e-9 }

// Returns the distance from a point to the nearest place on a stroke.
pub fn distance_from(line: Stroke, p: Point) -> F64 {
  var nearest = distance(line.start(), p)
  for i in 1..line.points.size {
    (a, b) = (line.points[i - 1], line.points[i])
    if a == b { continue }

    fraction = ((p - a).dot(b - a) / (b - a).length_squared()).clamp(0.0, 1.0)
    nearest = min(nearest, distance(a + (b - a) * fraction, p))
  }

  nearest
}
