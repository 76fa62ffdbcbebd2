// Points, strokes and the boxes around them. As in SVG, x grows to the right and y grows downward.
import vectors

pub type Point = vectors.Vec2<F64>

pub fn point(x: F64, y: F64) -> Point { vectors.vec2(x, y) }

pub fn distance(a: Point, b: Point) -> F64 { (a - b).length() }

// Returns the point at this angle on the circle of radius 1.
pub fn direction(radians: F64) -> Point { point(radians.cos(), radians.sin()) }

// A line that's drawn without lifting the pen. A dot has the same point twice.
pub data Stroke { points: List<Point> } where points.size >= 2

pub fn Stroke.start(self) -> Point { @points[0] }

pub fn Stroke.end(self) -> Point { @points[@points.size - 1] }

// Ends that are this close, in pixels, differ only by rounding.
const loop_gap = 1e-6

pub fn Stroke.is_loop(self) -> Bool { distance(@start(), @end()) <= loop_gap }

// Returns how far along the stroke each of its points is.
pub fn Stroke.distances(self) -> List<F64> {
  var distances: List<F64> = [0.0]
  for i in 1..@points.size {
    distances.push(distances[i - 1] + distance(@points[i - 1], @points[i]))
  }

  distances
}

pub fn Stroke.length(self) -> F64 { @distances()[@points.size - 1] }

// Returns the points that are these distances along the stroke, which have to be in rising order.
pub fn Stroke.points_at(self, wanted: [F64]) -> List<Point> {
  claim result.size == wanted.size

  distances = @distances()
  var found = List<Point>(), next = 1
  for along in wanted {
    while next < @points.size and distances[next] <= along { next += 1 }
    if next == @points.size {
      found.push(@end())
    } else {
      fraction = (along - distances[next - 1]) / (distances[next] - distances[next - 1])
      found.push(@points[next - 1].mix(@points[next], fraction))
    }
  }

  found
}

// Goes straight from each of these distances along the stroke to the next, and returns how far each
// such step strays from the stroke. The distances have to rise from 0 to the stroke's length.
pub fn Stroke.strays(self, stops: [F64]) -> List<F64> {
  require stops.size > 0

  ends = @points_at(stops)
  var strays = List.filled(stops.size - 1, 0.0), step = 0

  // Both are straight between the stroke's own points, so they're farthest apart at one of those.
  for i, along in @distances() {
    while step < strays.size and stops[step + 1] <= along { step += 1 }
    if step == strays.size { break }

    fraction = (along - stops[step]) / (stops[step + 1] - stops[step])
    strays[step] = max(strays[step], distance(@points[i], ends[step].mix(ends[step + 1], fraction)))
  }

  strays
}

pub fn Stroke.bounds(self) -> Bounds {
  var bounds = Bounds.around(@start())
  for p in @points { bounds = bounds.union(Bounds.around(p)) }
  bounds
}

pub data Bounds { low: Point, high: Point }

pub fn Bounds.around(center: Point, radius: F64 = 0.0) -> Bounds {
  Bounds { low: center - point(radius, radius), high: center + point(radius, radius) }
}

pub fn Bounds.union(self, other: Bounds) -> Bounds {
  Bounds { low: @low.min(other.low), high: @high.max(other.high) }
}

pub fn Bounds.extent(self) -> Point { @high - @low }

// This is 0 for a point inside the box.
pub fn Bounds.distance_to(self, p: Point) -> F64 { distance(p, p.max(@low).min(@high)) }

// The length of a picture's longer side, in pixels, once it has been scaled.
pub const picture_size = 600.0

pub table Unusable | message: LogLine {
  no_strokes       | "the picture has no strokes"
  too_large        | "the picture's coordinates are too large to work with"
}

pub Unusable is Shown {
  fn text(self) -> LogLine { @message }
}

// Centers a picture on the origin, and scales it to `picture_size`. Every later step works in these
// pixels, so none of them meets a number that's huge or not finite.
pub fn scale_to_picture(strokes: [Stroke]) -> List<Stroke> {
  claim if succeeds { result.size == strokes.size and result.size > 0 }

  bounds = picture_bounds(strokes)
  strokes.map(stroke => Stroke {
    points: stroke.points.map(p => {
      (p - bounds.low - bounds.extent() / 2.0).map(offset => bounds.to_pixels(offset))
    }),
  })
}

pub fn picture_bounds(strokes: [Stroke]) -> Bounds {
  first = strokes.first() else fail Unusable.no_strokes
  if not strokes.all(stroke => stroke.points.all(p => p.is_finite())) { fail Unusable.too_large }

  var bounds = first.bounds()
  for stroke in strokes { bounds = bounds.union(stroke.bounds()) }

  if not bounds.extent().is_finite() { fail Unusable.too_large }
  bounds
}

// Scales a length in a picture that has these bounds.
pub fn Bounds.to_pixels(self, length: F64) -> F64 {
  side = @extent().max_abs_component()
  if side == 0.0 { length } else { length / side * picture_size }
}
