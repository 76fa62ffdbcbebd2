// Cuts curves into straight pieces, which stray by under 0.05 px even if a curve fills the picture.
// Each list leaves out the curve's start, where the pen already is, and ends exactly at its end.
import math { tau }
import ./geometry { Point, direction, point }

// An arc of a small angle needs as many as any other, since it may be just as long.
const pieces = 256

pub fn cubic(from: Point, leaving: Point, arriving: Point, to: Point) -> List<Point> {
  cut(to, t => {
    quadratic_at(from, leaving, arriving, t).mix(quadratic_at(leaving, arriving, to, t), t)
  })
}

pub fn quadratic(from: Point, control: Point, to: Point) -> List<Point> {
  cut(to, t => quadratic_at(from, control, to, t))
}

fn quadratic_at(from: Point, control: Point, to: Point, t: F64) -> Point {
  from.mix(control, t).mix(control.mix(to, t), t)
}

// Four arcs of an ellipse join two points, and the flags choose one. `tilt` is in degrees.
pub data Arc { radii: Point, tilt: F64, is_large: Bool, is_clockwise: Bool }

// As in SVG, an ellipse that's too small to reach is enlarged, and a flat one is a straight line.
pub fn Arc.between(self, from: Point, to: Point) -> List<Point> {
  if from == to or @radii.x == 0.0 or @radii.y == 0.0 { return [to] }

  // This works in a frame where the ellipse is the circle of radius 1 around the origin.
  half_chord = ((to - from) / 2.0).rotate(direction(-@tilt.to_radians())) / @radii.abs()
  reach = half_chord.x.hypot(half_chord.y)
  if not reach.is_finite() { fail geometry.Unusable.too_large }

  radii = @radii.abs() * max(reach, 1.0)
  short_way = 2.0 * min(reach, 1.0).asin()
  angle = if @is_large { tau - short_way } else { short_way }
  sense = if @is_clockwise { 1.0 } else { -1.0 }

  // The middle of the arc is a quarter turn from the chord's direction.
  start = half_chord.y.atan2(half_chord.x) - sense * (tau / 4.0 + angle / 2.0)
  cut(to, t => {
    // This is the chord from the start. Subtracting two directions would round a tiny one away.
    half_swept = sense * angle * t / 2.0
    offset = direction(start + half_swept).perpendicular() * 2.0 * half_swept.sin()
    from + (offset * radii).rotate(direction(@tilt.to_radians()))
  })
}

fn cut(end: Point, point_at: fn(F64) -> Point) -> List<Point> {
  var points = List<Point>()
  for i in 1..pieces { points.push(point_at(F64(i) / F64(pieces))) }
  points.push(end)
  points
}
