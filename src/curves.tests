import ./geometry { Stroke, distance }
import ./sketches { Spot, is_within }

// A curve is at its largest when it fills the picture, and a transform may stretch it either way to
// do so. Even then, it and its pieces are within a twentieth of a pixel of each other.
fn expect_faithful(pieces: [Point], curve: fn(F64) -> Point) {
  exact = Stroke { points: List.filled_by(1501, i => curve(F64(i) / 1500.0)) }
  extent = exact.bounds().extent().map(side => if side < 1e-9 { 1.0 } else { side })
  filling = Stroke { points: exact.points.map(p => p / extent * 600.0) }
  straight = Stroke { points: ([curve(0.0)] + pieces).map(p => p / extent * 600.0) }
  expect is_within(filling, straight, 0.05) and is_within(straight, filling, 0.05)
}

fn Spot.point(self) -> Point { point(F64(@x), F64(@y)) }

fn expect_cubic(a: Point, b: Point, c: Point, d: Point) {
  expect_faithful(cubic(a, b, c, d), t => {
    u = 1.0 - t
    a * u * u * u + b * 3.0 * u * u * t + c * 3.0 * u * t * t + d * t * t * t
  })
}

test "a Bézier's pieces keep to it" (spots: [Spot; 4]) {
  (a, b, c) = (spots[0].point(), spots[1].point(), spots[2].point())
  expect_cubic(a, b, c, spots[3].point())
  expect_faithful(quadratic(a, b, c), t => {
    u = 1.0 - t
    a * u * u + b * 2.0 * u * t + c * t * t
  })
}

// These cross their box three times, which is as sharply as a cubic can turn inside it.
test "so do those of the sharpest hairpins" {
  reach = 4.9 + F64(each(0..20)) / 100.0
  corner = point(1.0, 1.0)
  expect_cubic(-corner, corner * reach, -corner * reach, corner)
}

type Degrees = Int where 1 <= it <= 359

test "an arc's pieces keep to it, however little of its ellipse it has" (
  size: Spot,
  tilt: Degrees,
  start: Degrees,
  sweep: Degrees,
  is_clockwise: Bool,
) {
  degrees = F64(sweep) / each(1.0, 500.0)
  radii = (size.point() + point(1.0, 1.0)) * 1000.0
  arc = Arc { radii, tilt: F64(tilt), is_large: degrees > 180.0, is_clockwise }
  turn = if is_clockwise { degrees } else { -degrees }
  pieces = arc.between(arc.point_at(F64(start)), arc.point_at(F64(start) + turn))
  expect_faithful(pieces, t => arc.point_at(F64(start) + turn * t))
}

fn Arc.point_at(self, degrees: F64) -> Point {
  (direction(degrees.to_radians()) * @radii).rotate(direction(@tilt.to_radians()))
}

test "an arc of a vast circle is as straight as its chord" {
  radius = 10.0.powi(each(7..=300))
  arc = Arc { radii: point(radius, radius), tilt: 0.0, is_large: false, is_clockwise: true }
  chord = Stroke { points: [point(1.0, 2.0), point(4.0, 6.0)] }
  expect arc.between(chord.start(), chord.end()).all(p => sketches.distance_from(chord, p) < 1e-6)
}
