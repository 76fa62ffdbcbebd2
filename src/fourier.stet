// Splits a closed loop into steady circular motions, by the fast Fourier transform. A point stands
// for a complex number, and `rotate` multiplies two of them.
import math { tau }
import ./geometry { Point, direction }

// An arm that's at `start` when the loop begins. It goes clockwise if `turns` is positive.
pub data Motion { turns: Int, start: Point }

// Returns as many motions as there are points, whose sum passes through those points at even
// intervals. The first doesn't turn, and so it's their center.
pub fn split(points: [Point]) -> List<Motion> {
  require points.size > 0 and (points.size & (points.size - 1)) == 0

  count = points.size
  sums = transform(points, clock_face(count), 0, 1)

  // At the samples, k turns look the same as k - count. The slower one wobbles less between them.
  List.filled_by(count, k => Motion {
    turns: if 2 * k <= count { k } else { k - count },
    start: sums[k] / F64(count),
  })
}

// Returns the directions that divide one turn into `count` equal parts.
pub fn clock_face(count: Size) -> List<Point> {
  claim result.size == count
  claim every i in 0..count { identical(result[i], direction(tau * F64(i) / F64(count))) }

  List.filled_by(count, i => direction(tau * F64(i) / F64(count)))
}

// Transforms the points at `first`, `first + stride` and so on.
fn transform(points: [Point], face: [Point], first: Size, stride: Size) -> List<Point> {
  if stride == points.size { return [points[first]] }

  var sums = transform(points, face, first, 2 * stride)
  half = sums.size
  sums.append(transform(points, face, first + stride, 2 * stride))
  for k in 0..half {
    even = sums[k]
    odd = sums[half + k].rotate(face[(-k * stride).floor_mod(face.size)])
    sums[k] = even + odd
    sums[half + k] = even - odd
  }

  sums
}
