// Chooses the circles: largest first, until the pen is close enough to the tour at every sample.
import ./fourier
import ./geometry { Point, direction, distance, point }

// A circle's numbers are rounded to this many places before anything is measured, so that the
// circles that meet the tolerance are the very ones that get written.
pub const places = 5

// `degrees` is where the arm points as the loop begins. Positive is clockwise, here and in `turns`.
pub data Circle { turns: Int, radius: F64, degrees: F64 }

pub fn Circle.first_arm(self) -> Point { direction(@degrees.to_radians()) * @radius }

// The first circle turns about `center`, and each of the others rides on the one before.
pub data Chain { center: Point, circles: List<Circle> }

// `trace` is where the chain puts the pen at each sample, and `missed` counts the samples at which
// that's beyond the tolerance.
pub data Fit { chain: Chain, trace: List<Point>, missed: Size }

// Returns every circle that the targets call for, from the largest to the smallest.
pub fn through(targets: [Point]) -> Chain {
  claim every i in 1..result.circles.size {
    result.circles[i - 1].radius >= result.circles[i].radius
  }

  // Each motion that turns has one circle, unless that rounds to nothing, and there are no others.
  claim every circle: Circle {
    result.circles.count_of(circle)
      == if circle.radius > 0.0 {
        fourier.split(targets)[1..].map(as_circle).count_of(circle)
      } else {
        0
      }
  }

  motions = fourier.split(targets)
  center = motions[0].start
  circles = motions[1..].map(as_circle)
  Chain {
    center: point(center.x.round_to(places), center.y.round_to(places)),
    circles: circles.filter(circle => circle.radius > 0.0).sorted_by(circle => -circle.radius),
  }
}

fn as_circle(motion: fourier.Motion) -> Circle {
  Circle {
    turns: motion.turns,
    radius: motion.start.length().round_to(places),
    degrees: motion.start.y.atan2(motion.start.x).to_degrees().round_to(places),
  }
}

// Keeps as few of the chain's first circles as meet the tolerance, but no more than `limit`.
pub fn Chain.fit(self, targets: [Point], tolerance: F64, limit: Size) -> Fit {
  // The circles that are kept are the first ones.
  claim result.chain.circles.size <= min(limit, @circles.size)
  claim identical(result.chain.center, @center)
  claim identical(result.chain.circles[..], @circles[..result.chain.circles.size])

  // The trace is where the kept circles put the pen.
  claim result.trace.size == targets.size
  claim every i in 0..targets.size {
    identical(
      result.trace[i],
      result.chain.pen(result.chain.circles.size, fourier.clock_face(targets.size), i),
    )
  }

  // Every sample that's beyond the tolerance is counted.
  claim result.missed == range_list(0, targets.size)
    .count(i => { not (distance(result.trace[i], targets[i]) <= tolerance) })

  // The count is 0 just when the kept circles meet the tolerance, and fewer of them wouldn't.
  claim (result.missed == 0) == result.chain.meets(
    result.chain.circles.size,
    fourier.clock_face(targets.size),
    targets,
    tolerance,
  )
  claim every fewer in 0..result.chain.circles.size {
    not @meets(fewer, fourier.clock_face(targets.size), targets, tolerance)
  }

  // It only falls short if there's no circle left to add.
  claim result.missed == 0 or result.chain.circles.size == min(limit, @circles.size)

  face = fourier.clock_face(targets.size)
  (kept, trace) = @add_until_close(targets, tolerance, limit, face)
  var missed: Size = 0
  for i, target in targets {
    if not (distance(trace[i], target) <= tolerance) { missed += 1 }
  }

  // Without this step, the proof takes a long search.
  prove (missed == 0) == is_close(trace, targets, tolerance)

  shorter = Chain { center: @center, circles: @circles[..kept] }
  prove every i in 0..targets.size {
    identical(shorter.pen(kept, face, i), @pen(kept, face, i))
  } by {
    later_circles_dont_matter(shorter, self, kept, face, i)
  }

  Fit { chain: shorter, trace, missed }
}

proof fn later_circles_dont_matter(a: Chain, b: Chain, count: Int, face: [Point], sample: Int) {
  require 0 <= count <= min(a.circles.size, b.circles.size)
  require identical(a.center, b.center), identical(a.circles[..count], b.circles[..count])

  claim identical(a.pen(count, face, sample), b.pen(count, face, sample))

  if count > 0 { later_circles_dont_matter(a, b, count - 1, face, sample) }
}

// Returns how many circles were added, and their trace.
fn Chain.add_until_close(
  self,
  targets: [Point],
  tolerance: F64,
  limit: Size,
  face: [Point],
) -> (Size, List<Point>) {
  require face.size == targets.size

  // The trace is where those circles put the pen.
  claim result.0 <= min(limit, @circles.size) and result.1.size == targets.size
  claim every i in 0..targets.size { identical(result.1[i], @pen(result.0, face, i)) }

  // With fewer of them, some sample would be missed.
  claim every fewer in 0..result.0 { not @meets(fewer, face, targets, tolerance) }
  claim is_close(result.1, targets, tolerance) or result.0 == min(limit, @circles.size)

  var trace = List.filled(targets.size, @center), kept: Size = 0

  // The worst miss can grow when a circle is added, so a binary search wouldn't find the first fit.
  while kept < min(limit, @circles.size) and not is_close(trace, targets, tolerance) {
    add_circle(edit trace, @circles[kept], face)
    kept += 1
  }

  (kept, trace)
}

// Where the first `count` circles put the pen at a sample.
spec fn Chain.pen(self, count: Int, face: [Point], sample: Int) -> Point {
  if count <= 0 or count > @circles.size or face.size == 0 { return @center }

  circle = @circles[count - 1]
  @pen(count - 1, face, sample)
    + circle.first_arm().rotate(face[(circle.turns * sample).floor_mod(face.size)])
}

pub spec fn Chain.meets(self, count: Int, face: [Point], targets: [Point], tolerance: F64) -> Bool {
  every i in 0..targets.size { distance(@pen(count, face, i), targets[i]) <= tolerance }
}

fn is_close(trace: [Point], targets: [Point], tolerance: F64) -> Bool {
  require trace.size == targets.size

  every i in 0..targets.size { distance(trace[i], targets[i]) <= tolerance }
}

fn add_circle(edit trace: [Point], circle: Circle, face: [Point]) {
  arm = circle.first_arm()
  for i in 0..trace.size {
    trace[i] += arm.rotate(face[(circle.turns * i).floor_mod(face.size)])
  }
}

pub fn Fit.worst_miss(self, targets: [Point]) -> F64 {
  // No sample is missed by more, and the figure isn't made up.
  claim every i in 0..targets.size { not (distance(@trace[i], targets[i]) > result) }
  claim result == 0.0
    or any i in 0..targets.size { identical(distance(@trace[i], targets[i]), result) }

  var worst = 0.0
  for i, target in targets { worst = max(worst, distance(@trace[i], target)) }
  worst
}
