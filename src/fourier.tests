import random
import ./geometry { point }
import ./sketches { is_near }

test "the motions add up to every point" (seed: u8) {
  var rng = random.new(seed), points = List<Point>()
  for _ in 0..each(1, 2, 4, 64) { points.push(point(rng.float(), rng.float()) * 600.0) }

  motions = split(points)
  for i, expected in points {
    var sum = point(0.0, 0.0)
    for motion in motions {
      angle = motion.start.y.atan2(motion.start.x) + tau * F64(motion.turns * i) / F64(points.size)
      sum += point(angle.cos(), angle.sin()) * motion.start.length()
    }

    expect is_near(sum, expected)
  }
}

test "an ellipse is its center and two circles that turn opposite ways" {
  ellipse = clock_face(16).map(p => point(5.0 + 30.0 * p.x, 7.0 + 10.0 * p.y))
  motions = split(ellipse).filter(motion => motion.start.length() > 1e-9)
  expect motions.map(motion => motion.turns) == [0, 1, -1]
  expect is_near(motions[0].start, point(5.0, 7.0))
  expect is_near(motions[1].start, point(20.0, 0.0))
  expect is_near(motions[2].start, point(10.0, 0.0))
}

expect split(clock_face(8)).map(motion => motion.turns) == [0, 1, 2, 3, 4, -3, -2, -1]
