import math { tau }
import ./sketches { Spot, is_near }

// Works out the pen's position from the circles' own numbers, at any fraction of the loop.
fn plain_pen(center: Point, circles: [Circle], time: F64) -> Point {
  var pen = center
  for circle in circles {
    angle = tau * (circle.degrees / 360.0 + F64(circle.turns) * time)
    pen += point(circle.radius * angle.cos(), circle.radius * angle.sin())
  }

  pen
}

fn plain_misses(center: Point, circles: [Circle], targets: [Point]) -> List<F64> {
  List.filled_by(targets.size, i => {
    miss = plain_pen(center, circles, F64(i) / F64(targets.size)) - targets[i]
    miss.x.hypot(miss.y)
  })
}

type Limit = Int where 0 <= it <= 16

test "a fit agrees with adding up the circles plainly" (
  spots: [Spot; 16],
  limit: Limit,
  slack: Limit,
) {
  // This is irrational, so that no miss ties with it and leaves the answer to rounding.
  tolerance = F64(slack + 1) * tau / 3.0
  targets = spots.map(spot => point(F64(spot.x), F64(spot.y)) * 10.0)
  whole = through(targets)
  expect whole.circles.map(circle => circle.radius).reversed().is_sorted()

  fit = whole.fit(targets, tolerance, limit)
  Chain { center, circles } = fit.chain
  misses = plain_misses(center, circles, targets)
  expect fit.missed == misses.count(miss => miss > tolerance)
  expect fit.missed == 0 or circles.size == limit
  expect misses.max() is some(worst) and fit.worst_miss(targets).is_near(worst, 1e-9)
  expect is_near(plain_pen(center, circles, 1.0), fit.trace[0])
  for i, pen in fit.trace {
    expect is_near(plain_pen(center, circles, F64(i) / 16.0), pen)
  }

  for fewer in 0..circles.size {
    expect plain_misses(center, circles[..fewer], targets).any(miss => miss > tolerance)
  }
}

fn ellipse() -> List<Point> {
  fourier.clock_face(32).map(p => point(30.0 * p.x, 10.0 * p.y))
}

test "an ellipse takes two circles, or fewer if the tolerance is loose" {
  whole = through(ellipse())
  expect whole.circles == [
    Circle { turns: 1, radius: 20.0, degrees: 0.0 },
    Circle { turns: -1, radius: 10.0, degrees: 0.0 },
  ]

  for (tolerance, count) in [(0.001, 2), (9.99, 2), (10.01, 1), (29.99, 1), (30.0, 0)] {
    fit = whole.fit(ellipse(), tolerance, 99)
    expect (fit.chain.circles.size, fit.missed) == (count, 0)
  }
}

test "too few circles leave a shortfall" {
  fit = through(ellipse()).fit(ellipse(), 1.0, 1)
  expect fit.missed == 32 and fit.worst_miss(ellipse()).is_near(10.0, 1e-9)
}

test "a tolerance that's finer than the written numbers leaves a shortfall" {
  targets = fourier.clock_face(8).map(p => p / 3.0)
  expect through(targets).fit(targets, 1e-9, 99).missed == 8
}
