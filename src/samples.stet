// Says where the pen should be at evenly spaced moments of one loop, and when it's on the paper.
import ./geometry { Point, Stroke, distance }
import ./pace { Pace }

// The most time between samples, in a Pace's units. On a curve, a straight step then strays by
// about 1/32 of a pixel.
const longest_step = 0.5

// A bend with a smaller radius than this, in pixels, is worth slowing for.
const gentle_radius = 20.0

// The pen is down from the sample `first` to the sample `last`, and includes both. If it's never
// lifted, `last` is the next loop's first sample.
pub data Run { first: Size, last: Size }

// There's a run for each stroke. The number of points is a power of two.
pub data Samples { points: List<Point>, runs: List<Run> }

pub fn sample(tour: [Stroke]) -> Samples {
  if tour is [only] and only.is_loop() and steady_lap(only) is some(points) {
    return Samples { runs: [Run { first: 0, last: points.size }], points }
  }

  sample_with_hops(tour)
}

// Goes around a loop at one speed, unless it has a sharp bend. With no hop to make, the pen needn't
// stop, and so a picture of a circle takes just one circle.
fn steady_lap(line: Stroke) -> List<Point>? {
  length = line.length()
  count = power_of_two_from((length / 2.0).ceil().to_int() else panic("a length is finite"))
  spacing = length / F64(count)
  points = line.points_at(List.filled_by(count, i => spacing * F64(i)))
  for i, p in points {
    (next, after) = (points[(i + 1) % count], points[(i + 2) % count])
    if distance(next - p, after - next) * gentle_radius > spacing * spacing { return none }
  }

  points
}

fn sample_with_hops(tour: [Stroke]) -> Samples {
  require tour.size > 0

  // The pen is down once for each stroke, over that stroke's samples and none of a hop's.
  claim result.runs.size == tour.size
  claim every i in 0..tour.size { is_run_of(result.points, result.runs[i], tour[i]) }

  // It's lifted between one stroke and the next.
  claim every i in 1..tour.size { result.runs[i - 1].last < result.runs[i].first }

  var needs = List<Int>()
  for i, stroke in tour {
    needs.push(steps_needed(stroke))
    needs.push(steps_needed(hop_after(tour, i)))
  }

  steps = stretch_to_power_of_two(needs)
  var points = List<Point>(), runs = List<Run>()
  for i, stroke in tour {
    invariant every done in 0..i { is_run_of(points, runs[done], tour[done]) }
    invariant every done in 1..i { runs[done - 1].last < runs[done].first }

    first = points.size
    points.append(spread(stroke, steps[2 * i]))
    runs.push(Run { first, last: points.size })
    points.append(spread(hop_after(tour, i), steps[2 * i + 1]))
  }

  Samples { points, runs }
}

spec fn is_run_of(points: [Point], run: Run, stroke: Stroke) -> Bool {
  run.first < run.last < points.size
    and identical(points[run.first], stroke.start())
    and identical(points[run.last], stroke.end())
}

fn hop_after(tour: [Stroke], i: Size) -> Stroke {
  Stroke { points: [tour[i].end(), tour[(i + 1) % tour.size].start()] }
}

// Each stroke and hop takes whole steps, so even the shortest stroke has a sample at each end.
fn steps_needed(line: Stroke) -> Int {
  max((Pace(line).duration() / longest_step).ceil().to_int() else panic("a duration is finite"), 1)
}

// Scales the counts up alike, so that their total suits the fast Fourier transform.
fn stretch_to_power_of_two(needs: [Int]) -> List<Int> {
  needed = needs.sum()
  total = power_of_two_from(needed)
  var steps = List<Int>(), carry = 0
  for need in needs {
    due = need * total + carry
    steps.push(due / needed)
    carry = due % needed
  }

  steps
}

fn power_of_two_from(least: Int) -> Int {
  var power = 2
  while power < least { power *= 2 }
  power
}

// Returns where the pen is at the start of each step along a line.
fn spread(line: Stroke, steps: Int) -> List<Point> {
  require steps >= 1

  claim result.size == steps and identical(result[0], line.start())

  pace = Pace(line)
  step = pace.duration() / F64(steps)
  var points: List<Point> = [line.start()]
  points.append(line.points_at(List.filled_by(steps - 1, i => pace.distance_at(step * F64(i + 1)))))
  points
}
