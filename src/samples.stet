// Says where the pen should be at evenly spaced moments of one loop, and when it's on the paper.
import ./geometry { Point, Stroke, distance }
import ./hold { Hold, fewest_steps, no_hold }
import ./pace { Pace }

// The most time between samples, in a Pace's units. On a curve, a straight step then strays by
// about 1/32 of a pixel.
const longest_step = 0.5

// A bend with a smaller radius than this, in pixels, is worth slowing for.
const gentle_radius = 20.0

// Samples aren't added for detail that's finer than this, in pixels. Without a limit, a tolerance
// of 0 would never have enough of them.
const finest_detail = 0.05

// The pen is down from the sample `first` to the sample `last`, and includes both. If it's never
// lifted, `last` is the next loop's first sample.
pub data Run { first: Size, last: Size }

// There's a run for each stroke. The number of points is a power of two. A straight line from one
// sample to the next passes within `stray` of all that the route has between them.
pub data Samples { points: List<Point>, runs: List<Run>, stray: F64 }

pub fn sample(route: [Stroke], tolerance: F64, hold: Hold = no_hold) -> Samples {
  // The pen is lifted for every hop, and only a lone loop has none.
  claim lifts_for_hops(result, route) or (route is [only] and only.is_loop() and is_one_lap(result))

  // Nothing is left to draw when the hold begins.
  claim ends_before(result, hold)

  // No detail that the tolerance calls for is lost between two samples.
  claim result.stray <= tolerance or result.stray <= finest_detail

  is_steady = hold.time == 0s and route is [only] and only.is_loop() and is_smooth(only)

  // Finer samples follow the same motion, so they only cost the circles that the detail needs. This
  // ends, since a step can't stray by more than half its length.
  var fineness = 1
  loop {
    samples = if is_steady {
      steady_lap(route[0], fineness)
    } else {
      sample_with_hops(route, hold, fineness)
    }

    if samples.stray <= max(tolerance, finest_detail) { return samples }
    fineness *= 2
  }
}

// Goes around a loop at one speed. With no hop to make, the pen needn't stop, and so a picture of a
// circle takes just one circle.
fn steady_lap(line: Stroke, fineness: Int) -> Samples {
  length = line.length()
  needed = (length / 2.0).ceil().to_int() else panic("a length is finite")
  count = power_of_two_from(needed) * fineness
  spacing = length / F64(count)
  stops = List.filled_by(count + 1, i => spacing * F64(i))
  Samples {
    points: line.points_at(stops[..count]),
    runs: [Run { first: 0, last: count }],
    stray: line.strays(stops).max() else panic("a lap has steps"),
  }
}

// Returns whether a loop has no bend that's worth slowing for.
fn is_smooth(line: Stroke) -> Bool {
  points = steady_lap(line, 1).points
  spacing = line.length() / F64(points.size)
  for i, p in points {
    (next, after) = (points[(i + 1) % points.size], points[(i + 2) % points.size])
    if distance(next - p, after - next) * gentle_radius > spacing * spacing { return false }
  }

  true
}

fn sample_with_hops(route: [Stroke], hold: Hold, fineness: Int) -> Samples {
  require route.size > 0, fineness >= 1

  claim lifts_for_hops(result, route)
  claim ends_before(result, hold)

  var needs = List<Int>()
  for i, stroke in route {
    needs.push(steps_needed(stroke))
    needs.push(steps_needed(hop_after(route, i)))
  }

  steps = share_steps(needs, hold)
  var points = List<Point>(), runs = List<Run>(), stray = 0.0
  for i, stroke in route {
    invariant points.size == steps[..2 * i].sum() * fineness
    invariant every run in runs { run.last + steps[2 * i - 1] * fineness <= points.size }

    first = points.size
    (drawn, stroke_stray) = spread(stroke, steps[2 * i] * fineness)
    points.append(drawn)
    stray = max(stray, stroke_stray)
    runs.push(Run { first, last: points.size })
    points.append(spread(hop_after(route, i), steps[2 * i + 1] * fineness).0)
  }

  spec (pen_up, total) = (steps[steps.size - 1], steps.sum())
  prove points.size == total * fineness
  prove every run in runs { hold.fits_in(points.size - run.last, points.size) } by {
    finer_steps_fit(hold, pen_up, total, fineness, points.size - run.last)
  }

  Samples { points, runs, stray }
}

// The pen is down once for each stroke, over that stroke's samples and none of a hop's, and it's
// lifted between one stroke and the next.
spec fn lifts_for_hops(samples: Samples, route: [Stroke]) -> Bool {
  samples.runs.size == route.size
    and every i in 0..route.size { is_run_of(samples.points, samples.runs[i], route[i]) }
    and every i in 1..route.size { samples.runs[i - 1].last < samples.runs[i].first }
}

pub spec fn ends_before(samples: Samples, hold: Hold) -> Bool {
  every run in samples.runs {
    hold.fits_in(samples.points.size - run.last, samples.points.size)
  }
}

proof fn finer_steps_fit(hold: Hold, steps: Int, total: Int, fineness: Int, left: Int) {
  require hold.fits_in(steps, total), fineness >= 1, left >= steps * fineness

  claim hold.fits_in(left, total * fineness)
}

spec fn is_one_lap(samples: Samples) -> Bool {
  samples.runs is [run] and run.first == 0 and run.last == samples.points.size
}

spec fn is_run_of(points: [Point], run: Run, stroke: Stroke) -> Bool {
  run.first < run.last < points.size
    and identical(points[run.first], stroke.start())
    and identical(points[run.last], stroke.end())
}

fn hop_after(route: [Stroke], i: Size) -> Stroke {
  Stroke { points: [route[i].end(), route[(i + 1) % route.size].start()] }
}

// Each stroke and hop takes whole steps, so even the shortest stroke has a sample at each end.
fn steps_needed(line: Stroke) -> Int {
  max((Pace(line).duration() / longest_step).ceil().to_int() else panic("a duration is finite"), 1)
}

// Gives each stroke and hop at least the steps that it needs, with a total that suits the fast
// Fourier transform. The last hop is slowed to fill the hold, so the wheels never have to pause.
fn share_steps(needs: [Int], hold: Hold) -> List<Int> {
  require needs.size > 0

  spec last = needs.size - 1
  claim result.size == needs.size
  claim hold.fits_in(result[last], result.sum())

  // The pen is early only by its last hop, or by a fiftieth of the loop.
  claim if hold.time > 0s {
    result[last] == needs[last] or hold.nearly_fills(result[last], result.sum())
  }

  // With no hold, the last hop is stretched like the rest. The search below wouldn't stretch it,
  // and would give even a lone dot `fewest_steps`, which only the measuring of a hold calls for.
  if hold.time == 0s { return stretch(needs, power_of_two_from(needs.sum())) }

  (drawing, last_hop) = (needs[..needs.size - 1], needs[needs.size - 1])
  var total = fewest_steps
  loop {
    pen_up = max(last_hop, hold.steps(total))
    if drawing.sum() + pen_up <= total { return stretch(drawing, total - pen_up) + [pen_up] }
    total *= 2
  }
}

// Scales the counts up alike, to this total.
fn stretch(needs: [Int], total: Int) -> List<Int> {
  require needs.sum() > 0, total >= 0, every need in needs { need >= 0 }

  claim result.size == needs.size and result.sum() == total
  claim every count in result { count >= 0 }

  needed = needs.sum()
  var steps = List<Int>(), carry = 0
  for i, need in needs {
    invariant 0 <= carry < needed and steps.sum() * needed + carry == total * needs[..i].sum()

    due = need * total + carry
    steps.push(due / needed)
    carry = due % needed
  }

  steps
}

fn power_of_two_from(least: Int) -> Int {
  var power = 2
  while power < least { power *= 2 }
  power
}

// Returns where the pen is at the start of each step along a line, and how far those steps stray.
fn spread(line: Stroke, steps: Int) -> (List<Point>, F64) {
  require steps >= 1

  claim result.0.size == steps and identical(result.0[0], line.start())

  pace = Pace(line)
  step = pace.duration() / F64(steps)
  stops = List.filled_by(steps + 1, i => pace.distance_at(step * F64(i)))
  var points: List<Point> = [line.start()]
  points.append(line.points_at(stops[1..steps]))
  (points, line.strays(stops).max() else panic("there's a step"))
}
