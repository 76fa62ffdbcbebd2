import ./geometry { distance }
import ./sketches { Sketch, distance_from, stroke }

test "the pen is only down on its stroke, and covers all of it" (sketch: Sketch) {
  tour = sketch.strokes()
  samples = sample(tour)
  closed = samples.points + [samples.points[0]]
  for i, run in samples.runs {
    drawn = Stroke { points: closed[run.first..run.last + 1] }
    expect drawn.points.all(p => distance_from(tour[i], p) < 1e-9)
    expect tour[i].points.all(p => distance_from(drawn, p) <= 1.0)
  }
}

test "the samples make a closed loop with no jolts" (sketch: Sketch) {
  points = sample(sketch.strokes()).points
  expect (points.size & (points.size - 1)) == 0
  for i, p in points {
    (next, after) = (points[(i + 1) % points.size], points[(i + 2) % points.size])
    expect distance(next - p, after - next) <= 2.0
  }
}

test "a dot beside a long line still gets its own run" {
  samples = sample([stroke([(0, 0), (500, 0)]), stroke([(9, 9), (9, 9)])])
  dot = samples.runs[1]
  expect samples.points[dot.first..dot.last + 1].all(p => p.x == 9.0 and p.y == 9.0)
}

expect stretch_to_power_of_two([1, 1]) == [1, 1]
expect stretch_to_power_of_two([1, 6, 1, 2]) == [1, 10, 1, 4]

expect steady_lap(stroke([(0, 0), (300, 0), (300, 300), (0, 0)])) is none
