import ./sketches { Sketch, stroke }

test "the pen speeds up for half of a straight line, and brakes for the rest" {
  pace = Pace(stroke([(0, 0), (100, 0)]))
  expect pace.duration().is_near(20.0, 1e-9)
  for (time, along) in [(0.0, 0.0), (1.0, 0.5), (10.0, 50.0), (16.0, 92.0), (20.0, 100.0)] {
    expect pace.distance_at(time).is_near(along, 1e-9)
  }
}

test "the pen crawls around a corner" {
  pace = Pace(stroke([(0, 0), (100, 0), (100, 100)]))
  at_corner = pace.duration() / 2.0
  expect pace.distance_at(at_corner).is_near(100.0, 1e-9)
  expect pace.distance_at(at_corner + 1.0) < 102.0
}

expect Pace(stroke([(5, 5), (5, 5)])).duration() == 0.0

test "the pen never backs up, and gets to the end" (sketch: Sketch) {
  for line in sketch.strokes() {
    pace = Pace(line)
    progress = List.filled_by(101, i => pace.distance_at(pace.duration() * F64(i) / 100.0))
    expect progress.is_sorted()
      and progress[0] == 0.0
      and progress[100].is_near(line.length(), 1e-9)
  }
}
