import ./sketches { Sketch, stroke }

expect stroke([(0, 0), (3, 4), (3, 4), (3, 0)]).distances() == [0.0, 5.0, 5.0, 9.0]
expect stroke([(0, 0), (3, 4), (3, 0)]).length() == 9.0

test "the distance to a box is to its nearest point" {
  bounds = stroke([(0, 10), (10, 0)]).bounds()
  expect bounds.distance_to(point(2.0, 2.0)) == 0.0
  expect bounds.distance_to(point(5.0, -2.0)) == 2.0
  expect bounds.distance_to(point(13.0, 14.0)) == 5.0
}

test "a picture is centered and scaled, and keeps its shape" {
  expect scale_to_picture([stroke([(10, 10), (14, 10)]), stroke([(12, 11), (12, 12)])])
    == [stroke([(-300, -150), (300, -150)]), stroke([(0, 0), (0, 150)])]
}

test "a scaled picture stays inside its square" (sketch: Sketch) {
  for scaled in scale_to_picture(sketch.strokes()) {
    expect scaled.points.all(p => p.max_abs_component() <= 300.0)
  }
}

test "a lone dot goes to the center" {
  expect scale_to_picture([stroke([(7, 7), (7, 7)])]) == [stroke([(0, 0), (0, 0)])]
}

test "a picture that can't be scaled is refused" {
  expect scale_to_picture([]) fails :no_strokes
  far = point(each(1e308, F64.infinity(), F64.nan()), 0.0)
  expect scale_to_picture([Stroke { points: [point(-1e308, 0.0), far] }]) fails :too_large
}

test "points are found by their distance along a stroke" {
  expect stroke([(0, 0), (4, 0), (4, 0), (4, 4)]).points_at([0.0, 1.0, 4.0, 6.0, 8.0])
    == stroke([(0, 0), (1, 0), (4, 0), (4, 2), (4, 4)]).points
}

test "a step strays by as much as the corner that it cuts" {
  hook = stroke([(0, 0), (10, 0), (13, 4), (16, 0)])
  expect hook.strays([0.0, 10.0, 20.0]) == [0.0, 4.0]
  expect hook.strays([0.0, 10.0, 10.0, 15.0, 20.0]) == [0.0, 0.0, 0.0, 0.0]
  expect stroke([(0, 0), (5, 0), (0, 0)]).strays([0.0, 10.0]) == [5.0]
  expect stroke([(5, 5), (5, 5)]).strays([0.0, 0.0]) == [0.0]
}
