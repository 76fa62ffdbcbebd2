import ./sketches { Sketch }

// This is twice the area that a stroke goes around, and its sign says which way.
fn signed_area(line: Stroke) -> F64 {
  var area = line.end().cross(line.start())
  for i in 1..line.points.size { area += line.points[i - 1].cross(line.points[i]) }
  area
}

test "a shape gets its own strokes, the way they were written, once the last is drawn" (
  sketch: Sketch,
) {
  strokes = sketch.strokes()
  owners: List<Size> = List.filled_by(strokes.size, i => i / 3)
  colorings = List.filled(strokes.size.ceil_div(3), coloring.of_bare_path)
  toured = tour.join(strokes)
  runs = List.filled_by(strokes.size, i => Run { first: 10 * i, last: 10 * i + 5 })
  planned = Painting { paper: coloring.white, colorings, passes: passes(toured.visits, owners) }
  found = planned.patches(runs, toured.route)
  for shape, own in strokes.chunks(3) {
    expect found[shape].outlines.map(signed_area).sorted() == own.map(signed_area).sorted()
    expect toured.visits.find_last_where(visit => visit.stroke / 3 == shape) is some(last)
      and found[shape].finished_at == runs[last].last
  }
}
