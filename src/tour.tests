import random
import ./sketches { Sketch, stroke }

// Lists a stroke's straight pieces, in a form that's the same however the stroke is walked.
fn pieces(line: Stroke) -> List<Text> {
  var found = List<Text>()
  for i in 1..line.points.size {
    (a, b) = ("{line.points[i - 1]}", "{line.points[i]}")
    if a != b {
      found.push(if a < b { a + b } else { b + a })
    }
  }

  if found.is_empty() { found.push("a dot at {line.start()}") }
  found.sorted()
}

test "the tour has every piece of every stroke once, and no others" (sketch: Sketch) {
  strokes = sketch.strokes()
  expect join(strokes).route.map(pieces).sorted() == strokes.map(pieces).sorted()
}

expect join([]).route == []

test "a lone line hops back to its start" {
  expect hop_length(join([stroke([(0, 0), (3, 4)])]).route) == 5.0
}

test "a line is drawn backward if that shortens the hops" {
  expect join([stroke([(0, 0), (100, 0)]), stroke([(0, 1), (100, 1)])]).route
    == [stroke([(0, 0), (100, 0)]), stroke([(100, 1), (0, 1)])]
}

test "a loop is entered at its nearest point" {
  square = stroke([(0, 0), (10, 0), (10, 10), (0, 10), (0, 0)])
  expect hop_length(join([stroke([(11, 10), (11, 10)]), square]).route) == 2.0
}

test "a stroke that nearly closes is still drawn from an end" {
  var open = stroke([(0, 0), (10, 0), (10, 10), (0, 10), (0, 0)])
  open.points[4].y = 0.001
  expect join([stroke([(11, 10), (11, 10)]), open]).route.map(pieces).has(pieces(open))
}

test "two loops are joined at their nearest corners" {
  small = stroke([(0, 0), (10, 0), (10, 10), (0, 10), (0, 0)])
  large = stroke([(50, 50), (13, 50), (13, 14), (50, 14), (50, 50)])
  expect hop_length(join([small, large]).route) == 10.0
}

test "the planned hops are the ones that the pen makes" (sketch: Sketch) {
  strokes = sketch.strokes()
  route = join(strokes).route
  for i, visit in plan(strokes) {
    expect (route[i].start(), route[i].end()) == (visit.start, visit.end)
  }
}

test "the shuffled dashes of a square are toured around it" (seed: u8) {
  var rng = random.new(seed), dashes = List<Stroke>()
  for from in 0..100 by 10 {
    to = from + 9
    dashes.push(stroke([(from, 0), (to, 0)]))
    dashes.push(stroke([(100, to), (100, from)]))
    dashes.push(stroke([(100 - from, 100), (100 - to, 100)]))
    dashes.push(stroke([(0, 100 - to), (0, 100 - from)]))
  }

  rng.shuffle(edit dashes)
  expect hop_length(join(dashes).route) == 40.0
}

type Cuts = Int where 1 <= it <= 40

// The grid makes ties common, and the first of them has to win, so that the tour stays the same.
test "a stroke goes where trying every gap and every point would put it" (
  sketch: Sketch,
  cuts: Cuts,
) {
  strokes = sketch.strokes().map(line => {
    var points: List<Point> = [line.start()]
    for i in 1..line.points.size {
      for cut in 1..=cuts {
        points.push(line.points[i - 1].mix(line.points[i], F64(cut) / F64(cuts)))
      }
    }

    Stroke { points }
  })

  visits = plan(strokes)
  for next in 0..strokes.size {
    others = visits.filter(visit => visit.stroke != next)
    var tried = List<Insertion>()
    for position in 1..=others.size {
      for visit in possible_visits(strokes, next) {
        tried.push(Insertion {
          position,
          visit,
          detour: gap_before(others, position).detour(visit),
        })
      }
    }

    cheapest = tried.min_by(insertion => insertion.detour) else continue
    expect cheapest_insertion(others, strokes, next) == cheapest
  }
}
