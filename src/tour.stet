// Joins strokes into one closed tour. The shortest tour is a traveling salesman's problem, so this
// only looks for one whose hops are short.
import ./geometry { Bounds, Point, Stroke, distance }

// Ends that are this close, in pixels, differ only by rounding.
const loop_gap = 1e-6

// A line can be drawn from either end, and a loop from any of its points.
pub type Way = forward | backward | around(Size)

// The pen lands at `start` and lifts at `end`.
pub data Visit { stroke: Size, way: Way, start: Point, end: Point }

// Returns the strokes in the order and the direction in which the pen draws them. It hops from the
// end of each to the start of the next, and from the last to the first.
pub fn join(strokes: [Stroke]) -> List<Stroke> {
  claim result.size == strokes.size

  plan(strokes).map(visit => walk(strokes[visit.stroke], visit.way))
}

pub fn plan(strokes: [Stroke]) -> List<Visit> {
  // Each stroke is toured exactly once, and the tour has nothing else.
  claim every stroke in 0..strokes.size { times_visited(result, stroke) == 1 }
  claim result.size == strokes.size

  var visits = List<Visit>()
  for next in 0..strokes.size {
    invariant visits.size == next
    invariant every stroke in 0..strokes.size {
      times_visited(visits, stroke) == if stroke < next { 1 } else { 0 }
    }

    best = cheapest_insertion(visits, strokes, next)
    visits.insert(best.position, best.visit)
  }

  visits
}

pub spec fn times_visited(visits: [Visit], stroke: Int) -> Int {
  visits.count(visit => visit.stroke == stroke)
}

// Returns the total length of the hops in a tour that `join` gave.
pub fn hop_length(tour: [Stroke]) -> F64 {
  var length = 0.0
  for i, stroke in tour {
    length += distance(stroke.end(), tour[(i + 1) % tour.size].start())
  }

  length
}

fn walk(stroke: Stroke, way: Way) -> Stroke {
  match way {
    :forward => stroke
    :backward => Stroke { points: stroke.points.reversed() }
    :around(entry) => Stroke { points: stroke.points[entry..] + stroke.points[..entry + 1] }
  }
}

// The hop into which a visit could be put.
data Gap { from: Point, to: Point }

fn gap_before(visits: [Visit], position: Size) -> Gap {
  require position <= visits.size, visits.size > 0

  Gap {
    from: visits[(position + visits.size - 1) % visits.size].end,
    to: visits[position % visits.size].start,
  }
}

// Returns how much longer the hops get if the pen makes this visit on the way.
fn Gap.detour(self, visit: Visit) -> F64 {
  distance(@from, visit.start) + distance(visit.end, @to) - distance(@from, @to)
}

// No visit to a stroke inside these bounds has a smaller detour than this.
fn Gap.least_detour(self, bounds: Bounds) -> F64 {
  bounds.distance_to(@from) + bounds.distance_to(@to) - distance(@from, @to)
}

fn possible_visits(strokes: [Stroke], stroke: Size) -> List<Visit> {
  claim every visit in result { visit.stroke == stroke }

  (start, end) = (strokes[stroke].start(), strokes[stroke].end())
  var visits: List<Visit> = [
    Visit { stroke, way: :forward, start, end },
    Visit { stroke, way: :backward, start: end, end: start },
  ]
  if distance(start, end) <= loop_gap {
    for entry, p in strokes[stroke].points {
      visits.push(Visit { stroke, way: :around(entry), start: p, end: p })
    }
  }

  visits
}

data Insertion { position: Size, visit: Visit, detour: F64 }

fn cheapest_insertion(visits: [Visit], strokes: [Stroke], stroke: Size) -> Insertion {
  claim result.visit.stroke == stroke

  candidates = possible_visits(strokes, stroke)
  bounds = strokes[stroke].bounds()
  var best = Insertion { position: 0, visit: candidates[0], detour: F64.infinity() }
  for position in 1..=visits.size {
    gap = gap_before(visits, position)
    if gap.least_detour(bounds) >= best.detour { continue }

    for visit in candidates {
      detour = gap.detour(visit)
      if detour < best.detour { best = Insertion { position, visit, detour } }
    }
  }

  best
}
