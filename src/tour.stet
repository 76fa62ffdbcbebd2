// Joins strokes into one closed tour. The shortest tour is a traveling salesman's problem, so this
// only looks for one whose hops are short.
import ./geometry { Bounds, Point, Stroke, distance }

// A change to the tour has to save this many pixels, or rounding could keep the search going
// forever.
const least_saving = 0.01

// A line can be drawn from either end, and a loop from any of its points.
pub type Way = forward | backward | around(Size)

// The pen lands at `start` and lifts at `end`.
pub data Visit { stroke: Size, way: Way, start: Point, end: Point }

// `route` has each visit's stroke, in the direction in which the pen draws it. The pen hops from
// the end of each to the start of the next, and from the last to the first.
pub data Tour { visits: List<Visit>, route: List<Stroke> }

pub fn join(strokes: [Stroke]) -> Tour {
  claim identical(result.visits, plan(strokes)) and result.route.size == strokes.size
  claim every i, visit in plan(strokes) {
    identical(result.route[i], walk(strokes[visit.stroke], visit.way))
      and is_walk_of(result.route[i], strokes[visit.stroke], visit.way)
      and visit.suits(strokes)
  }

  visits = plan(strokes)
  Tour { route: visits.map(visit => walk(strokes[visit.stroke], visit.way)), visits }
}

pub fn plan(strokes: [Stroke]) -> List<Visit> {
  // Each stroke is toured exactly once, and the tour has nothing else.
  claim every stroke in 0..strokes.size { times_visited(result, stroke) == 1 }
  claim result.size == strokes.size
  claim all_suit(result, strokes)

  var visits = List<Visit>()
  for next in 0..strokes.size {
    invariant every stroke in 0..strokes.size {
      times_visited(visits, stroke) == if stroke < next { 1 } else { 0 }
    }

    best = cheapest_insertion(visits, strokes, next)
    visits.insert(best.position, best.visit)
  }

  loop {
    has_reversed = reverse_stretches(edit visits)
    has_moved = move_strokes(edit visits, strokes)
    if not has_reversed and not has_moved { break }
  }

  visits
}

pub spec fn times_visited(visits: [Visit], stroke: Int) -> Int {
  visits.count(visit => visit.stroke == stroke)
}

// Only a loop may be entered partway. Going around any other stroke would ink the gap between its
// ends.
pub spec fn Visit.suits(self, strokes: [Stroke]) -> Bool {
  @stroke < strokes.size
    and if @way is :around(entry) {
      strokes[@stroke].is_loop() and entry < strokes[@stroke].points.size
    }
}

pub spec fn all_suit(visits: [Visit], strokes: [Stroke]) -> Bool {
  every visit in visits { visit.suits(strokes) }
}

// The pen passes each of the stroke's points once, from neighbor to neighbor. Around a loop, it
// then comes back to the one where it entered.
pub spec fn is_walk_of(drawn: Stroke, stroke: Stroke, way: Way) -> Bool {
  size = stroke.points.size
  match way {
    :forward => identical(drawn, stroke)
    :backward => drawn.points.size == size
      and every i in 0..size { identical(drawn.points[i], stroke.points[size - 1 - i]) }
    :around(entry) => drawn.points.size == size + 1 and every i in 0..=size {
      identical(drawn.points[i], stroke.points[(entry + i) % size])
    }
  }
}

// Returns the total length of the hops in a route that `join` gave.
pub fn hop_length(route: [Stroke]) -> F64 {
  var length = 0.0
  for i, stroke in route {
    length += distance(stroke.end(), route[(i + 1) % route.size].start())
  }

  length
}

fn walk(stroke: Stroke, way: Way) -> Stroke {
  claim is_walk_of(result, stroke, way)

  match way {
    :forward => stroke
    :backward => Stroke { points: stroke.points.reversed() }
    :around(entry) => Stroke { points: stroke.points[entry..] + stroke.points[..entry + 1] }
  }
}

// The hop into which a visit could be put.
data Gap { from: Point, to: Point }

fn gap_before(visits: [Visit], position: Size) -> Gap {
  require position <= visits.size, visits.size > 0

  Gap {
    from: visits[(position + visits.size - 1) % visits.size].end,
    to: visits[position % visits.size].start,
  }
}

// Returns how much longer the hops get if the pen makes this visit on the way.
fn Gap.detour(self, visit: Visit) -> F64 {
  distance(@from, visit.start) + distance(visit.end, @to) - distance(@from, @to)
}

// No visit that starts and ends inside these bounds has a smaller detour than this.
fn Gap.least_detour(self, bounds: Bounds) -> F64 {
  bounds.distance_to(@from) + bounds.distance_to(@to) - distance(@from, @to)
}

fn possible_visits(strokes: [Stroke], stroke: Size) -> List<Visit> {
  claim every visit in result { visit.stroke == stroke and visit.suits(strokes) }

  (start, end) = (strokes[stroke].start(), strokes[stroke].end())
  var visits: List<Visit> = [
    Visit { stroke, way: :forward, start, end },
    Visit { stroke, way: :backward, start: end, end: start },
  ]
  if strokes[stroke].is_loop() {
    for entry, p in strokes[stroke].points {
      visits.push(Visit { stroke, way: :around(entry), start: p, end: p })
    }
  }

  visits
}

data Insertion { position: Size, visit: Visit, detour: F64 }

// Fewer visits than this are as quick to try as to rule out.
const smallest_batch = 16

fn cheapest_insertion(visits: [Visit], strokes: [Stroke], stroke: Size) -> Insertion {
  claim result.visit.stroke == stroke and result.visit.suits(strokes)

  candidates = possible_visits(strokes, stroke)
  bounds = strokes[stroke].bounds()

  // A loop may have a million points, and its own box rules out no gap that's inside it. So its
  // visits come in batches of neighbors, and each batch has a box too.
  batch_size = max(candidates.size.isqrt(), smallest_batch)
  boxes = candidates.chunks(batch_size).map(bounds_of)

  var best = Insertion { position: 0, visit: candidates[0], detour: F64.infinity() }
  for position in 1..=visits.size {
    gap = gap_before(visits, position)
    if gap.least_detour(bounds) >= best.detour { continue }

    for i, box in boxes {
      if gap.least_detour(box) >= best.detour { continue }

      for visit in candidates[i * batch_size..].first_items(batch_size) {
        detour = gap.detour(visit)
        if detour < best.detour { best = Insertion { position, visit, detour } }
      }
    }
  }

  best
}

// Returns the box in which the pen lands and lifts on these visits.
fn bounds_of(visits: [Visit]) -> Bounds {
  var bounds = Bounds.around(visits[0].start)
  for visit in visits {
    bounds = bounds.union(Bounds.around(visit.start)).union(Bounds.around(visit.end))
  }

  bounds
}

// Takes each stroke out of the tour, and puts it back wherever and however it costs least. Returns
// whether that changed anything.
fn move_strokes(edit visits: List<Visit>, strokes: [Stroke]) -> Bool {
  claim every stroke: Int {
    times_visited(visits, stroke) == times_visited(old visits, stroke)
  }

  claim visits.size == old visits.size
  claim if all_suit(old visits, strokes) { all_suit(visits, strokes) }

  if visits.size < 2 { return false }

  var has_changed = false
  for position in 0..visits.size {
    visit = visits.remove(position)
    best = cheapest_insertion(visits, strokes, visit.stroke)
    if best.detour < gap_before(visits, position).detour(visit) - least_saving {
      visits.insert(best.position, best.visit)
      has_changed = true
    } else {
      visits.insert(position, visit)
    }
  }

  has_changed
}

// Walks a stretch of the tour backward wherever that shortens the hops at its two ends, which is
// known as 2-opt. Returns whether that changed anything.
fn reverse_stretches(edit visits: List<Visit>) -> Bool {
  claim every stroke: Int {
    times_visited(visits, stroke) == times_visited(old visits, stroke)
  }

  claim visits.size == old visits.size
  claim every strokes: List<Stroke> {
    if all_suit(old visits, strokes) { all_suit(visits, strokes) }
  }

  var has_changed = false
  for first in 1..visits.size {
    for last in first..visits.size {
      (into, out) = (gap_before(visits, first), gap_before(visits, last + 1))
      now = distance(into.from, into.to) + distance(out.from, out.to)
      if distance(into.from, out.from) + distance(into.to, out.to) < now - least_saving {
        reverse_stretch(edit visits, first, last + 1)
        has_changed = true
      }
    }
  }

  has_changed
}

fn reverse_stretch(edit visits: List<Visit>, from: Size, to: Size) {
  claim every stroke: Int {
    times_visited(visits, stroke) == times_visited(old visits, stroke)
  }

  claim visits.size == old visits.size
  claim every strokes: List<Stroke> {
    if all_suit(old visits, strokes) { all_suit(visits, strokes) }
  }

  for i in 0..(to - from) / 2 { visits.swap(from + i, to - 1 - i) }
  for i in from..to { visits[i] = visits[i].turned_around() }
}

fn Visit.turned_around(self) -> Visit {
  way: Way = match @way {
    :forward => :backward
    :backward => :forward
    :around(entry) => :around(entry)
  }

  Visit { stroke: @stroke, way, start: @end, end: @start }
}
