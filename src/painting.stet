// Turns the pen's trace into painted shapes, and says when each may be shown.
import colors { Color }
import ./coloring { Coloring }
import ./geometry { Stroke }
import ./samples { Run }
import ./tour { Visit }

// The colorings are in the picture's order, and the passes in the tour's.
pub data Painting { paper: Color, colorings: List<Coloring>, passes: List<Pass> }

// What one run of the pen draws: a stroke of this shape, which the tour may have turned around.
pub data Pass { shape: Size, is_backward: Bool }

pub fn passes(visits: [Visit], owners: [Size]) -> List<Pass> {
  claim result.size == visits.size
  claim every i, visit in visits {
    result[i].shape == owners[visit.stroke] and result[i].is_backward == (visit.way is :backward)
  }

  visits.map(visit => Pass { shape: owners[visit.stroke], is_backward: visit.way is :backward })
}

// A shape as the pen drew it. Its last stroke ends at the sample `finished_at`.
pub data Patch { coloring: Coloring, outlines: List<Stroke>, finished_at: Size }

// Returns the shapes in the picture's order. Each run has a pass and a line of ink.
pub fn Painting.patches(self, runs: [Run], lines: [Stroke]) -> List<Patch> {
  require @passes.size == runs.size, lines.size == runs.size

  // The shapes keep their order and their colors, whatever the tour's order.
  claim result.size == @colorings.size
  claim every shape, patch in result { identical(patch.coloring, @colorings[shape]) }

  // A shape's outlines are all of its own lines of ink, and nothing else.
  claim every shape, patch in result {
    identical(patch.outlines[..], @outlines_of(shape, lines, runs.size))
  }

  // No shape is finished while the pen has any of it left to draw, and none is kept waiting.
  claim every i, run in runs { run.last <= result[@passes[i].shape].finished_at }
  claim every shape, patch in result {
    patch.finished_at == 0 or any i in 0..runs.size {
      @passes[i].shape == shape and runs[i].last == patch.finished_at
    }
  }

  var found = @colorings.map(each => Patch { coloring: each, outlines: [], finished_at: 0 })
  for i, pass in @passes {
    edit patch = found[pass.shape]
    patch.outlines.push(pass.as_written(lines[i]))
    patch.finished_at = max(patch.finished_at, runs[i].last)
  }

  found
}

// Returns a shape's lines among the first `count` that the pen draws.
spec fn Painting.outlines_of(self, shape: Int, lines: [Stroke], count: Int) -> [Stroke] {
  if count <= 0 or count > min(lines.size, @passes.size) { return [] }

  (earlier, pass) = (@outlines_of(shape, lines, count - 1), @passes[count - 1])
  if pass.shape == shape { earlier + [pass.as_written(lines[count - 1])] } else { earlier }
}

// Whether a hole is filled depends on which way the picture has it go round.
fn Pass.as_written(self, line: Stroke) -> Stroke {
  claim tour.is_walk_of(result, line, if @is_backward { :backward } else { :forward })

  if @is_backward { Stroke { points: line.points.reversed() } } else { line }
}
