// Turns the pen's trace into painted shapes, and says when each may be shown.
import colors { Color }
import ./coloring { Coloring }
import ./geometry { Stroke }
import ./samples { Run }
import ./tour { Visit }

// The colorings are in the picture's order, and the passes in the tour's.
pub data Painting { paper: Color, colorings: List<Coloring>, passes: List<Pass> }

// What one run of the pen draws: a stroke of this shape, which the tour may have turned around.
pub data Pass { shape: Size, is_backward: Bool }

pub fn passes(visits: [Visit], owners: [Size]) -> List<Pass> {
  visits.map(visit => Pass { shape: owners[visit.stroke], is_backward: visit.way is :backward })
}

// A shape as the pen drew it. Its last stroke ends at the sample `finished_at`.
pub data Patch { coloring: Coloring, outlines: List<Stroke>, finished_at: Size }

// Returns the shapes in the picture's order. Each run has a pass and a line of ink.
pub fn Painting.patches(self, runs: [Run], lines: [Stroke]) -> List<Patch> {
  require @passes.size == runs.size, lines.size == runs.size

  var found = @colorings.map(each => Patch { coloring: each, outlines: [], finished_at: 0 })
  for i, pass in @passes {
    edit patch = found[pass.shape]
    patch.outlines.push(pass.as_written(lines[i]))
    patch.finished_at = max(patch.finished_at, runs[i].last)
  }

  found
}

// Whether a hole is filled depends on which way the picture has it go round.
fn Pass.as_written(self, line: Stroke) -> Stroke {
  if @is_backward { Stroke { points: line.points.reversed() } } else { line }
}
