// The paper, and the room that the drawing takes on it.
import colors { Color }
import math { tau }
import ../chain { Fit }
import ../geometry { Bounds, Stroke, direction }
import ../painting { Patch }
import ./wheels { most_circles_shown }

pub const margin = 24.0

// Returns a box of whole pixels around the trace, its painted lines, and the circles, which swing
// well outside it.
pub fn frame(fit: Fit, patches: [Patch]) -> Bounds {
  var bounds = Stroke { points: fit.trace }.bounds()
  for patch in patches {
    line = patch.coloring.line else continue
    for outline in patch.outlines {
      for p in outline.points { bounds = bounds.union(Bounds.around(p, line.width / 2.0)) }
    }
  }

  // The large circles turn slowly, so the margin covers what happens between these moments.
  moments = 2048
  for moment in 0..moments {
    var hub = fit.chain.center
    for circle in fit.chain.circles.first_items(most_circles_shown) {
      bounds = bounds.union(Bounds.around(hub, circle.radius))
      hub += circle.first_arm().rotate(direction(tau * F64(circle.turns * moment) / F64(moments)))
    }
  }

  Bounds {
    low: bounds.low.map(edge => (edge - margin).floor()),
    high: bounds.high.map(edge => (edge + margin).ceil()),
  }
}

pub fn paper(bounds: Bounds, color: Color) -> Text {
  size = bounds.extent()
  "<rect x='{bounds.low.x}' y='{bounds.low.y}' width='{size.x}' height='{size.y}' fill='{color}'/>"
}
