// The paper, and the room that the drawing takes on it.
import math { tau }
import ../chain { Fit }
import ../geometry { Bounds, Stroke, direction }
import ../painting { Patch }
import ../palette { Palette }
import ./ink { edge_width }
import ./wheels { most_circles_shown, wheel_edge_width, wheel_width }

pub const margin = 24.0

// Returns a box of whole pixels around the trace, its painted lines, and the circles, which swing
// well outside it.
pub fn frame(fit: Fit, patches: [Patch]) -> Bounds {
  var bounds = Stroke { points: fit.trace }.bounds()
  for patch in patches {
    line = patch.coloring.line else continue
    for outline in patch.outlines {
      for p in outline.points { bounds = bounds.union(Bounds.around(p, line.width / 2.0)) }
    }
  }

  // The large circles turn slowly, so the margin covers what happens between these moments.
  moments = 2048
  for moment in 0..moments {
    var hub = fit.chain.center
    for circle in fit.chain.circles.first_items(most_circles_shown) {
      bounds = bounds.union(Bounds.around(hub, circle.radius))
      hub += circle.first_arm().rotate(direction(tau * F64(circle.turns * moment) / F64(moments)))
    }
  }

  Bounds {
    low: bounds.low.map(edge => (edge - margin).floor()),
    high: bounds.high.map(edge => (edge + margin).ceil()),
  }
}

pub fn paper(bounds: Bounds, scheme: Palette) -> Text {
  size = bounds.extent()
  "<rect x='{bounds.low.x}' y='{bounds.low.y}' width='{size.x}' height='{size.y}' fill='{scheme.paper}'/>"
}

// Shows all that's on the paper. Only paint has widths of its own, so only those are magnified.
pub fn layers(scheme: Palette, is_painted: Bool, ink_width: F64, zoom: F64) -> Text {
  inked = "<use href='#drawing' stroke-width='{ink_width / zoom}'/>"
  if not is_painted {
    return "{inked}\n<use href='#wheels' stroke-width='{wheel_width / zoom}'/>"
  }

  (rim_edge, arm_edge) = (palette.opposite(scheme.rim), palette.opposite(scheme.arm))
  """
    <use href='#paint'/>
    <use href='#edges' stroke-width='{(ink_width + 2.0 * edge_width) / zoom}'/>
    {inked}
    <use href='#wheels' stroke='{rim_edge}' color='{arm_edge}' stroke-width='{(wheel_width + 2.0 * wheel_edge_width) / zoom}'/>
    <use href='#wheels' stroke='{scheme.rim}' color='{scheme.arm}' stroke-width='{wheel_width / zoom}'/>
    """
}
