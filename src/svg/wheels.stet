// Writes the wheels, each riding on the one before, and the pen on the last.
import colors { Color }
import math
import ../chain { Chain, Circle }
import ../palette { Palette, opposite }
import ./ink
import ./layers { Artwork, Layer, Width }
import ./text { number }
import ./timing { Timing }

const wheel_width = Width { on_stage: 1.2, in_lens: 1.2 }
const pen_width = 7.0

// A wheel's edges are finer, so that the emblem is still what one looks at.
const wheel_edge_width = 0.8

// Each circle that's shown needs a level of nesting, and many XML readers stop at 256. The circles
// after these still turn and carry the pen, but have no rim or arm.
pub const most_circles_shown = 200

// On bare paper, the rims are half transparent, and nothing has an edge.
pub fn plain(kept: Chain, scheme: Palette, timing: Timing) -> Artwork {
  finish = Finish {
    group_attributes: " stroke='{scheme.rim}'",
    rim_attributes: " stroke-opacity='0.5'",
    arm_color: "{scheme.arm}",
    pen: [Dot { id: "pen", color: scheme.pen, width: pen_width }],
  }

  Artwork {
    definition: define(kept, finish, timing),
    layers: [Layer { id: "wheels", width: wheel_width }],
  }
}

// Above paint, the wheels are opaque, and are shown twice: first wider, as their own edges. So
// their definition has no colors, and each layer gives the rims its `stroke` and the arms its
// `color`.
pub fn edged(kept: Chain, scheme: Palette, timing: Timing) -> Artwork {
  finish = Finish {
    arm_color: "currentColor",
    pen: [
      Dot { id: "pen-edge", color: opposite(scheme.pen), width: pen_width + 2.0 * ink.edge_width },
      Dot { id: "pen", color: scheme.pen, width: pen_width },
    ],
  }

  Artwork {
    definition: define(kept, finish, timing),
    layers: [
      colored(opposite(scheme.rim), opposite(scheme.arm), wheel_width.with_edges(wheel_edge_width)),
      colored(scheme.rim, scheme.arm, wheel_width),
    ],
  }
}

fn colored(rim: Color, arm: Color, width: Width) -> Layer {
  Layer { id: "wheels", attributes: " stroke='{rim}' color='{arm}'", width }
}

// What the wheels' definition says about their look. The pen's dots go from the bottom one up.
data Finish {
  group_attributes: Text = "",
  rim_attributes: Text = "",
  arm_color: Text,
  pen: List<Dot>,
}

data Dot { id: Text, color: Color, width: F64 }

// How a circle turns against the one that it rides on. Before any turning, all the arms lie along
// the x axis, and this circle's center is at `hub`.
data Joint { hub: F64, degrees: F64, turns: Int }

fn joints(circles: [Circle]) -> List<Joint> {
  // The joints up to a circle add up to that circle's whole number of turns.
  claim result.size == circles.size
  claim every i, circle in circles { result[..i + 1].sum(joint => joint.turns) == circle.turns }

  var found = List<Joint>(), hub = 0.0, below = Circle { turns: 0, radius: 0.0, degrees: 0.0 }
  for circle in circles {
    hub += below.radius
    found.push(Joint {
      hub,
      degrees: circle.degrees - below.degrees,
      turns: circle.turns - below.turns,
    })

    below = circle
  }

  found
}

fn Joint.rotation_after(self, turns: Int) -> Text {
  "{number(@degrees + 360.0 * F64(turns), chain.places)} {number(@hub, chain.places)} 0"
}

fn define(kept: Chain, finish: Finish, timing: Timing) -> Text {
  center = "{number(kept.center.x, chain.places)} {number(kept.center.y, chain.places)}"
  var svg = "<g id='wheels'{finish.group_attributes} transform='translate({center})'>\n"

  all = joints(kept.circles)
  shown = min(all.size, most_circles_shown)
  for i, joint in all[..shown] {
    (hub, radius) = (number(joint.hub, chain.places), number(kept.circles[i].radius, chain.places))
    svg.add(open_turning_group([joint], timing))
    svg.add("<circle cx='{hub}' r='{radius}'{finish.rim_attributes}/>")
    svg.add("<path d='M{hub},0h{radius}' stroke='{finish.arm_color}'/>\n")
  }

  svg.add(open_turning_group(all[shown..], timing))
  tip = math.sum_of(kept.circles, circle => circle.radius)
  for dot in finish.pen { svg.add(dot.at(tip)) }
  svg + "</g>".repeat(shown + 2)
}

fn Dot.at(self, x: F64) -> Text {
  "<path id='{@id}' d='M{number(x, chain.places)},0 h0' stroke='{@color}' stroke-width='{@width}' vector-effect='non-scaling-stroke'/>\n"
}

// The group's own `transform` is the opening pose, for viewers that don't animate. The first
// animation replaces it, and the others build on that.
fn open_turning_group(turning: [Joint], timing: Timing) -> Text {
  pose = turning.map(joint => "rotate({joint.rotation_after(0)})").join(" ")
  var svg = "<g transform='{pose}'>\n"
  for i, joint in turning {
    additive = if i == 0 { "" } else { " additive='sum'" }
    sweep = "from='{joint.rotation_after(0)}' to='{joint.rotation_after(joint.turns)}'"
    svg.add(
      "<animateTransform attributeName='transform' type='rotate' {sweep}{additive} {timing.attributes}/>\n"
    )
  }

  svg
}
