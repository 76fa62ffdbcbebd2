// Writes the painted shapes.
import ../coloring { Coat }
import ../painting { Patch }
import ./layers { Artwork, Layer }
import ./text { number, subpath }
import ./timing { Timing, fade_times, guide_opacity }

const paint_places = 5

// Each shape is in the guide until it's finished, and is then painted above the guide. It can't be
// in both, or the guide would show through paint that isn't opaque.
//
// The last loop's painting lies over all that, on a sheet of its own, and fades as the next loop
// begins. That sheet is also what's seen in a viewer that doesn't animate.
pub fn write(patches: [Patch], sheet: Str, timing: Timing) -> Artwork {
  var paths = List<Text>(), guides = List<Text>(), reveals = List<Text>()
  for i, patch in patches {
    finished = [patch.finished_at]
    paths.push(painted_path(i, patch))
    guides.push("<use href='#shape{i}'>{timing.switch("visible;hidden", finished)}</use>")
    reveals.push("<use href='#shape{i}'>{timing.switch("hidden;visible", finished)}</use>")
  }

  definition = """
    <g id='paint'>
    <g opacity='{guide_opacity}'>
    {guides.join("\n")}
    </g>
    {reveals.join("\n")}
    <g>
    <animate attributeName='opacity' values='1;1;0;0' keyTimes='{fade_times}' {timing.attributes}/>
    {sheet}
    {paths.join("\n")}
    </g>
    </g>
    """
  Artwork { definition, layers: [Layer { id: "paint" }] }
}

// No outline is closed, since that would put a line where the pen didn't go. A fill closes itself.
fn painted_path(id: Size, patch: Patch) -> Text {
  var svg = "<path id='shape{id}' d='{patch.outlines.map(subpath).join(" ")}'"
  if patch.coloring.fill is some(fill) { svg.add(coated("fill", fill)) }
  if patch.coloring.is_even_odd { svg.add(" fill-rule='evenodd'") }
  if patch.coloring.line is some(line) {
    svg.add("{coated("stroke", line.coat)} stroke-width='{number(line.width, paint_places)}'")
  }

  svg + "/>"
}

fn coated(part: Str, coat: Coat) -> Text {
  " {part}='{coat.color}' {part}-opacity='{number(coat.opacity, paint_places)}'"
}
