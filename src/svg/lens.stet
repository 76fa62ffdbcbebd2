// Writes the magnified view.
import ../geometry { Point }
import ../palette { Palette }
import ./layers { Layer }
import ./text { pair }
import ./timing { Timing }

pub const radius = 250.0
const rim_width = 3.0

// Shows the stage's layers again, slid so that the pen stays at the lens's center.
pub fn write(
  trace: [Point],
  center: Point,
  zoom: F64,
  scheme: Palette,
  shown: [Layer],
  timing: Timing,
) -> Text {
  slides = trace.map(pen => pair(-pen))
  """
    <g transform='translate({pair(center)})'>
    <clipPath id='lens'><circle r='{radius}'/></clipPath>
    <circle r='{radius}' fill='{scheme.glass}'/>
    <g clip-path='url(#lens)'><g id='zoom' transform='scale({zoom})'><g transform='translate({slides[0]})'>
    <animateTransform attributeName='transform' type='translate' values='{slides.join(";")}' {timing.attributes}/>
    {layers.in_lens(shown, zoom)}
    </g></g></g>
    <circle r='{radius}' stroke='{scheme.arm}' stroke-width='{rim_width}'/>
    </g>

    """
}
