// Writes the magnified view.
import ../geometry { Point }
import ../palette { Palette }
import ./stage
import ./text { pair }
import ./timing { Timing }

pub const radius = 250.0

// Shows the same drawing and wheels again, slid so that the pen stays at the lens's center.
pub fn write(
  trace: [Point],
  center: Point,
  zoom: F64,
  scheme: Palette,
  is_painted: Bool,
  timing: Timing,
) -> Text {
  slides = trace.map(pen => pair(-pen))
  """
    <g transform='translate({pair(center)})'>
    <clipPath id='lens'><circle r='{radius}'/></clipPath>
    <circle r='{radius}' fill='{scheme.glass}'/>
    <g clip-path='url(#lens)'><g id='zoom' transform='scale({zoom})'><g transform='translate({slides[0]})'>
    <animateTransform attributeName='transform' type='translate' values='{slides.join(";")}' {timing.attributes}/>
    {stage.layers(scheme, is_painted, ink_width: 7.0, zoom: zoom)}
    </g></g></g>
    <circle r='{radius}' stroke='{scheme.arm}' stroke-width='3'/>
    </g>

    """
}
