// Writes numbers and lines as SVG has them.
//
// The animation is built as Text, because Html allows no values in an animation's attributes. Only
// numbers, colors and fixed words go into it, so there's nothing to escape.
import ../geometry { Point, Stroke }

pub const ink_places = 3

pub fn subpath(line: Stroke) -> Text { "M{line.points.map(pair).join(" ")}" }

pub fn pair(p: Point) -> Text { "{number(p.x, ink_places)},{number(p.y, ink_places)}" }

pub fn number(value: F64, places: Int) -> Text {
  value.round_to(places).to_fixed(places).without_trailing_zeros()
}
