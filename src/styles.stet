// Works out whether an element can be seen, and in what colors.
import colors { Color }
import ./coloring { Coat, Coloring, Line }
import ./elements { Element }

// Returns whether an element hides itself and all that's in it, whatever its children say.
pub fn hides_all(element: Element) -> Bool {
  element.own_value_in_lowercase("display") is some("none")
    or opacity(element, "opacity") == some(0.0)
}

pub fn has_clip_or_mask(element: Element) -> Bool {
  ["clip-path", "mask", "mask-image"].any(name => {
    element.own_value_in_lowercase(name) is some(value) and value is not "none" | "initial"
  })
}

// What a child takes from the elements around it. A color or a width that can't be read is none.
pub data Look {
  is_visible: Bool = true,
  color: Color? = coloring.black,
  fill: Paint = Paint { source: :solid(coloring.black) },
  stroke: Paint = Paint { source: :nothing },
  stroke_width: F64? = 1.0,
  is_even_odd: Bool = false,
  own_opacity: F64 = 1.0,
  opacity: F64 = 1.0,  // the product of its own and those of all that's around it
}

pub data Paint { source: Source, opacity: F64 = 1.0 }

// currentColor is inherited as a word, so it means the `color` of the shape that's painted.
pub type Source = nothing | solid(Color) | current_color | unreadable

pub fn Look.inherited_by(self, element: Element) -> Look {
  inherits_opacity = element.says_inherit("opacity")
  own_opacity = if inherits_opacity { @own_opacity } else { opacity(element, "opacity") else 1.0 }
  Look {
    is_visible: match element.own_value_in_lowercase("visibility") {
      some("visible" | "initial") => true
      some("hidden" | "collapse") => false
      else => @is_visible
    },
    color: match element.own_value_in_lowercase("color") {
      none | some("currentcolor") => @color
      some("initial") => coloring.black
      some(color) => colors.parse(color)
    },
    fill: @fill.inherited_by(element, "fill"),
    stroke: @stroke.inherited_by(element, "stroke"),
    stroke_width: match element.own_value_in_lowercase("stroke-width") {
      none => @stroke_width
      some("initial") => 1.0
      some(width) => parse_width(width)
    },
    is_even_odd: match element.own_value_in_lowercase("fill-rule") {
      some("evenodd") => true
      some("nonzero" | "initial") => false
      else => @is_even_odd
    },
    own_opacity,
    opacity: @opacity * own_opacity,
  }
}

fn Paint.inherited_by(self, element: Element, name: Str) -> Paint {
  Paint {
    source: match element.own_value_in_lowercase(name) {
      none => @source
      some("initial") if name == "fill" => :solid(coloring.black)
      some("none" | "initial") => :nothing
      some("currentcolor") => :current_color
      some(paint) => if colors.parse(paint) is some(color) { :solid(color) } else { :unreadable }
    },
    opacity: opacity(element, "{name}-opacity") else @opacity,
  }
}

const units = ascii_set_where(c => c is 'a'..='z' | '%')

// A width of 0 is the same in every unit.
fn parse_width(text: Str) -> F64? {
  if text.trim_chars(units).to_float() == some(0.0) { return 0.0 }

  width = try text.trim_suffix("px").to_float()
  if width > 0.0 { width } else { none }
}

// As in CSS, an opacity is kept from 0 to 1. One that can't be read counts as 1.
fn opacity(element: Element, name: Str) -> F64? {
  text = try element.own_value(name)
  amount = text.trim_suffix("%").to_float() else return 1.0
  (if text.ends_with("%") { amount / 100.0 } else { amount }).clamp(0.0, 1.0)
}

// This is none for a shape that paints nothing. `scale` is how much its transforms widen a line.
pub fn Look.coloring(self, scale: F64) -> Coloring? {
  if not @is_visible { return none }

  var line: Line? = none
  if @coat(@stroke) is some(coat) and @stroke_width != some(0.0) {
    line = Line {
      coat: Coat { ..coat, is_guess: coat.is_guess or @stroke_width is none },
      width: (@stroke_width else 1.0) * scale,
    }
  }

  fill = @coat(@fill)
  topmost = try (line?.coat else fill)
  Coloring { ink: topmost.color, fill, is_even_odd: @is_even_odd, line }
}

// This is none if the paint is missing or wholly transparent.
fn Look.coat(self, paint: Paint) -> Coat? {
  found: Color? = match paint.source {
    :nothing => return none
    :solid(color) => color
    :current_color => @color
    :unreadable => none
  }

  color = found else coloring.gray
  strength = F64(color.alpha()) / 255.0 * paint.opacity * @opacity
  if not (strength > 0.0) { return none }

  Coat { color: color.with_alpha(255), opacity: strength, is_guess: found is none }
}
