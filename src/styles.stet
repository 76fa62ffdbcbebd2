// Reads an element's CSS properties, and says whether they let it be seen.
import colors
import html { Tag }
import html/css_syntax

// An element, with the CSS declarations that apply to it. Of two that are equally important, the
// later one wins.
pub data Element { tag: Tag, declarations: List<Declaration> }

pub data Declaration { name: Text, value: Text, is_important: Bool }

// An element's own style comes after the sheets'.
pub fn Element.new(tag: Tag, from_sheets: [Declaration] = []) -> Element {
  Element { tag, declarations: from_sheets + parse_declarations(tag.get("style") else "") }
}

pub fn parse_declarations(style: Str) -> List<Declaration> {
  css = css_syntax.strip_comments(style)
  css_syntax.split_outside(css, ";").filter_map(declaration => {
    (name, rest) = declaration.cut(':')
    if (try rest).is_blank() { return none }

    (value, priority) = css_syntax.cut_outside(try rest, "!")
    Declaration {
      name: name.trim().lower_ascii(),
      value: value.trim(),
      is_important: priority is not none,
    }
  })
}

// Returns whether an element hides itself and all that's in it, whatever its children say.
pub fn hides_all(element: Element) -> Bool {
  keyword(element, "display") is some("none") or is_zero(element, "opacity") is some(true)
}

pub fn has_clip_or_mask(element: Element) -> Bool {
  ["clip-path", "mask", "mask-image"].any(name => {
    keyword(element, name) is some(value) and value is not "none" | "initial"
  })
}

// The properties that a child inherits, and may override.
pub data Look {
  is_visible: Bool = true,
  fill: Paint = Paint { has_color: true },
  stroke: Paint = Paint { has_color: false },
  has_stroke_width: Bool = true,
}

pub data Paint { has_color: Bool, is_transparent: Bool = false }

pub fn Look.shows(self) -> Bool { @is_visible and (@fill.shows() or @stroke.shows()) }

pub fn Look.shows_only_fill(self) -> Bool {
  @fill.shows() and not (@stroke.shows() and @has_stroke_width)
}

fn Paint.shows(self) -> Bool { @has_color and not @is_transparent }

const units = ascii_set_where(c => c is 'a'..='z' | '%')

pub fn Look.inherited_by(self, element: Element) -> Look {
  Look {
    is_visible: match keyword(element, "visibility") {
      some("visible" | "initial") => true
      some("hidden" | "collapse") => false
      else => @is_visible
    },
    fill: @fill.inherited_by(element, "fill"),
    stroke: @stroke.inherited_by(element, "stroke"),
    has_stroke_width: match keyword(element, "stroke-width") {
      some(width) => width.trim_chars(units).to_float() != some(0.0)
      none => @has_stroke_width
    },
  }
}

fn Paint.inherited_by(self, element: Element, name: Str) -> Paint {
  Paint {
    has_color: match keyword(element, name) {
      none => @has_color
      some("none") => false
      some("initial") => name == "fill"
      some(paint) => not (colors.parse(paint) is some(color) and color.alpha() == 0)
    },
    is_transparent: is_zero(element, "{name}-opacity") else @is_transparent,
  }
}

// An opacity below 0 counts as 0.
fn is_zero(element: Element, opacity: Str) -> Bool? {
  (try property(element, opacity)).trim_suffix("%").to_float() is some(amount) and amount <= 0.0
}

// Returns the name of a property that would move or reshape the element in a way that isn't read.
pub fn unread_geometry(element: Element) -> Text? {
  for name in ["d", "rotate", "scale", "translate", "offset-path"] {
    if declared(element, name) is some(value) and value != "none" { return name }
  }

  none
}

// A declaration wins over an attribute. This is none if the element leaves the property to its
// parent, or to SVG's default.
pub fn property(element: Element, name: Str) -> Text? {
  value: Text = declared(element, name) else (try element.tag.get(name)).trim()
  if value.lower_ascii() is "" | "inherit" | "unset" | "revert" { none } else { value }
}

// Returns a property in lowercase.
fn keyword(element: Element, name: Str) -> Text? { (try property(element, name)).lower_ascii() }

// Returns the last value that's important, or else the last of all.
fn declared(element: Element, name: Str) -> Text? {
  important = element.declarations.last_where(each => each.name == name and each.is_important)
  (important else element.declarations.last_where(each => each.name == name))?.value
}
