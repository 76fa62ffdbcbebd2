// Reads an element's CSS properties from its attributes, and says whether they let it be seen.
import colors
import html { Tag }
import html/css_syntax

// Returns whether an element hides itself and all that's in it, whatever its children say.
pub fn hides_all(tag: Tag) -> Bool {
  keyword(tag, "display") is some("none") or is_zero(tag, "opacity") is some(true)
}

pub fn has_clip_or_mask(tag: Tag) -> Bool {
  ["clip-path", "mask", "mask-image"].any(name => {
    keyword(tag, name) is some(value) and value is not "none" | "initial"
  })
}

// The properties that a child inherits, and may override.
pub data Look {
  is_visible: Bool = true,
  fill: Paint = Paint { has_color: true },
  stroke: Paint = Paint { has_color: false },
}

pub data Paint { has_color: Bool, is_transparent: Bool = false }

pub fn Look.shows(self) -> Bool { @is_visible and (@fill.shows() or @stroke.shows()) }

fn Paint.shows(self) -> Bool { @has_color and not @is_transparent }

pub fn Look.inherited_by(self, tag: Tag) -> Look {
  Look {
    is_visible: match keyword(tag, "visibility") {
      some("visible" | "initial") => true
      some("hidden" | "collapse") => false
      else => @is_visible
    },
    fill: @fill.inherited_by(tag, "fill"),
    stroke: @stroke.inherited_by(tag, "stroke"),
  }
}

fn Paint.inherited_by(self, tag: Tag, name: Str) -> Paint {
  Paint {
    has_color: match keyword(tag, name) {
      none => @has_color
      some("none") => false
      some("initial") => name == "fill"
      some(paint) => not (colors.parse(paint) is some(color) and color.alpha() == 0)
    },
    is_transparent: is_zero(tag, "{name}-opacity") else @is_transparent,
  }
}

// An opacity below 0 counts as 0.
fn is_zero(tag: Tag, opacity: Str) -> Bool? {
  (try property(tag, opacity)).trim_suffix("%").to_float() is some(amount) and amount <= 0.0
}

// Returns the name of a property that would move or reshape the element in a way that isn't read.
pub fn unread_geometry(tag: Tag) -> Text? {
  for name in ["d", "rotate", "scale", "translate", "offset-path"] {
    if declared(tag, name) is some(value) and value != "none" { return name }
  }

  none
}

// `style` wins over an attribute. This is none if the element leaves the property to its parent, or
// to SVG's default.
pub fn property(tag: Tag, name: Str) -> Text? {
  value: Text = declared(tag, name) else (try tag.get(name)).trim()
  if value.lower_ascii() is "" | "inherit" | "unset" | "revert" { none } else { value }
}

// Returns a property in lowercase.
fn keyword(tag: Tag, name: Str) -> Text? { (try property(tag, name)).lower_ascii() }

// Returns the last value in `style` that's important, or else the last of all.
fn declared(tag: Tag, name: Str) -> Text? {
  style = css_syntax.strip_comments(try tag.get("style"))
  var normal: Text? = none, important: Text? = none
  for declaration in css_syntax.split_outside(style, ";") {
    (key, some(rest)) = declaration.cut(':') else continue
    if not key.trim().equals_no_case_ascii(name) or rest.is_blank() { continue }

    (value, priority) = css_syntax.cut_outside(rest, "!")
    if priority is none { normal = value.trim() } else { important = value.trim() }
  }

  important else normal
}
