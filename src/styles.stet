// Reads an element's own CSS properties, from its `style` and its other attributes.
import html { Tag }
import html/css_syntax

// `style` wins over an attribute. This is none if the element leaves the property to its parent, or
// to SVG's default.
pub fn property(tag: Tag, name: Str) -> Text? {
  value: Text = declared(tag, name) else (try tag.get(name)).trim()
  if value.lower_ascii() is "" | "inherit" | "unset" | "revert" { none } else { value }
}

// Returns a property in lowercase.
pub fn keyword(tag: Tag, name: Str) -> Text? { (try property(tag, name)).lower_ascii() }

// Returns the last value in `style` that's important, or else the last of all.
fn declared(tag: Tag, name: Str) -> Text? {
  style = css_syntax.strip_comments(try tag.get("style"))
  var normal: Text? = none, important: Text? = none
  for declaration in css_syntax.split_outside(style, ";") {
    (key, some(rest)) = declaration.cut(':') else continue
    if not key.trim().equals_no_case_ascii(name) or rest.is_blank() { continue }

    (value, priority) = css_syntax.cut_outside(rest, "!")
    if priority is none { normal = value.trim() } else { important = value.trim() }
  }

  important else normal
}
