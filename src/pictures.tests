// Pictures that several tests read, as text.
import scan
import ./geometry

pub const emblem: Str = embed "../examples/emblem.svg"

// This is already centered and 600 pixels across, so scaling leaves it as it is.
pub const letter_t = "M-300 -300H300 M0 -200V300"

// Puts shapes on a page that's 100 units square.
pub fn document(body: Str) -> Text {
  "<svg xmlns='http://www.w3.org/2000/svg' viewBox='0 0 100 100'>{body}</svg>"
}

pub const two_lines = `<path d="M10 10H20M10 15H20" fill="none" stroke="black"/>`

// A navy square has a hole, and a gold square over its corner.
pub const squares = `<path fill="navy" d="M10 10H70V70H10Z M30 30V50H50V30Z"/>`
  + `<rect x="60" y="60" width="30" height="30" fill="gold"/>`

// Returns where and why a parser refuses a text, or "none" if it doesn't.
pub fn complaint<T>(
  parse: fn(Str) -> T fails scan.ParseError | geometry.Unusable,
  text: Str,
) -> Text {
  _ = parse(text) catch scan.ParseError(e) { return "{e.line}:{e.column} {e.message}" }
  "none"
}
