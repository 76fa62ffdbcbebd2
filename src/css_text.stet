// Takes out the parts of CSS that may look like punctuation and aren't, before it's split up.
import html/css_syntax

// This is left in each comment's place, since a comment parts what's around it.
pub const empty_comment = "/**/"

// Empties each comment, and each url() that has no quotes. No address is ever read, and one may
// hold a "/*", a bracket or a quote, which opens nothing there.
pub fn simplify(css: Str) -> Text {
  var kept = "", rest = css
  while not rest.is_empty() {
    if rest.strip_prefix("/*") is some(comment) {
      kept.add(empty_comment)
      rest = comment.cut_text("*/").1 else ""
    } else if is_unquoted_url(rest) {
      kept.add("url()")
      rest = after_url(rest)
    } else {
      size = token_size(rest)
      kept.add(rest[..size])
      rest = rest[size..]
    }
  }

  kept
}

// Skips the spaces and comments at the start of CSS that's been simplified.
pub fn skip_blank(css: Str) -> Str {
  var rest = css.trim_start()
  while rest.starts_with(empty_comment) { rest = rest[empty_comment.size..].trim_start() }
  rest
}

fn is_unquoted_url(css: Str) -> Bool {
  css.first_bytes(4).equals_no_case_ascii("url(")
    and css[4..].trim_start().get(0) is not some('"' | '\'')
}

// As in a browser, an address that's left open runs to the end.
fn after_url(css: Str) -> Str {
  var at = 0
  while at < css.size {
    if css[at] == ')' { return css[at + 1..] }
    at += if css[at] == '\\' { 2 } else { 1 }
  }

  ""
}

// A name is one token, so that "curl(" and "#url(" aren't taken for "url(".
fn token_size(css: Str) -> Size {
  start = if css[0] is '#' | '@' { 1 } else { 0 }
  name_end = start + css_syntax.name_size(css[start..])
  if name_end > 0 { name_end } else { css_syntax.skip_token(css, 0) }
}
