// Splits sheets and styles into rules and declarations. No other module meets a comment.
import html/css_syntax

// `selectors` is the text before the block. The block is only read if it's asked for, since a rule
// may be skipped for its selectors.
pub type Rule { pub readonly selectors: Text, block: Str }

pub fn Rule.declarations(self) -> List<Declaration> { parse_block(@block) }

pub data Declaration { name: Text, value: Text, is_important: Bool }

const statement_ends = ascii_set("\{;")

// Visits a sheet's statements in order. One is none if it has no block, or has a rule inside it.
pub fn for_each_rule(sheet: Str, visit: fn(Rule?)) {
  css = simplify(sheet)
  var rest = skip_blank(css)
  while not rest.is_empty() {
    // A rule such as @import has no block. A block that's left open ends with the sheet.
    end = css_syntax.find_outside(rest, if rest.starts_with("@") { statement_ends } else { "\{" })
    if rest.get(end) is some('{') {
      (block, after) = css_syntax.cut_outside(rest[end + 1..], "}")
      visit(parse_rule(rest[..end], block))
      rest = skip_blank(after else "")
    } else {
      visit(none)
      rest = skip_blank(rest[end..].trim_prefix(";"))
    }
  }
}

// Reads a `style` attribute.
pub fn parse_style(text: Str) -> List<Declaration> { parse_block(simplify(text)) }

fn parse_rule(heading: Str, block: Str) -> Rule? {
  if css_syntax.find_outside(block, "\{") < block.size { return none }
  Rule { selectors: replace_comments(heading, ""), block }
}

fn parse_block(block: Str) -> List<Declaration> {
  css_syntax.split_outside(block, ";").filter_map(parse_declaration)
}

// This is none if there's no value.
fn parse_declaration(text: Str) -> Declaration? {
  (label, some(rest)) = text.cut(':') else return none
  if replace_comments(rest, "").is_blank() { return none }

  name = replace_comments(label, "").trim().lower_ascii()
  if name == "transform" { keeping_mistakes(name, rest) } else { forgiving_mistakes(name, rest) }
}

// A comment joins what's around it, and any word after a "!" is taken for "important".
fn forgiving_mistakes(name: Str, rest: Str) -> Declaration {
  (value, priority) = css_syntax.cut_outside(rest, "!")
  Declaration {
    name,
    value: replace_comments(value, "").trim(),
    is_important: priority is not none,
  }
}

// A comment parts what's around it, and only "!important" is a priority. So a transform with a
// mistake such as "5/**/px" or "!ie" still has it when it's read, and is refused for it.
fn keeping_mistakes(name: Str, rest: Str) -> Declaration {
  whole = replace_comments(rest, " ")
  (value, priority) = css_syntax.cut_outside(whole, "!")
  is_important = priority is some(word) and word.trim().equals_no_case_ascii("important")
  Declaration { name, value: if is_important { value.trim() } else { whole.trim() }, is_important }
}

// Each comment's place is kept by this until the CSS has been split up, since only then is it known
// whether the comment joins or parts what's around it.
const empty_comment = "/**/"

fn replace_comments(simplified: Str, filler: Str) -> Text {
  simplified.replace(empty_comment, filler)
}

// Empties each comment, and each url() that has no quotes. No address is ever read, and one may
// hold a "/*", a bracket or a quote, which opens nothing there.
fn simplify(css: Str) -> Text {
  var kept = "", rest = css
  while not rest.is_empty() {
    if rest.strip_prefix("/*") is some(comment) {
      kept.add(empty_comment)
      rest = comment.cut_text("*/").1 else ""
    } else if is_unquoted_url(rest) {
      kept.add("url()")
      rest = after_url(rest)
    } else {
      size = token_size(rest)
      kept.add(rest[..size])
      rest = rest[size..]
    }
  }

  kept
}

// Skips the spaces and comments at the start of CSS that's been simplified.
fn skip_blank(css: Str) -> Str {
  var rest = css.trim_start()
  while rest.starts_with(empty_comment) { rest = rest[empty_comment.size..].trim_start() }
  rest
}

fn is_unquoted_url(css: Str) -> Bool {
  css.first_bytes(4).equals_no_case_ascii("url(")
    and css[4..].trim_start().get(0) is not some('"' | '\'')
}

// As in a browser, an address that's left open runs to the end.
fn after_url(css: Str) -> Str {
  var at = 0
  while at < css.size {
    if css[at] == ')' { return css[at + 1..] }
    at += if css[at] == '\\' { 2 } else { 1 }
  }

  ""
}

// A name is one token, so that "curl(" and "#url(" aren't taken for "url(".
fn token_size(css: Str) -> Size {
  start = if css[0] is '#' | '@' { 1 } else { 0 }
  name_end = start + css_syntax.name_size(css[start..])
  if name_end > 0 { name_end } else { css_syntax.skip_token(css, 0) }
}
