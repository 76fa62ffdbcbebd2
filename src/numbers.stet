// Reads numbers as SVG writes them, where "1-2.5.5" is 1, -2.5 and 0.5.
import scan { Scanner }
import ./geometry { Point, point }

const digits = ascii_set("0123456789")
const separators = ascii_set(" \t\r\n,")

pub fn skip_separators(edit input: Scanner) { input.skip_while(separators) }

// Skips separators, and returns whether a number seems to follow.
pub fn has_number(edit input: Scanner) -> Bool {
  skip_separators(edit input)
  input.peek_byte() is some('0'..='9' | '.' | '-' | '+')
}

pub fn read_number(edit input: Scanner) -> F64 {
  skip_separators(edit input)
  start = input.offset()
  skip_integer(edit input)
  if input.eat(".") { input.skip_while(digits) }
  if input.eat("e") or input.eat("E") { skip_integer(edit input) }

  // A number that's too large for an F64 is refused here too.
  input.text_since(start).to_float() else fail input.error_at(start, "expected a number")
}

fn skip_integer(edit input: Scanner) {
  _ = input.eat("-") or input.eat("+")
  input.skip_while(digits)
}

pub fn read_point(edit input: Scanner) -> Point {
  x = read_number(edit input)
  point(x, read_number(edit input))
}
