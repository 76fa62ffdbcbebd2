// Reads SVG path data, such as "M 0 0 L 10 0 l 0 10 Z". Each subpath is a stroke.
import scan { Scanner }
import ./curves { Arc }
import ./geometry { Point, Stroke, point }
import ./numbers { has_number, read_number, read_point }

const commands = ascii_set("MmLlHhVvCcSsQqTtAaZz")

pub fn parse(text: Str) -> List<Stroke> {
  var input = scan.new(text), pen = Pen {}
  if input.skip_to_token() is some(first) and first.lower_ascii() != 'm' {
    fail input.error("path data has to begin with M")
  }

  while input.skip_to_token() is some(letter) {
    if not commands.has(letter) { fail input.error("expected a path command") }

    _ = input.next()
    var command = letter.lower_ascii()
    is_relative = command == letter
    pen.obey(command, is_relative, edit input)

    // More numbers repeat the command, except that those after a move draw lines.
    if command == 'm' { command = 'l' }
    while command != 'z' and has_number(edit input) { pen.obey(command, is_relative, edit input) }
  }

  pen.lift()
  pen.strokes
}

type Pen {
  position: Point = point(0.0, 0.0),
  line: List<Point> = [],  // the stroke that's being drawn, up to but not including `position`
  strokes: List<Stroke> = [],
  handle: Handle = :absent,
}

// The last control point of the curve that was just drawn. A smooth curve of the same kind mirrors
// it.
type Handle = absent | cubic(Point) | quadratic(Point)

fn Pen.obey(edit self, command: u8, is_relative: Bool, edit input: Scanner) {
  from = @position
  origin = if is_relative { from } else { point(0.0, 0.0) }
  handle = replace(edit @handle, :absent)
  match command {
    'm' => {
      @lift()
      @position = origin + read_point(edit input)
    }
    'l' => @draw([origin + read_point(edit input)])
    'h' => @draw([point(origin.x + read_number(edit input), from.y)])
    'v' => @draw([point(from.x, origin.y + read_number(edit input))])
    'c' | 's' => {
      mirrored = if handle is :cubic(last) { from * 2.0 - last } else { from }
      leaving = if command == 's' { mirrored } else { origin + read_point(edit input) }
      arriving = origin + read_point(edit input)
      @draw(curves.cubic(from, leaving, arriving, origin + read_point(edit input)))
      @handle = :cubic(arriving)
    }
    'q' | 't' => {
      mirrored = if handle is :quadratic(last) { from * 2.0 - last } else { from }
      control = if command == 't' { mirrored } else { origin + read_point(edit input) }
      @draw(curves.quadratic(from, control, origin + read_point(edit input)))
      @handle = :quadratic(control)
    }
    'a' => {
      arc = read_arc(edit input)
      @draw(arc.between(from, origin + read_point(edit input)))
    }
    'z' => {
      @draw([@line.first() else from])
      @lift()
    }
    else => panic("every letter in `commands` has a case")
  }
}

fn Pen.draw(edit self, points: [Point]) {
  for p in points {
    @line.push(@position)
    @position = p
  }
}

fn Pen.lift(edit self) {
  if @line.is_empty() { return }

  @line.push(@position)
  @strokes.push(Stroke { points: replace(edit @line, []) })
}

fn read_arc(edit input: Scanner) -> Arc {
  radii = read_point(edit input)
  tilt = read_number(edit input)
  is_large = read_flag(edit input)
  Arc { radii, tilt, is_large, is_clockwise: read_flag(edit input) }
}

// A flag is one digit, and the next number may follow it directly.
fn read_flag(edit input: Scanner) -> Bool {
  numbers.skip_separators(edit input)
  if input.eat("1") { return true }
  if input.eat("0") { return false }
  fail input.error("expected an arc's flag, which is 0 or 1")
}
