// Reads SVG path data, such as "M 0 0 L 10 0 l 0 10 Z". Each subpath is a stroke.
import scan { Scanner }
import ./geometry { Point, Stroke, point }
import ./numbers { has_number, read_number, read_point }

const commands = ascii_set("MmLlHhVvZz")

pub fn parse(text: Str) -> List<Stroke> {
  var input = scan.new(text), pen = Pen {}
  if input.skip_to_token() is some(first) and first.lower_ascii() != 'm' {
    fail input.error("path data has to begin with M")
  }

  while input.skip_to_token() is some(letter) {
    if not commands.has(letter) { fail input.error("expected a path command") }

    _ = input.next()
    var command = letter.lower_ascii()
    is_relative = command == letter
    pen.obey(command, is_relative, edit input)

    // More numbers repeat the command, except that those after a move draw lines.
    if command == 'm' { command = 'l' }
    while command != 'z' and has_number(edit input) { pen.obey(command, is_relative, edit input) }
  }

  pen.lift()
  pen.strokes
}

type Pen {
  position: Point = point(0.0, 0.0),
  line: List<Point> = [],  // the stroke that's being drawn, up to but not including `position`
  strokes: List<Stroke> = [],
}

fn Pen.obey(edit self, command: u8, is_relative: Bool, edit input: Scanner) {
  from = @position
  origin = if is_relative { from } else { point(0.0, 0.0) }
  match command {
    'm' => {
      @lift()
      @position = origin + read_point(edit input)
    }
    'l' => @draw([origin + read_point(edit input)])
    'h' => @draw([point(origin.x + read_number(edit input), from.y)])
    'v' => @draw([point(from.x, origin.y + read_number(edit input))])
    'z' => {
      @draw([@line.first() else from])
      @lift()
    }
    else => panic("every letter in `commands` has a case")
  }
}

fn Pen.draw(edit self, points: [Point]) {
  for p in points {
    @line.push(@position)
    @position = p
  }
}

fn Pen.lift(edit self) {
  if @line.is_empty() { return }

  @line.push(@position)
  @strokes.push(Stroke { points: replace(edit @line, []) })
}
