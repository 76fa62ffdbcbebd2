// Compares the transforms in styles and sheets with a model of what CSS says that they do.
import math { tau }
import scan
import server/scenarios { run_command }
import ./commands { refusal, with_tool }
import ./geometry { Point, distance, point }
import ./picture
import ./player

table Unit | per_turn: F64 {
  deg      | 360.0
  rad      | tau
  grad     | 400.0
  turn     | 1.0
}

// A length or a factor is in quarters. No step squashes a shape flat.
type Length = Int where -9 <= it <= 9
type Factor = Int where -9 <= it <= 9 and it != 0
data Angle { eighths_of_radian: Length, unit: Unit }

type Step =
  | matrix(Factor, Length, Length)
  | translate(Length, Length?)
  | translate_x(Length)
  | translate_y(Length)
  | scale(Factor, Factor?)
  | scale_x(Factor)
  | scale_y(Factor)
  | skew(Angle, Angle?)
  | skew_x(Angle)
  | skew_y(Angle)
  | rotate(Angle)

type Steps = List<Step> where 1 <= it.size <= 4

fn amount(quarters: Int) -> F64 { F64(quarters) / 4.0 }

fn Angle.radians(self) -> F64 { F64(@eighths_of_radian) / 8.0 }

fn Angle.slope(self) -> F64 { @radians().tan() }

fn Step.moves(self, p: Point) -> Point {
  (x, y) = (p.x, p.y)
  match self {
    :matrix(a, e, f) => point(amount(a) * x + 3.0 * y + amount(e), 2.0 * x + 0.5 * y + amount(f))
    :translate(dx, dy) => point(x + amount(dx), y + amount(dy else 0))
    :translate_x(dx) => point(x + amount(dx), y)
    :translate_y(dy) => point(x, y + amount(dy))
    :scale(sx, sy) => point(x * amount(sx), y * amount(sy else sx))
    :scale_x(sx) => point(x * amount(sx), y)
    :scale_y(sy) => point(x, y * amount(sy))
    :skew(ax, ay) => point(x + y * ax.slope(), y + x * (ay?.slope() else 0.0))
    :skew_x(ax) => point(x + y * ax.slope(), y)
    :skew_y(ay) => point(x, y + x * ay.slope())
    :rotate(angle) => {
      (cos, sin) = (angle.radians().cos(), angle.radians().sin())
      point(x * cos - y * sin, x * sin + y * cos)
    }
  }
}

fn px(length: Int) -> Text {
  if length == 0 { "0" } else { "{amount(length)}px" }
}

fn Angle.written(self) -> Text { "{@radians() / tau * @unit.per_turn}{@unit.name}" }

// A "_" is a place where CSS allows spaces and comments, and needs none.
fn Step.written(self) -> Text {
  match self {
    :matrix(a, e, f) => "matrix(_{amount(a)}_,_+2,3e0,.5,{amount(e)},{amount(f)}_)"
    :translate(dx, dy) => "translate(_{px(dx)}{dy.map(it => "_,_{px(it)}") else ""}_)"
    :translate_x(dx) => "translateX({px(dx)})"
    :translate_y(dy) => "translateY({px(dy)})"
    :scale(sx, sy) => "scale({amount(sx)}{sy.map(it => ",{amount(it)}") else ""})"
    :scale_x(sx) => "scaleX({amount(sx)})"
    :scale_y(sy) => "scaleY({amount(sy)})"
    :skew(ax, ay) => "skew({ax.written()}{ay.map(it => ",{it.written()}") else ""})"
    :skew_x(ax) => "skewX({ax.written()})"
    :skew_y(ay) => "skewY({ay.written()})"
    :rotate(angle) => "rotate(_{angle.written()}_)"
  }
}

table Gap | text: Str {
  nothing | ""
  spaces  | " \t\n"
  comment | "/* ) */"
}

const corners: List<Point> = [point(0.0, 0.0), point(1.0, 0.0), point(0.0, 1.0)]

// Returns a picture with this transform in a style, and one with it in a sheet. Its group moves the
// shape 100 to the right.
fn pictures(value: Str) -> List<Text> {
  shape = "<path d='M0 0 1 0 0 1' transform='scale(7)'"
  [
    "<svg><g transform='translate(100)'>{shape} style='transform:{value}'/></g></svg>",
    "<svg><g transform='translate(100)'>{shape}/></g><style>path\{transform:{value}}</style></svg>",
  ]
}

fn expect_places(value: Str, places: [Point]) {
  for text in pictures(value) {
    [line] = picture.parse(text).strokes else panic("expected one stroke")
    for i, place in places {
      expect distance(line.points[i], place + point(100.0, 0.0)) < 1e-9
    }
  }
}

test "a list of transforms puts a shape where CSS says, however it's spelled" (
  steps: Steps,
  gap: Gap,
  is_upper_case: Bool,
) {
  var places = copy corners
  for step in reverse steps { places = places.map(p => step.moves(p)) }

  value = "_{steps.map(step => step.written()).join("_")}_".replace("_", gap.text)
  expect_places(if is_upper_case { value.upper_ascii() } else { value }, places)
}

test "none, or a 0 with no unit, leaves a shape in place and still replaces its attribute" {
  value = each(
    "none",
    "NONE",
    "none ! /**/ Important",
    "rotate(0)",
    "skew(-0, 0.0) skewX(+0) skewY(0e3)",
    "translate(0, .0)",
  )
  expect_places(value, corners)
}

const unreadable: List<Text> = [
  // A unit is missing, or isn't one that's read there.
  "rotate(45); skew(0, 1); skewX(1); skewY(1px); rotate(0px); rotate(9degs); scale(2px)",
  "translate(5); translate(5px, 5); translateX(1em); translateY(0deg); translate(0mm)",
  "translate(50%, 0); translate(0%); scale(50%); matrix(1, 0, 0, 1, 5px, 0)",

  // These are the attribute's forms.
  "scale(2 3); matrix(1 0 0 1 0 0); scale (2); scale(2), scale(3); scale(2.); scale(1-2)",
  "rotate(9deg, 1px, 1px); rotate(0, 0, 0)",

  // A browser knows these, but they aren't read.
  "rotateX(9deg); rotateY(9deg); rotateZ(9deg); translateZ(0); translate3d(0, 0, 0)",
  "perspective(9px); translate(calc(1px)); var(--a); inherit; initial; unset; revert",

  // These have mistakes.
  "scale(); scale(2,); scale(,2); scale(1, 2, 3); scaleX(1, 2); skewX(0, 0); scale(2))",
  "translateY(0, 0); matrix(1, 0, 0, 1, 0); scale(1e999); scale(1e); scale(- 1); spin(0)",
  "translate(5 px); translate(5.px); scale(1.e1); none none; é; scale(2) !ie",

  // A comment doesn't join what's around it.
  "translate(5/**/px); scale(1/**/0); rotate/**/(9deg); no/**/ne",
]

test "any other value is refused, alone or in a list" {
  part = each(unreadable.join(";").split(';').map(text => "{text.trim()}"))
  value = each("@", "scale(2) @", "@ scale(2)").replace("@", part)
  for text in pictures(value) {
    _ = picture.parse(text) catch scan.ParseError(e) {
      expect e.message.starts_with("<path> has a CSS transform that can't be read")
        and e.column == 36
      continue
    }

    panic("expected a refusal")
  }
}

test "a prefixed transform is ignored" {
  expect_places("none; -webkit-transform: scale(2); -webkit-transform-origin: center", corners)
}

test "a value that doesn't apply gets nothing refused" {
  expect_places("rotate(45); transform: none", corners)
  expect_places("none !important; transform: rotate(45)", corners)
  expect_places("rotate(45); transform: none; transform: ", corners)
  expect picture.parse("<svg><g display='none' style='transform: rotate(45)'/></svg>").strokes == []
}

// Expects two lines that are half their length apart, and run this way.
fn expect_parallel_lines(sheet: Str, lines: Str, way: Point) {
  input = "<svg viewBox='0 0 100 100'>{sheet}<g fill='none' stroke='black'>{lines}</g></svg>"
  with_tool(() => {
    run = run_command("", input: input)
    expect run.exit_code == 0 and run.stderr.starts_with("epicycles: 2 strokes, 600 px of hops")
    for line in player.load(run.stdout).stage.ink() {
      expect (line.end() - line.start()).dot(way).abs().is_near(600.0, 2.0)
    }
  })
}

test "a style's transform moves a line" with scenarios {
  lines = `<path d="M0 0H10"/><path d="M0 0H10" style="transform:translate(0, 5px)"/>`
  expect_parallel_lines("", lines, point(1.0, 0.0))
}

test "a sheet's transform turns a line, and replaces its attribute" with scenarios {
  sheet = `<style>.b{transform:translateX(5px) ROTATE(.25turn)}</style>`
  lines = `<path d="M0 0V10"/><path class="b" d="M0 0H10" transform="scale(9)"/>`
  expect_parallel_lines(sheet, lines, point(0.0, 1.0))
}

test "a CSS transform that can't be read is refused, with where it is" with scenarios {
  value = each("rotate(45)", "translate(50%, 0)")
  with_tool(() => {
    input = "<svg>\n  <rect width='30' height='30' style='transform:{value}'/></svg>"
    expect run_command("", input: input)
      == refusal("<rect> has a CSS transform that can't be read: `{value}`, on line 2, column 3")
  })
}
