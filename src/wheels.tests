// Measures how the wheels and the pen stand out from the paint and the paper that's under them.
import colors { Color, rgb }
import math { tau }
import server/scenarios
import ./animation { Style }
import ./chain { Chain, Circle, Fit }
import ./coloring { Coat, Coloring, Line }
import ./commands { played, with_tool }
import ./geometry { Point, direction, point }
import ./painting { Painting, Pass }
import ./player { Film, Rgb }
import ./samples { Run }

// This is WCAG's formula, with none of the code that chose the colors.
fn contrast(a: Rgb, b: Rgb) -> F64 {
  [x, y] = [a, b].map(color => {
    light = (color / 255.0).map(v => {
      if v <= 0.04045 { v / 12.92 } else { ((v + 0.055) / 1.055).pow(2.4) }
    })

    0.2126 * light.x + 0.7152 * light.y + 0.0722 * light.z + 0.05
  }) else panic("there are two colors")

  max(x / y, y / x)
}

const step = 0.2

// Returns the wheels' contrast with what's under them, at steps across a line that passes `middle`.
fn Film.cross_section(self, middle: Point, way: Point, reach: Int, time: F64?) -> List<F64> {
  List.filled_by(2 * reach, i => {
    p = middle + way / way.length() * step * (F64(i - reach) + 0.25)
    under = @color_at(p, time) else panic("expected a point in view")
    contrast(@color_at(p, time, with_wheels: true) else under, under)
  })
}

// Half a pixel of the line, or more, has a contrast of 2.
fn stands_out(section: [F64]) -> Bool { F64(section.count(ratio => ratio >= 2.0)) * step >= 0.5 }

test "the wheels can be followed across a slate disk, all through the hold" with scenarios {
  input = `<svg viewBox="0 0 100 100"><circle cx="50" cy="50" r="48" fill="#556677"/>`
    + `<path d="M30 70L50 25L70 70Z" fill="gold"/></svg>`
  with_tool(() => {
    film = played("--paint --hold 5s -z 6", input, "2 strokes, 246 px of hops")
    for time in [0.75, 0.83, 0.91, 0.99] {
      for arm in film.stage.arms[..3] {
        (hub, tip) = (arm.start_at(time), arm.end_at(time))
        across = (tip - hub).perpendicular()
        expect stands_out(film.cross_section(hub.mix(tip, 0.5), across, 8, time))
        expect stands_out(film.cross_section(hub + across, across, 8, time))
      }
    }
  })
}

fn width_of(section: [F64]) -> F64 { F64(section.count(ratio => ratio > 1.0)) * step }

// One wheel draws a circle, whose paint is wide enough to lie under all of the wheel.
fn film_of_one_wheel(paper: Color, paint: Color) -> Film {
  trace = List.filled_by(50, i => direction(tau * F64(i) / 50.0) * 300.0)
  circles = [Circle { turns: 1, radius: 300.0, degrees: 0.0 }]
  fit = Fit { chain: Chain { center: point(0.0, 0.0), circles }, trace, missed: 0 }
  line = Line { coat: Coat { color: paint }, width: 700.0 }
  painting = Painting {
    paper,
    colorings: [Coloring { ink: paint, fill: none, line }],
    passes: [Pass { shape: 0, is_backward: false }],
  }

  style = Style { loop_time: 1s, zoom: 3.0, painting }
  player.load(animation.render(fit, [Run { first: 0, last: 50 }], style))
}

fn expect_wheel_to_stand_out(paper: Color, paint: Color) {
  film = film_of_one_wheel(paper, paint)
  expect film.lens is not none
  for view in film.views() {
    for time in [none, some(0.04)] {
      [rim] = view.rims else panic("expected one wheel")
      (hub, pen) = (rim.start_at(time), view.pen_at(time))
      (arm, ahead) = (pen - hub, (pen - hub).rotate(direction(0.2)))
      for section in [
        film.cross_section(hub + ahead, ahead, 12, time),
        film.cross_section(pen.mix(hub, 0.2), arm.perpendicular(), 12, time),
      ] {
        expect stands_out(section) and width_of(section) <= 3.0
      }

      // Each end of this is clear of the rim and the arm. In the lens the pen's edge may lie on
      // the ink's own at one end, but not at both.
      dot = film.cross_section(pen, arm + arm.perpendicular(), 30, time)
      expect (stands_out(dot[..15]) or stands_out(dot[45..])) and width_of(dot) < 10.0
    }
  }
}

data Channels { red: u8, green: u8, blue: u8 }

fn Channels.color(self) -> Color { rgb(@red, @green, @blue) }

test "no paper or paint hides a rim, an arm or the pen, and they stay fine" (
  paper: Channels,
  paint: Channels,
) {
  set_time_limit(120s)
  expect_wheel_to_stand_out(paper.color(), paint.color())
}

// Contrast is all in the lightness, so the worst paint for any line is as bad as some gray.
test "they stand out over grays of all shades, on light, middling and dark paper" {
  set_time_limit(120s)
  (paper, paint) = (u8(each(0, 110, 125, 255)), u8(each(0..=17) * 15))
  expect_wheel_to_stand_out(rgb(paper, paper, paper), rgb(paint, paint, paint))
}
