// What a shape is inked and painted with.
import colors { Color }
import ./geometry { Bounds }

pub const black = colors.rgb(0, 0, 0)
pub const white = colors.rgb(255, 255, 255)

// This stands in for a gradient, a pattern or a color that can't be read.
pub const gray = colors.rgb(128, 128, 128)

// `color` is opaque, since its alpha is part of `opacity`. It's a guess if something couldn't be
// read.
pub data Coat { color: Color, opacity: F64 = 1.0, is_guess: Bool = false }

// A shape's painted stroke. Its width is scaled with the picture, unless it's fixed.
pub data Line { coat: Coat, width: F64, is_fixed: Bool = false }

// A fill or a line that doesn't show is none. `ink` is opaque.
pub data Coloring { ink: Color, fill: Coat?, is_even_odd: Bool = false, line: Line? }

pub fn Coloring.has_guess(self) -> Bool {
  @fill?.is_guess is some(true) or @line?.coat.is_guess is some(true)
}

pub const of_bare_path = Coloring {
  ink: black,
  fill: none,
  line: Line { coat: Coat { color: black }, width: 3.5, is_fixed: true },
}

// Scaling can make a width infinite, and painting mustn't get a picture refused. Long before a line
// is this many pixels wide, it looks like a disk that fills the stage.
const widest_line = 1e9

// Scales a shape's line along with a picture that has these bounds.
pub fn Coloring.scaled(self, bounds: Bounds) -> Coloring {
  line = @line else return self
  if line.is_fixed { return self }

  Coloring { ..self, line: Line { ..line, width: min(bounds.to_pixels(line.width), widest_line) } }
}
