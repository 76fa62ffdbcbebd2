// What a shape is inked and painted with.
import colors { Color }

pub const black = colors.rgb(0, 0, 0)
pub const white = colors.rgb(255, 255, 255)

// This stands in for a gradient, a pattern or a color that can't be read.
pub const gray = colors.rgb(128, 128, 128)

// `color` is opaque, since its alpha is part of `opacity`. It's a guess if something couldn't be
// read.
pub data Coat { color: Color, opacity: F64 = 1.0, is_guess: Bool = false }

// A shape's painted stroke. Its width is scaled with the picture, unless it's fixed.
pub data Line { coat: Coat, width: F64, is_fixed: Bool = false }

// A fill or a line that doesn't show is none. `ink` is opaque.
pub data Coloring { ink: Color, fill: Coat?, is_even_odd: Bool = false, line: Line? }

pub const of_bare_path = Coloring {
  ink: black,
  fill: none,
  line: Line { coat: Coat { color: black }, width: 3.5, is_fixed: true },
}
