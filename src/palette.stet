// The paper's color, and those that have to stand out on it.
import colors { Color, rgb }
import ./coloring { Coat, black, white }

// `glass` is the paper in the lens. The lens's rim has the arms' color.
pub data Palette { paper: Color, glass: Color, rim: Color, arm: Color, pen: Color }

// This is for an animation with no paint.
pub const night = Palette {
  paper: rgb(0x10, 0x1a, 0x2e),
  glass: rgb(0x16, 0x23, 0x3d),
  rim: rgb(0x62, 0xc6, 0xf2),
  arm: rgb(0xe6, 0xf1, 0xfb),
  pen: rgb(0xff, 0x5d, 0x73),
}

// With paint, each shape has its own ink instead.
pub const night_ink = rgb(0xff, 0xc8, 0x57)

pub fn on(paper: Color) -> Palette {
  Palette {
    paper,
    glass: paper,
    rim: standing_out(paper, [night.rim, rgb(0x06, 0x4a, 0x8c)]),
    arm: standing_out(paper, [night.arm, rgb(0x2b, 0x36, 0x45)]),
    pen: standing_out(paper, [night.pen, rgb(0xd6, 0x17, 0x3a)]),
  }
}

// This is what WCAG asks of text. Either black or white has it with any color.
const least_contrast = 4.5

fn standing_out(paper: Color, preferred: [Color]) -> Color {
  preferred.first_where(color => contrast(color, paper) >= least_contrast) else opposite(paper)
}

// Returns black or white, whichever differs more from this color. Their contrast is over 4, so a
// line of this color with edges of that one has a part whose contrast is over 2 on any paint.
pub fn opposite(color: Color) -> Color {
  if contrast(color, black) >= contrast(color, white) { black } else { white }
}

fn contrast(a: Color, b: Color) -> F64 {
  (max(luminance(a), luminance(b)) + 0.05) / (min(luminance(a), luminance(b)) + 0.05)
}

fn luminance(color: Color) -> F64 {
  0.2126 * light(color.red()) + 0.7152 * light(color.green()) + 0.0722 * light(color.blue())
}

fn light(channel: u8) -> F64 { colors.srgb_to_linear(F64(channel) / 255.0) }

// Returns the color of white paper that has this background on it.
pub fn paper_under(background: Coat?) -> Color {
  Coat { color, opacity, .. } = background else return white
  rgb(
    over_white(color.red(), opacity),
    over_white(color.green(), opacity),
    over_white(color.blue(), opacity),
  )
}

fn over_white(channel: u8, opacity: F64) -> u8 {
  mixed = F64(channel) * opacity + 255.0 * (1.0 - opacity)
  u8(mixed.round().to_int(0, 255) else panic("an opacity is from 0 to 1"))
}
