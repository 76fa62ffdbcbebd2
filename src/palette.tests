// These are the ratios that WCAG's own checkers give.
expect contrast(black, white).is_near(21.0, 1e-9)
expect contrast(white, rgb(0x76, 0x76, 0x76)).is_near(4.54, 0.01)
expect contrast(rgb(0, 0, 255), white).is_near(8.59, 0.01)
expect contrast(rgb(255, 0, 0), white).is_near(4.0, 0.01)

fn expect_all_to_stand_out(paper: Color) {
  found = on(paper)
  expect found.paper == paper and found.glass == paper
  expect [found.rim, found.arm, found.pen, opposite(paper)].all(
    color => contrast(color, paper) >= 4.5
  )
}

test "the wheels, the pen and an edge stand out on any color" (red: u8, green: u8, blue: u8) {
  expect_all_to_stand_out(rgb(red, green, blue))
}

test "they stand out on every gray" {
  for level in 0..=255 {
    expect_all_to_stand_out(rgb(u8(level), u8(level), u8(level)))
  }
}

test "the paper is white under a background" {
  navy = rgb(0, 0, 128)
  expect paper_under(none) == white and paper_under(Coat { color: navy }) == navy
  expect paper_under(Coat { color: navy, opacity: 0.25 }) == rgb(191, 191, 223)
}
