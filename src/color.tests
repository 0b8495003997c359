fn known(text: Str) -> Color { parse(text) else panic("{text} is a color") }
fn ratio(text: Str, background: Str) -> Int { contrast(known(text).rgba, known(background).rgba) }

test "each notation of one color reads the same" {
  notation = each(
    "#f00",
    "#FF0000",
    "#ff0000ff",
    "RED",
    "rgb(255, 0, 0)",
    "rgb(100% 0% 0% / 1)",
    "hsl(0deg 100% 50%)",
    "hwb(0 0% 0%)",
  )

  expect known(notation).hex() == "#ff0000"
  expect not may_be_clipped(notation, known(notation))
}

expect parse("#12345") is none and parse("currentcolor") is none
expect known("rgba(0, 0, 0, 0.5)").hex() == "#00000080"

test "a color beyond sRGB is noticed" {
  expect may_be_clipped("color(display-p3 1 0 0)", known("color(display-p3 1 0 0)"))
  expect not may_be_clipped("oklch(0.5 0.02 250)", known("oklch(0.5 0.02 250)"))
  expect not may_be_clipped("oklch(1 0 0)", known("oklch(1 0 0)"))
}

test "CIELAB matches the published coordinates" {
  red = known("red")
  blue = known("blue")
  expect (red.lightness, red.a, red.b) == (53_241, 80_092, 67_203)
  expect (blue.lightness, blue.a, blue.b) == (32_297, 79_188, -107_860)
  expect known("black").squared_distance(known("white")) == 100_000 * 100_000
}

test "contrast matches WCAG's published ratios" {
  expect ratio("black", "white") == 21_000_000 and ratio("white", "black") == 21_000_000
  expect ratio("#767676", "white") / 10_000 == 454
  expect ratio("#777777", "white") / 10_000 == 447
  expect ratio("blue", "white") / 10_000 == 859
  expect ratio("red", "white") / 10_000 == 399
}

test "translucent text is blended with its background" {
  expect ratio("#00000088", "white") == ratio("#777777", "white")
  expect ratio("transparent", "navy") == 1_000_000
}

test "every color has coordinates, and a contrast from 1 to 21" (red: u8, green: u8, blue: u8) {
  rgba = colors.rgb(red, green, blue)
  expect 0 <= Color.of(rgba).lightness <= 100_000
  expect 1_000_000 <= contrast(rgba, white) <= 21_000_000
}
