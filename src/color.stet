// Colors, how different two of them look, and the contrast between text and its background.
//
// Measurements are whole numbers, so that every comparison with a limit is exact.
import colors

// A position along one axis of CIELAB, in thousandths. Lightness goes from 0 to 100.
type Coordinate = Int where -200_000 <= it <= 200_000

// A color together with its position in CIELAB.
pub type Color {
  pub readonly rgba: colors.Color,
  pub readonly lightness: Coordinate,
  pub readonly a: Coordinate,
  pub readonly b: Coordinate,
}

// A WCAG contrast ratio in millionths, rounded down, so 4.5:1 is 4,500,000.
pub type Contrast = Int

// The light that each value of an sRGB channel stands for, in billionths.
const channel_light: List<u32> = List.filled_by(256, channel => {
  light = colors.srgb_to_linear(F64(channel) / 255.0) * 1e9
  u32(light.round().to_int() else panic("the light is between 0 and 1"))
})

const white: colors.Color = colors.rgb(255, 255, 255)

// Reads any notation of CSS Color 4 that doesn't depend on the page.
pub fn parse(text: Str) -> Color? { Color.of(try colors.parse(text)) }

pub fn Color.of(rgba: colors.Color) -> Color {
  red = F64(channel_light[rgba.red()]) / 1e9
  green = F64(channel_light[rgba.green()]) / 1e9
  blue = F64(channel_light[rgba.blue()]) / 1e9

  // CIE XYZ, relative to the D65 white point.
  x = lab_curve((0.4124564 * red + 0.3575761 * green + 0.1804375 * blue) / 0.95047)
  y = lab_curve(0.2126729 * red + 0.7151522 * green + 0.0721750 * blue)
  z = lab_curve((0.0193339 * red + 0.1191920 * green + 0.9503041 * blue) / 1.08883)

  Color {
    rgba,
    lightness: coordinate(116.0 * y - 16.0),
    a: coordinate(500.0 * (x - y)),
    b: coordinate(200.0 * (y - z)),
  }
}

fn lab_curve(share: F64) -> F64 {
  if share > 216.0 / 24389.0 { share.cbrt() } else { (24389.0 / 27.0 * share + 16.0) / 116.0 }
}

fn coordinate(position: F64) -> Coordinate {
  (position * 1000.0).round().to_int(-200_000, 200_000) else panic("sRGB fits in this part of Lab")
}

pub fn Color.is_opaque(self) -> Bool { @rgba.alpha() == 255 }
pub fn Color.is_invisible(self) -> Bool { @rgba.alpha() == 0 }

// The square of the distance ΔE*76, where that's in thousandths. Opacity in percent is a fourth
// axis. It's rounded after subtracting, so that a step up ties with a step down.
pub fn Color.squared_distance(self, other: Color) -> Int {
  square(@lightness - other.lightness)
    + square(@a - other.a)
    + square(@b - other.b)
    + square((Int(@rgba.alpha()) - other.rgba.alpha()).abs() * 100_000 / 255)
}

fn square(difference: Int) -> Int { difference * difference }

// Writes #rrggbb, or #rrggbbaa if the color isn't opaque.
pub fn Color.hex(self) -> Text {
  digits = Int(@rgba.rgba).hex(8)
  "#{if @is_opaque() { digits[..6] } else { digits[..] }}"
}

// Whether `text` may name a color beyond sRGB, of which `parsed` is only the nearest edge.
pub fn may_be_clipped(text: Str, parsed: Color) -> Bool {
  (function, some(_)) = text.cut('(') else return false
  if function.lower_ascii() is "rgb" | "rgba" | "hsl" | "hsla" | "hwb" { return false }

  channels = [parsed.rgba.red(), parsed.rgba.green(), parsed.rgba.blue()]
  is_black_or_white = channels.all(channel => channel == channels[0])
  channels.any(channel => channel is 0 | 255) and not is_black_or_white
}

// Whether a browser would reject a color that `parse` reads. With commas, CSS says which channels
// are percentages.
pub fn has_wrong_units(text: Str) -> Bool {
  [first, second, third, ..] = text.split(',').map(channel => channel.has('%')) else return false
  if text.lower_ascii().starts_with("hsl") {
    not (second and third)
  } else {
    first != second or second != third
  }
}

// The opaque color that shows when `top` is painted over the opaque color `beneath`.
fn over(top: colors.Color, beneath: colors.Color) -> colors.Color {
  colors.rgb(
    blend(top.red(), beneath.red(), top.alpha()),
    blend(top.green(), beneath.green(), top.alpha()),
    blend(top.blue(), beneath.blue(), top.alpha()),
  )
}

fn blend(top: u8, beneath: u8, alpha: u8) -> u8 {
  u8((Int(top) * alpha + Int(beneath) * (255 - alpha) + 127) / 255)
}

// WCAG's relative luminance, in billionths.
fn luminance(color: colors.Color) -> Int {
  red = Int(channel_light[color.red()])
  green = Int(channel_light[color.green()])
  blue = Int(channel_light[color.blue()])
  (2126 * red + 7152 * green + 722 * blue) / 10_000
}

// The contrast of text, which may be translucent, on an opaque background.
fn contrast(text: colors.Color, background: colors.Color) -> Contrast {
  flare = 50_000_000
  first = luminance(over(text, background)) + flare
  second = luminance(background) + flare
  max(first, second) * 1_000_000 / min(first, second)
}

// The contrast of text on backgrounds that are painted in this order on a white page.
pub fn contrast_on_layers(text: colors.Color, layers: [colors.Color]) -> Contrast {
  contrast(text, on_white(layers))
}

// The luminance of such backgrounds.
pub fn light_of_layers(layers: [colors.Color]) -> Int { luminance(on_white(layers)) }

fn on_white(layers: [colors.Color]) -> colors.Color {
  var background = white
  for layer in layers { background = over(layer, background) }
  background
}
