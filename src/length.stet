// Lengths in px and rem. Other units depend on the element, so they can't be compared with a token.

// A length in pixels, to four places.
pub type Pixels = Decimal(4)

// No browser lays out anything near this long, and the bound keeps the arithmetic exact.
pub type Length = Pixels where -1_000_000_000 <= it <= 1_000_000_000

pub const default_rem: Length = 16

// Reads a length such as "12px" or "-.75rem", where 1rem is `rem` pixels.
pub fn parse(text: Str, rem: Length) -> Length? {
  lower = text.lower_ascii()
  if lower.strip_suffix("rem") is some(number) { return scaled(number, rem) }
  scaled(try lower.strip_suffix("px"), 1)
}

// Reads a number, and returns that many of `unit`.
pub fn scaled(number: Str, unit: Length) -> Length? {
  // CSS needs a digit after a decimal point.
  if number.cut('.') is (_, some(rest)) and not (try rest.get(0)).is_digit() { return none }

  pixels = try number.to_float() * F64(unit.units) / 10_000.0
  Length.of(try Pixels.from_float(pixels, :half_even))
}

pub fn show(pixels: Pixels) -> Text { "{pixels.text().without_trailing_zeros()}px" }

expect parse("12px", 16) == 12 and parse("+1.5PX", 16) == 1.5 and parse("1e2px", 16) == 100
expect parse("-.75rem", 16) == -12 and parse("1.6rem", 10) == 16
expect parse("1em", 16) is none and parse("12", 16) is none and parse("px", 16) is none
expect parse("1e99px", 16) is none and parse("infpx", 16) is none and parse("nanpx", 16) is none
expect show(12) == "12px" and show(0.5) == "0.5px" and show(100) == "100px"
