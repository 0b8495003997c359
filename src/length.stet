// Lengths in px and rem. Other units depend on the element, so they can't be compared with a token.

// A length in pixels, to four places.
pub type Pixels = Decimal(4)

// No browser lays out anything near this long, and the bound keeps the arithmetic exact.
pub type Length = Pixels where -1_000_000_000 <= it <= 1_000_000_000

pub const default_rem: Length = 16

// What a length can be compared with. It's `either` for a bare 0, and for a stylesheet's lengths
// unless 1rem varies.
pub type Unit = px | rem | either

pub fn Unit.goes_with(self, other: Unit) -> Bool {
  self == other or self is :either or other is :either
}

pub fn unit_of(text: Str) -> Unit {
  lower = text.lower_ascii()
  if lower.ends_with("rem") { :rem } else if lower.ends_with("px") { :px } else { :either }
}

// Reads a length such as "12px" or "-.75rem", where 1rem is `rem` pixels.
pub fn parse(text: Str, rem: Length) -> Length? {
  lower = text.lower_ascii()
  if lower.strip_suffix("rem") is some(number) { return scaled(number, rem) }
  scaled(try lower.strip_suffix("px"), 1)
}

// Reads a number, and returns that many of `unit`.
pub fn scaled(number: Str, unit: Length) -> Length? {
  // CSS needs a digit after a decimal point.
  if number.cut('.') is (_, some(rest)) and not (try rest.get(0)).is_digit() { return none }

  pixels = try number.to_float() * F64(unit.units) / 10_000.0
  Length.of(try Pixels.from_float(pixels, :half_even))
}

pub fn show(pixels: Pixels) -> Text { "{pixels.text().without_trailing_zeros()}px" }

// With the fewest digits that read back as the same length.
pub fn show_in_rem(size: Length, rem: Length) -> Text {
  var places = 0
  loop {
    text = "{(F64(size.units) / F64(rem.units)).to_fixed(places)}rem"
    if parse(text, rem) == size { return text }
    places += 1
  }
}

expect show_in_rem(17, 16) == "1.0625rem" and show_in_rem(5.3333, 16) == "0.33333rem"
expect show_in_rem(160, 16) == "10rem"

test "any length can be shown in rem" (size: Length, rem: Length) {
  if rem > 0 { expect show_in_rem(size, rem).size < 40 }
}

expect parse("12px", 16) == 12 and parse("+1.5PX", 16) == 1.5 and parse("1e2px", 16) == 100
expect parse("-.75rem", 16) == -12 and parse("1.6rem", 10) == 16
expect parse("1em", 16) is none and parse("12", 16) is none and parse("px", 16) is none
expect parse("1e99px", 16) is none and parse("infpx", 16) is none and parse("nanpx", 16) is none
expect show(12) == "12px" and show(0.5) == "0.5px" and show(100) == "100px"
