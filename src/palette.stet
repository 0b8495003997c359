// The designer's tokens and limits, and the rule for which tokens may replace a value.
import ./color { Color, Contrast }
import ./length { Length, Unit }

// A size for text is a font size, and a size for a border is its width.
pub table Purpose | takes_colors: Bool | takes_sizes: Bool {
  text            | true               | true
  background      | true               | false
  border          | true               | true
  shadow          | true               | false
  icon            | true               | false
  spacing         | false              | true
  radius          | false              | true
}

pub type Value = color(Color) | size(Length, Unit)

pub data Token {
  name: Text,
  purpose: Purpose,
  value: Value,
  written: Text,                 // the value as the designer wrote it
  replaces: Set<Value> = Set(),  // the values that she assigned to it, without their units
}

// ΔE*76. No two colors are 300 apart.
pub type ColorDistance = Decimal(3) where 0 <= it <= 300
pub type Hundredths = Decimal(2)
pub type Percent = Hundredths where 0 <= it <= 100

// A percentage is of the value that's being replaced.
pub type SizeDistance = pixels(Length) | percent(Percent)

pub data Limits { color_distance: ColorDistance, size_distance: SizeDistance, contrast: Contrast }

// `rem` is none unless the designer gave the root font size.
pub data Palette { tokens: List<Token>, limits: Limits, rem: Length? }

pub fn Value.css(self, rem: Length) -> Text {
  match self {
    :color(shade) => shade.hex()
    :size(size, :rem) => length.show_in_rem(size, rem)
    :size(size, _) => length.show(size)
  }
}

// What's left of a value when its notation doesn't matter.
pub fn Value.without_unit(self) -> Value {
  if self is :size(size, _) { :size(size, :either) } else { self }
}

// Whether the designer assigned this value, where it has this purpose, to the token.
pub fn Token.is_assigned(self, purpose: Purpose, found: Value) -> Bool {
  claim result == is_listed(self, purpose, found)

  @purpose == purpose and @replaces.has(found.without_unit())
}

// Orders values by how far they are from this one, or returns none if they can't be compared. An
// opaque color is never comparable with a translucent one, nor a size in px with one in rem.
pub fn Value.gap(self, other: Value) -> Int? {
  claim if result is some(gap) { gap == distance(self, other) }

  match (self, other) {
    (:color(a), :color(b)) if a.is_opaque() == b.is_opaque() => a.squared_distance(b)
    (:size(a, own), :size(b, others)) if own.goes_with(others) => (a.units - b.units).abs()
    else => none
  }
}

// The distance as README.md gives it, which is squared for colors. The claims use this and not
// `gap`, so that a slip in `gap` can't change what they mean by nearest.
spec fn distance(found: Value, other: Value) -> Int {
  match (found, other) {
    (:color(x), :color(y)) => {
      squared(x.lightness - y.lightness)
        + squared(x.a - y.a)
        + squared(x.b - y.b)
        + squared((Int(x.rgba.alpha()) - y.rgba.alpha()).abs() * 100_000 / 255)
    }
    (:size(x, _), :size(y, _)) => max(x.units - y.units, y.units - x.units)
    else => 0
  }
}

// An assignment, as README.md gives it. A size counts in either unit.
pub spec fn is_listed(token: Token, purpose: Purpose, found: Value) -> Bool {
  token.purpose == purpose and match found {
    :color(_) => token.replaces.has(found)
    :size(size, _) => token.replaces.has(:size(size, :either))
  }
}

pub spec fn is_same_kind(found: Value, replacement: Value) -> Bool {
  match (found, replacement) {
    (:color(x), :color(y)) => (x.rgba.alpha() == 255) == (y.rgba.alpha() == 255)
    (:size(_, :px), :size(_, :rem)) | (:size(_, :rem), :size(_, :px)) => false
    (:size(_, _), :size(_, _)) => true
    else => false
  }
}

// The allowed distance, as README.md gives it.
pub spec fn is_within(limits: Limits, found: Value, replacement: Value) -> Bool {
  match (found, replacement) {
    (:color(x), :color(y)) => {
      (x.rgba.alpha() == 255) == (y.rgba.alpha() == 255)
        and distance(found, replacement) <= squared(limits.color_distance.units)
    }
    (:size(_, :px), :size(_, :rem)) | (:size(_, :rem), :size(_, :px)) => false
    (:size(x, _), :size(y, _)) => match limits.size_distance {
      :pixels(most) => x.units - most.units <= y.units <= x.units + most.units
      :percent(most) => {
        x.units * (10_000 - most.units) <= y.units * 10_000 <= x.units * (10_000 + most.units)
      }
    }
    else => false
  }
}

spec fn squared(n: Int) -> Int { n * n }

pub fn Limits.allow(self, found: Value, replacement: Value) -> Bool {
  claim result == is_within(self, found, replacement)

  gap = found.gap(replacement) else return false
  match (found, @size_distance) {
    (:color(_), _) => gap <= @color_distance.units * @color_distance.units
    (:size(_, _), :pixels(most)) => gap <= most.units
    (:size(size, _), :percent(most)) => gap * 10_000 <= size.units * most.units
  }
}

// The position of the token that a value is assigned to. A token file can't give it two.
pub fn Palette.assigned(self, purpose: Purpose, found: Value) -> Size? {
  @tokens.find_where(token => token.is_assigned(purpose, found))
}

pub spec fn Palette.lists(self, purpose: Purpose, found: Value) -> Bool {
  any token in @tokens { is_listed(token, purpose, found) }
}

// An assigned value is suited by its own token alone, at any distance.
pub spec fn Palette.suits(self, token: Int, purpose: Purpose, found: Value) -> Bool {
  0 <= token < @tokens.size
    and @tokens[token].purpose == purpose
    and if @lists(purpose, found) {
      is_listed(@tokens[token], purpose, found) and is_same_kind(found, @tokens[token].value)
    } else {
      is_within(@limits, found, @tokens[token].value)
    }
}

spec fn Palette.distance_to(self, token: Int, found: Value) -> Int {
  if 0 <= token < @tokens.size { distance(found, @tokens[token].value) } else { 0 }
}

// Whether `token` is nearer than `other`, or is just as near and isn't listed after it.
pub spec fn Palette.prefers(self, token: Int, other: Int, found: Value) -> Bool {
  (own, others) = (@distance_to(token, found), @distance_to(other, found))
  own < others or (own == others and token <= other)
}

// The positions of the tokens that may replace `found`, nearest first. Of two that are equally
// near, the one that the designer listed first comes first.
pub fn Palette.candidates(self, purpose: Purpose, found: Value) -> List<Size> {
  claim every token in result { @suits(token, purpose, found) }
  claim every token in 0..@tokens.size {
    if @suits(token, purpose, found) { result.has(token) }
  }

  claim every i in 0..result.size {
    every j in i..result.size { @prefers(result[i], result[j], found) }
  }

  is_assigned = @assigned(purpose, found) is not none
  var positions = List<Size>()
  for position, token in @tokens {
    invariant every earlier in positions { earlier < position }
    invariant every i in 0..positions.size {
      every j in i..positions.size { positions[i] <= positions[j] }
    }

    // Where 1rem varies, not even an assignment lets px and rem replace each other.
    is_suitable = if is_assigned {
      token.is_assigned(purpose, found) and found.gap(token.value) is not none
    } else {
      token.purpose == purpose and @limits.allow(found, token.value)
    }

    if is_suitable { positions.push(position) }
  }

  positions.sorted_by(position => found.gap(@tokens[position].value) else panic("it's allowed"))
}

// The CSS that the pages have to load for `var(--name)` to mean anything.
pub fn Palette.definitions(self) -> Text {
  lines = @tokens.map(token => "  --{token.name}: {token.written};\n")
  ":root \{\n{lines.join("")}}\n"
}
