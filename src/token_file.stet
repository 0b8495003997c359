// Reads the designer's JSON file of tokens and limits.
import json { Json }
import ./color
import ./length { Length }
import ./palette { ColorDistance, Limits, Palette, Percent, Purpose, SizeDistance, Token, Value }

pub data Invalid { message: Text }

type Threshold = palette.Hundredths where 1 <= it <= 21

data TokenFile {
  tokens: List<Entry>,
  color_distance: ColorDistance = 3,
  size_distance: Text = "10%",
  contrast: Threshold = 4.5,
  root_font_size: Text?,
}

// `replaces` is decoded later, so that a mistake in it can be put down to its token.
data Entry { name: Text, purpose: Text, value: Text, replaces: json.RawJson? }

TokenFile is Json

const name_bytes = ascii_set_where(c => c is 'a'..='z' | 'A'..='Z' | '0'..='9' | '-' | '_')

pub fn parse(source: [u8]) -> Palette {
  file = json.decode_strict<TokenFile>(source) catch e { fail Invalid { message: "{e}" } }
  rem: Length? = if file.root_font_size is some(text) { parse_root_size(text) } else { none }

  var tokens = List<Token>(), names = Set<Text>()
  for entry in file.tokens {
    token = parse_token(entry, rem else length.default_rem)
    if names.has(token.name) {
      fail Invalid { message: "two tokens are named {token.name}" }
    }

    names.add(token.name)
    tokens.push(token)
  }

  require_one_token_each(tokens, rem else length.default_rem)

  limits = Limits {
    color_distance: file.color_distance,
    size_distance: parse_size_distance(file.size_distance, rem else length.default_rem),
    contrast: file.contrast.units * 10_000,
  }

  Palette { tokens, limits, rem }
}

fn parse_root_size(text: Str) -> Length {
  if text.strip_suffix("px") is some(number) and length.scaled(number, 1) is some(size) {
    if size > 0 { return size }
  }

  fail Invalid { message: `root_font_size must be a size in px, such as "16px"` }
}

fn parse_size_distance(text: Str, rem: Length) -> SizeDistance {
  if text.strip_suffix("%") is some(number) and palette.Hundredths.read(number) is some(share) {
    if Percent.of(share) is some(percent) { return :percent(percent) }
  }

  if length.parse(text, rem) is some(pixels) and pixels >= 0 { return :pixels(pixels) }

  fail Invalid { message: `size_distance must be a size such as "2px", or from "0%" to "100%"` }
}

fn parse_token(entry: Entry, rem: Length) -> Token {
  name = entry.name.trim_prefix("--")
  if name.is_empty() or not name.bytes.all(byte => name_bytes.has(byte)) {
    fail Invalid { message: "the name \"{entry.name}\" must be ASCII letters, digits, - and _" }
  }

  purpose = Purpose.from_name(entry.purpose) else {
    known = Purpose.all.map(each => each.name).join(", ")
    fail Invalid { message: "{name}: its purpose must be one of {known}" }
  }

  value = parse_value(entry.value, purpose, rem) catch Invalid(problem) {
    fail Invalid { message: "{name}: \"{entry.value}\" {problem.message}" }
  }

  var token = Token { name, purpose, value, written: entry.value }
  if entry.replaces is some(list) { token.replaces = parse_replaces(list, token, rem) }
  token
}

fn parse_replaces(list: json.RawJson, token: Token, rem: Length) -> Set<Value> {
  texts = json.decode_strict<List<Text>>(list.text()) catch _ {
    fail Invalid { message: "{token.name}: replaces must be a list of values, each in quotes" }
  }

  var values = Set<Value>()
  for text in texts {
    subject = "{token.name}: \"{text}\" in replaces"
    value = parse_value(text, token.purpose, rem) catch Invalid(problem) {
      fail Invalid { message: "{subject} {problem.message}" }
    }

    if kind_of(value) != kind_of(token.value) {
      fail Invalid {
        message: "{subject} is {kind_of(value)}, but the token is {kind_of(token.value)}",
      }
    }

    values.add(value.without_unit())
  }

  values
}

fn kind_of(value: Value) -> Text {
  match value {
    :color(shade) if shade.is_opaque() => "an opaque color"
    :color(_) => "a translucent color"
    :size(_, _) => "a size"
  }
}

fn require_one_token_each(tokens: [Token], rem: Length) {
  var owners = Map<(Purpose, Value), Text>()
  for token in tokens {
    for value in token.replaces {
      if owners.get((token.purpose, value)) is some(owner) {
        fail Invalid { message: "{value.css(rem)} is assigned to both {owner} and {token.name}" }
      }

      owners[(token.purpose, value)] = token.name
    }
  }
}

fn parse_value(text: Str, purpose: Purpose, rem: Length) -> Value {
  if color.parse(text) is some(parsed) {
    if not purpose.takes_colors {
      fail Invalid { message: "is a color, but a {purpose.name} token must be a size" }
    }

    if color.may_be_clipped(text, parsed) {
      fail Invalid { message: "may be outside sRGB, so write it in hex" }
    }

    if color.has_wrong_units(text) {
      fail Invalid {
        message: "is written with commas, so it needs % as in hsl(0, 0%, 0%), or on all of rgb or none",
      }
    }

    return :color(parsed)
  }

  size = length.parse(if text == "0" { "0px" } else { text }, rem)
    else fail Invalid { message: "isn't a color, or a size in px or rem" }
  if not purpose.takes_sizes {
    fail Invalid { message: "is a size, but this purpose takes only colors" }
  }

  if size < 0 { fail Invalid { message: "is negative" } }
  :size(size, length.unit_of(text))
}
