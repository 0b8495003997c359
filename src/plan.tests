import ./helpers { palette_of, value_of }
import ./literals { Span }
import ./pair { Paint }

// Decides for a text color in the first stylesheet, and its background in the one at `sheet`.
fn decide_pair(entries: [Str], text: Str, background: Str, sheet: Size = 0) -> Text {
  tokens = palette_of(entries)
  found = [
    Literal { span: Span { sheet: 0, start: 0, end: 1 }, purpose: :text, value: value_of(text) },
    Literal {
      span: Span { sheet, start: 1, end: 2 },
      purpose: :background,
      value: value_of(background),
    },
  ]

  pairs = [Pair { text: paint(found, 0), backgrounds: [paint(found, 1)] }]
  decide(tokens, found, pairs).map(outcome => show(tokens, outcome)).join(", ")
}

fn paint(found: [Literal], literal: Size) -> Paint {
  :color(shade) = found[literal].value else panic("it's a color")
  Paint { span: found[literal].span, rgba: shade.rgba, literal, sheet: found[literal].span.sheet }
}

fn show(tokens: Palette, outcome: Outcome) -> Text {
  match outcome {
    :replaced(token) => tokens.tokens[token].name
    :held(harm) => "not {tokens.tokens[harm.token].name} at {harm.contrast / 10_000}"
    :no_close_token => "none"
  }
}

test "the nearest token is passed over if it would break the threshold" {
  expect decide_pair(["near text #777"], "#767676", "#fff") == "not near at 447, none"
  expect decide_pair(["near text #777", "safe text #727272"], "#767676", "#fff") == "safe, none"
  expect decide_pair(["near text #777"], "#767676", "#000") == "near, none"
}

test "a background can't break the threshold either" {
  expect decide_pair(["paper background #fafafa"], "#767676", "#fff") == "none, not paper at 435"
}

test "two replacements that are each safe aren't both made if together they aren't" {
  entries = ["ink text #757575", "paper background #fafafa"]
  expect decide_pair(entries[..1], "#707070", "#fff") == "ink, none"
  expect decide_pair(entries[1..], "#707070", "#fff") == "none, paper"
  expect decide_pair(entries, "#707070", "#fff") == "ink, not paper at 441"
}

test "a pair that's already below the threshold may improve, and may not get worse" {
  expect decide_pair(["darker text #969696"], "#999", "#fff") == "darker, none"
  expect decide_pair(["same text #999"], "#999", "#fff") == "same, none"
  expect decide_pair(["lighter text #9a9a9a"], "#999", "#fff") == "not lighter at 281, none"
}

test "a lighter background makes room for lighter text, unless it's saved later" {
  entries = ["ink text #767676", "paper background #fff"]
  expect decide_pair(entries, "#727272", "#fafafa") == "ink, paper"
  expect decide_pair(entries, "#727272", "#fafafa", sheet: 1) == "not ink at 435, paper"
}

test "of two that can't both be replaced, an assigned one goes first, and else the earlier" {
  (ink, paper) = ("ink text #757575", "paper background #fafafa")
  (assigned_ink, assigned_paper) = ("{ink} for #707070", "{paper} for #fff")
  expect decide_pair([ink, assigned_paper], "#707070", "#fff") == "not ink at 441, paper"
  expect decide_pair([assigned_ink, paper], "#707070", "#fff") == "ink, not paper at 441"
  expect decide_pair([assigned_ink, assigned_paper], "#707070", "#fff") == "ink, not paper at 441"
}

test "a merely close background can make room for assigned text" {
  entries = ["ink text #767676 for #444", "paper background #fff"]
  expect decide_pair(entries, "#444", "#fafafa") == "ink, paper"
}

test "assignments that are only safe together are made, unless a save comes between them" {
  entries = ["ink text #000 for #fff", "paper background #fff for #000"]
  expect decide_pair(entries, "#fff", "#000") == "ink, paper"
  expect decide_pair(entries, "#fff", "#000", sheet: 1) == "not ink at 100, not paper at 100"
}
