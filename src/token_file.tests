import ./helpers { token_json }

fn problem(source: Str) -> Text {
  _ = parse(source) catch e { return e.message }
  "accepted"
}

fn token_problem(name: Str, purpose: Str, value: Str) -> Text {
  problem(token_json(["{name} {purpose} {value}"]))
}

test "limits have defaults" {
  expect parse(`{"tokens": []}`).limits
    == Limits { color_distance: 3, size_distance: :percent(10), contrast: 4_500_000 }
}

test "limits and the root font size can be set" {
  given = parse(
    `{"color_distance": 1.5, "size_distance": ".2rem", "contrast": 7, "root_font_size": "10px",`
      + ` "tokens": [{"name": "--gap", "purpose": "spacing", "value": "1.6rem"}]}`
  )

  expect given.limits
    == Limits { color_distance: 1.5, size_distance: :pixels(2), contrast: 7_000_000 }
  expect given.tokens
    == [Token { name: "gap", purpose: :spacing, value: :size(16, :rem), written: "1.6rem" }]
}

test "a wrong setting is refused by name" {
  (name, value) = each(
    ("contrast", "0.5"),
    ("contrast", "22"),
    ("color_distance", "-1"),
    ("size_distance", `"-1px"`),
    ("size_distance", `"101%"`),
    ("size_distance", `"2"`),
    ("root_font_size", `"0px"`),
    ("root_font_size", `"1rem"`),
    ("contrats", "7"),
  )

  expect problem("\{\"tokens\": [], \"{name}\": {value}}").contains(name)
}

test "a wrong token is refused" {
  expect token_problem("a)", "text", "red").contains("must be ASCII letters")
  expect token_problem("--", "text", "red").contains("must be ASCII letters")
  expect token_problem("a", "txt", "red").starts_with("a: its purpose must be one of text, ")
  expect token_problem("a", "text", "red;") == `a: "red;" isn't a color, or a size in px or rem`
  expect token_problem("a", "spacing", "1em").contains("isn't a color, or a size")
  expect token_problem("a", "spacing", "1.px").contains("isn't a color, or a size")
  expect token_problem("a", "spacing", "red").contains("must be a size")
  expect token_problem("a", "shadow", "1px").contains("takes only colors")
  expect token_problem("a", "spacing", "-1px").contains("is negative")
  expect token_problem("a", "text", "color(display-p3 1 0 0)").contains("outside sRGB")
  expect token_problem("a", "spacing", "0") == "accepted"
}

test "two tokens can't share a name" {
  entry = `{"name": "a", "purpose": "text", "value": "red"}`
  expect problem("\{\"tokens\": [{entry}, {entry}]}") == "two tokens are named a"
}

test "a color that no browser reads is refused" {
  expect token_problem("a", "text", "hsl(210, 50, 40)").contains("with commas")
}

// CSS Color 4's grammar, for channels that are numbers or percentages.
test "a color function is accepted just if its grammar allows it" {
  name = each("rgb", "RGBA", "hsl", "hsla", "hwb", "lab", "lch")
  units: List<Str> = [each("", "%"), each("", "%"), each("", "%")]
  (separator, alpha) = each((" ", ""), (" ", " / 50%"), (", ", ""), (" ,", ",.5"), (",", ",50%"))
  has_hue_first = name.starts_with("h")
  is_valid = if separator == " " {
    not (has_hue_first and units[0] == "%") and not (name == "lch" and units[2] == "%")
  } else {
    (name is "rgb" | "RGBA" and units[0] == units[1] == units[2])
      or (name is "hsl" | "hsla" and units == ["", "%", "%"])
  }

  value = "{name}({units.map(unit => "30{unit}").join(separator)}{alpha})"
  expect (token_problem("a", "text", value) == "accepted") == is_valid
}
