import ./helpers { token_json, value_of }

fn problem(source: Str) -> Text {
  _ = parse(source) catch e { return e.message }
  "accepted"
}

fn token_problem(name: Str, purpose: Str, value: Str) -> Text {
  problem(token_json(["{name} {purpose} {value}"]))
}

test "limits have defaults" {
  expect parse(`{"tokens": []}`).limits
    == Limits { color_distance: 3, size_distance: :percent(10), contrast: 4_500_000 }
}

test "limits and the root font size can be set" {
  given = parse(
    `{"color_distance": 1.5, "size_distance": ".2rem", "contrast": 7, "root_font_size": "10px",`
      + ` "tokens": [{"name": "--gap", "purpose": "spacing", "value": "1.6rem"}]}`
  )

  expect given.limits
    == Limits { color_distance: 1.5, size_distance: :pixels(2), contrast: 7_000_000 }
  expect given.tokens
    == [Token { name: "gap", purpose: :spacing, value: :size(16, :rem), written: "1.6rem" }]
}

test "a wrong setting is refused by name" {
  (name, value) = each(
    ("contrast", "0.5"),
    ("contrast", "22"),
    ("color_distance", "-1"),
    ("size_distance", `"-1px"`),
    ("size_distance", `"101%"`),
    ("size_distance", `"2"`),
    ("root_font_size", `"0px"`),
    ("root_font_size", `"1rem"`),
    ("contrats", "7"),
  )

  expect problem("\{\"tokens\": [], \"{name}\": {value}}").contains(name)
}

test "a wrong token is refused" {
  expect token_problem("a)", "text", "red").contains("must be ASCII letters")
  expect token_problem("--", "text", "red").contains("must be ASCII letters")
  expect token_problem("a", "txt", "red").starts_with("a: its purpose must be one of text, ")
  expect token_problem("a", "text", "red;") == `a: "red;" isn't a color, or a size in px or rem`
  expect token_problem("a", "spacing", "1em").contains("isn't a color, or a size")
  expect token_problem("a", "spacing", "1.px").contains("isn't a color, or a size")
  expect token_problem("a", "spacing", "red").contains("must be a size")
  expect token_problem("a", "shadow", "1px").contains("takes only colors")
  expect token_problem("a", "spacing", "-1px").contains("is negative")
  expect token_problem("a", "text", "color(display-p3 1 0 0)").contains("outside sRGB")
  expect token_problem("a", "spacing", "0") == "accepted"
}

test "two tokens can't share a name" {
  entry = `{"name": "a", "purpose": "text", "value": "red"}`
  expect problem("\{\"tokens\": [{entry}, {entry}]}") == "two tokens are named a"
}

test "a color that no browser reads is refused" {
  expect token_problem("a", "text", "hsl(210, 50, 40)").contains("with commas")
}

// CSS Color 4's grammar, for channels that are numbers or percentages.
test "a color function is accepted just if its grammar allows it" {
  name = each("rgb", "RGBA", "hsl", "hsla", "hwb", "lab", "lch")
  units: List<Str> = [each("", "%"), each("", "%"), each("", "%")]
  (separator, alpha) = each((" ", ""), (" ", " / 50%"), (", ", ""), (" ,", ",.5"), (",", ",50%"))
  has_hue_first = name.starts_with("h")
  is_valid = if separator == " " {
    not (has_hue_first and units[0] == "%") and not (name == "lch" and units[2] == "%")
  } else {
    (name is "rgb" | "RGBA" and units[0] == units[1] == units[2])
      or (name is "hsl" | "hsla" and units == ["", "%", "%"])
  }

  value = "{name}({units.map(unit => "30{unit}").join(separator)}{alpha})"
  expect (token_problem("a", "text", value) == "accepted") == is_valid
}

test "replaces may repeat a value in any notation, or hold the token's own" {
  entries = ["ink text #333 for #444; rgb(68 68 68); #333", "gap spacing 1rem for 2rem; 20px; 0"]
  expect parse(token_json(entries, `"root_font_size": "10px"`)).tokens
      .map(each => each.replaces.keys())
    == [[value_of("#444"), value_of("#333")], [value_of("20px"), value_of("0px")]]
}

test "replaces may be empty, but has to be a list of texts" {
  source = `{"tokens": [{"name": "ink", "purpose": "text", "value": "red", "replaces": $}]}`
  expect parse(source.replace("$", "[]")) == parse(token_json(["ink text red"]))
  expect problem(source.replace("$", each("[444]", `["red", null]`, `[["red"]]`, `"red"`, "null")))
    == "ink: replaces must be a list of values, each in quotes"
}

test "an entry that couldn't be a token's value is refused for the same reason" {
  (purpose, own, wrong) = each(
    ("text", "red", "red;"),
    ("text", "red", "currentColor"),
    ("text", "red", "hsl(210, 50, 40)"),
    ("text", "red", "color(display-p3 1 0 0)"),
    ("shadow", "red", "1px"),
    ("spacing", "1px", "red"),
    ("spacing", "1px", "1em"),
    ("spacing", "1px", "-20px"),
  )

  expect token_problem("a", purpose, "{own} for {own}; {wrong}")
    == token_problem("a", purpose, wrong).replace("\"{wrong}\"", "\"{wrong}\" in replaces")
  expect token_problem("a", purpose, wrong).starts_with("a: ")
}

test "an entry has to be of its token's kind" {
  kinds = [
    ("an opaque color", "#000"),
    ("an opaque color", "rgb(9 9 9 / 100%)"),
    ("a translucent color", "#000000fe"),
    ("a translucent color", "transparent"),
    ("a size", "2px"),
    ("a size", "1rem"),
    ("a size", "0"),
  ]

  ((own_kind, own), (kind, value)) = (kinds[each(0..7)], kinds[each(0..7)])
  refusal = "a: \"{value}\" in replaces is {kind}, but the token is {own_kind}"
  expect token_problem("a", "border", "{own} for {value}")
    == if kind == own_kind { "accepted" } else { refusal }
}

test "a value can't be assigned to two tokens of one purpose" {
  first = "a text 1rem for 1.25rem"
  expect problem(token_json([first, "b text 9px", "c text 24px for 21px; 20px"]))
    == "20px is assigned to both a and c"
  expect problem(token_json([first, "b text 20px", "c border 24px for 20px"])) == "accepted"
}
