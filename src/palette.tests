import ./helpers { palette_of, value_of }

fn Palette.names_for(self, purpose: Purpose, found: Str) -> Text {
  @candidates(purpose, value_of(found)).map(at => @tokens[at].name).join(" ")
}

test "candidates have the purpose, are close enough, and come nearest first" {
  tokens =
    palette_of(["far text #555", "near text #383838", "line border #333", "nearest text #323232"])

  expect tokens.names_for(:text, "#333") == "nearest near"
  expect tokens.names_for(:border, "#333") == "line"
  expect tokens.names_for(:background, "#333") == ""
}

test "a border's color and its width are different things" {
  tokens = palette_of(["line border #000", "thin border 1px"], `"color_distance": 300`)
  expect tokens.names_for(:border, "1px") == "thin" and tokens.names_for(:border, "red") == "line"
}

test "the limit itself is allowed, and a tie goes to the token that's listed first" {
  entries = ["big spacing 22px", "small spacing 18px", "over spacing 22.0001px"]
  limit = each(`"size_distance": "2px"`, `"size_distance": "10%"`)
  expect palette_of(entries, limit).names_for(:spacing, "20px") == "big small"
}

test "a distance of zero allows only the same value" {
  tokens = palette_of(["same text #333", "next text #333334"], `"color_distance": 0`)
  expect tokens.names_for(:text, "rgb(51,51,51)") == "same"
}

test "opacity counts toward the distance, and opaque never matches translucent" {
  tokens = palette_of(["solid shadow #000", "soft shadow #0000001a", "dense shadow #000000fe"])
  expect tokens.names_for(:shadow, "rgba(0,0,0,.12)") == "soft"
  expect tokens.names_for(:shadow, "rgba(0,0,0,.2)") == ""
  expect tokens.names_for(:shadow, "black") == "solid"
}

test "a step up in opacity ties with a step down" {
  (first, second) = each(("#0000001b", "#00000019"), ("#00000019", "#0000001b"))
  tokens = palette_of(["first shadow {first}", "second shadow {second}"])
  expect tokens.names_for(:shadow, "rgba(0, 0, 0, 0.1)") == "first second"
}

// Near black CIELAB is linear, so these two would tie if it weren't rounded.
test "nearness is judged in thousandths of CIELAB, whichever token is listed first" {
  (up, down) = ("up text #08090a", "down text #080908")
  tokens = palette_of(each([up, down], [down, up]))
  expect tokens.names_for(:text, "#080909") == "down up"
}
