import ./helpers
import ./report

// Lists what may be replaced with its purpose, and then what's skipped with the reason.
fn found_in_sheet(source: Str) -> Text {
  sheet = stylesheet.parse("a.css", copy source.bytes)
  var found = Found {}
  found.add_sheet(0, sheet, selectors.of_blocks(sheet), 16, rem_varies: false)
  usable =
    found.literals.map(each => "{each.purpose.name} {source[each.span.start..each.span.end]}")
  skipped = found.skipped.map(each => {
    :obstacle(obstacle) = each.reason else panic("only values in variables have other reasons")
    "{obstacle.name} {source[each.span.start..each.span.end]}"
  })

  (usable + skipped).join(", ")
}

fn found_in(declarations: Str) -> Text { found_in_sheet("a \{ {declarations} }") }

test "a shorthand gives each of its values its own purpose" {
  expect found_in("border-top: 1px solid rgb(0 0 0 / 10%)") == "border 1px, border rgb(0 0 0 / 10%)"
  expect found_in("margin: 0 -8px 1em .5rem") == "spacing -8px, spacing .5rem"
  expect found_in("background: url(red#fff) 4px 8px/2px White") == "background White"
  expect found_in("box-shadow: 0 1px 2px #0003, inset 0 0 red") == "shadow #0003, shadow red"
  expect found_in("font: bold 14px/20px Tan, -apple-system") == "text 14px"
  expect found_in("border-radius: 4px / 8px; fill: red") == "radius 4px, radius 8px, icon red"
  expect found_in("background: linear-gradient(to top, red 4px, #00f)")
    == "background red, background #00f"
}

test "what only looks like a value isn't one" {
  expect found_in(`content: "red"; animation-name: red; grid-area: tan; width: 8px`) == ""
  expect found_in(`background: url("#fff") /* red */; color: var(--red); padding: -4px`) == ""
  expect found_in("color: transparent; margin: 0px; color: currentColor") == ""
  expect found_in_sheet("#fff, red [a=red] \{} @supports (color: red) \{} @page \{ margin: 8px }")
    == ""
}

test "a value that can't be replaced safely is skipped, with the reason" {
  expect found_in("--brand: red; --size: 4px") == "custom_property red"
  expect found_in("margin: calc(8px * 10) 4px") == "spacing 4px, in_function 8px"
  expect found_in("color: var(--a, red); color: rgb(from tan r g b)")
    == "in_function red, in_function tan"
  expect found_in("background: -moz-linear-gradient(red)") == "browser_specific red"
  expect found_in("background: linear-gradient(top, red)") == "browser_specific red"
  expect found_in(`color: red \9; color: tan !ie`) == "browser_specific red, browser_specific tan"
  expect found_in("color: color(display-p3 1 0 0)") == "beyond_srgb color(display-p3 1 0 0)"
  expect found_in("color: rgb(1, /* g */ 2, 3)") == "has_comment rgb(1, /* g */ 2, 3)"
  expect found_in_sheet("html, body \{ font-size: 16px }") == "sets_rem 16px"
}

test "a color is reported if only its opacity is a variable" {
  written = each(
    "rgb(51 51 51 / var(--o))",
    "rgba(51,51,51,var(--o, 1))",
    "hsl(0 0%20%/var(--o))",
    "hsl(0 0% 20% / calc(var(--o) / 2))",
    "color(srgb .2 .2 .2 / var(--o))",
  )

  expect found_in("color: {written}") == "variable_opacity {written}"
  expect found_in("border: 1px solid {written}") == "border 1px, variable_opacity {written}"
  expect found_in("--x: {written}; --x-color: {written}; mask: {written}") == ""
  expect found_in("filter: drop-shadow(0 0 {written})") == "purposeless_property {written}"
}

test "a color with a variable among its channels isn't hard-coded" {
  written = each("rgb(var(--c))", "rgb(51, 51, var(--b))", "rgb(var(--r) 51 51 / var(--o))")
  expect found_in("color: {written}") == ""
}

test "every hard-coded color in a property for colors is listed, under its own reason" {
  (property, reason) = each(
    ("accent-color", "its property has no known purpose"),
    ("STOP-COLOR", "its property has no known purpose"),
    ("-webkit-text-fill-color", "its property has no known purpose"),
    ("yet-to-come-color", "its property has no known purpose"),
    ("filter", "its property has no known purpose"),
    ("--brand-color", "a custom property has no known purpose"),
  )

  written = each("#757575", "Gray", "rgb(0 0 0 / 10%)", "color(display-p3 1 0 0)")
  around =
    each("*", "drop-shadow(0 0 2px *)", "var(--a, *)", "color-mix(in srgb, *, #0000)", `* \9`)
  value = around.replace("*", written)
  source = "a \{ {property}: {value} transparent url(#fff) currentColor {value} }"
  project = helpers.project_of([source])
  expect project.found.literals.is_empty()
  expect project.found.skipped.map(
    each => "{project.text(each.span)}: {report.explain(project, each.reason)}"
  ) == List.filled(2, "{written}: {reason}")
}
