import ./coats
import ./color { Color }
import ./helpers { project_of }

fn usable_tokens(source: Str) -> Text {
  project = project_of([source], ["ink text #333", "gap spacing 16px"])
  project.palette.tokens.map(token => token.name).join(" ")
}

test "a token isn't used if a stylesheet gives its name another meaning" {
  expect usable_tokens(`:root { --ink: rgb(51, 51, 51); --gap: 1rem; --INK: red }`) == "ink gap"
  expect usable_tokens(`:root { --ink: #333 } .dark { --ink: #eee }`) == "gap"
  expect usable_tokens(`.a { --gap: calc(16px * 2) }`) == "ink"
  expect usable_tokens(`@property --gap { syntax: "<color>" }`) == "ink"
}

test "a variable stands for every color in its definitions, even through a cycle" {
  sources = [
    `a { --a: var(--b, red); color: var(--a) }`,
    `b { --b: var(--a) } c { --b: var(--ink) }`,
  ]
  found = coats.Coats.of(project_of(sources, ["ink text #333"])).paints
  expect found.map(known => Color.of(known.rgba).hex()) == ["#ff0000", "#333333"]
}

test "another root font size has to be given with the tokens" {
  source = each(
    `html { font-size: 62.5% }`,
    `:root { font: 10px/16px a }`,
    `:where(:root) { font-size: 10px }`,
    `:is(body, html) { font-size: 10px }`,
  )
  expect project_of([source]) fails stylesheet.Refused { .. }
  expect project_of([source], settings: `"root_font_size": "10px"`).rem == 10
}

test "the usual root font size needs no setting" {
  source =
    `html { font-size: 100%; font: 400 16px/1.5 a } * { font: inherit } body { font-size: 9px }`
  expect project_of([source]).rem == 16
  expect project_of([`:is(h1, h2) { font-size: 9px }`]).rem == 16
}

test "a token isn't used if a stylesheet empties its name" {
  expect usable_tokens(`.a { --gap: ; margin: 16px }`) == "ink"
}

test "any definition that isn't the token's value is another meaning" {
  value = each("", " ", "/**/", "initial", "0", "16px 16px", "\{}", "var(--other)")
  ending = each("", ";", "!important", "; top: 0")
  around = each("a \{ * }", "@media print \{ a \{ b \{ * } } }", "@keyframes k \{ to \{ * } }")
  expect usable_tokens(around.replace("*", "--gap:{value}{ending}")) == "ink"
  expect usable_tokens(around.replace("*", "--gap:16px{ending}")) == "ink gap"
}

test "a font's name isn't taken for the root's size" {
  expect project_of([`html { font: 10px Gotham Medium }`]) fails stylesheet.Refused { .. }
}

test "in the root's font shorthand, the size alone decides" {
  (size, is_usual) = each(
    ("16px", true),
    ("100%", true),
    ("MEDIUM", true),
    ("10px", false),
    ("62.5%", false),
    ("1vw", false),
    ("x-small", false),
    ("larger", false),
    ("calc(16px + 1vw)", false),
  )

  style = each("", "italic small-caps 400 condensed", "oblique 10deg")
  rest = each(" a", "/16px a", " / 2 Gotham Medium", " Initial Sans, serif")
  source = "html \{ font: {style} {size}{rest} }"
  is_accepted = (project_of([source]).rem == 16) catch stylesheet.Refused(_) { false }
  expect is_accepted == is_usual
}

test "a token's name is known through an escape" {
  expect usable_tokens(each(`a { --g\61p: 0 }`, `@property --ga\p {}`)) == "ink"
}
