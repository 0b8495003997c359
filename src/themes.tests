import ./cascade
import ./color { Color }
import ./helpers { in_words, project_of, top_down }
import ./literals { Span }

// Each color is named by the definition that it comes from. One that can't be replaced is in
// brackets.
fn traced_pairs(sources: [Str]) -> Text {
  project = project_of(sources, ["paper background #fff"], edits_variables: true)
  phrases = in_words(cascade.known_pairs(project).pairs, paint => match paint.literal {
    some(at) => project.text(project.found.literals[at].span)
    none => "[{Color.of(paint.rgba).hex()}]"
  })

  Set.of(phrases).into_list().join(", ")
}

const page = `body { color: var(--fg); background: var(--bg) }`
const two_themes = `:root { --fg: #111; --bg: #eee } .dark { --fg: #ddd; --bg: #222 }`

fn pairs_under(definitions: Str) -> Text { traced_pairs(["{definitions} {page}"]) }

test "two rules that each define both variables keep to their own colors" {
  sources: List<Str> = each(
    [two_themes, page],
    [page, two_themes],
    [two_themes, `html { background: var(--bg) } p { color: var(--fg) }`],
    [page, `:root { --fg: #111; --bg: #eee }`, `.dark { --fg: #ddd; --bg: #222 }`],
    [page, `:root { --fg: #111; --bg: #eee; @media print { --fg: #ddd; --bg: #222 } }`],
  )

  expect traced_pairs(sources) == "#111 on #eee, #ddd on #222"
}

test "a rule that defines only one of the two meets every definition of the other" {
  expect pairs_under(two_themes + `.a { --bg: #777 }`)
    == "#111 on #777, #111 on #eee, #ddd on #222, #ddd on #777"
  expect pairs_under(two_themes + `.a { --fg: #777 }`)
    == "#111 on #eee, #777 on #222, #777 on #eee, #ddd on #222"
  expect pairs_under(`:root { --fg: #111 } :root { --bg: #eee } .dark { --fg: #ddd; --bg: #222 }`)
    == "#111 on #222, #111 on #eee, #ddd on #222, #ddd on #eee"
}

test "the two variables may be anywhere in their chains" {
  definitions: Text = each(
    `:root { --a: #111; --b: #eee; --c: #ddd; --d: #222; --fg: var(--a); --bg: var(--b) }`
      + `.dark { --fg: var(--c); --bg: var(--d) }`,
    `:root { --a: #111; --b: #eee; --fg: var(--a); --bg: var(--b) } .dark { --a: #ddd; --b: #222 }`,
    `:root { --a: #111; --bg: #eee } .dark { --a: #ddd; --bg: #222 } * { --fg: var(--a) }`,
    `:root { --fg: #111; --bg: #eee } .dark { --fg: var(--a); --bg: #222 }`
      + `a { --a: var(--b) } b { --b: var(--a) } i { --b: #ddd }`,
  )

  expect pairs_under(definitions) == "#111 on #eee, #ddd on #222"
}

test "a color that two themes lead to meets both of their backgrounds, and no other" {
  shared = `.dusk { --fg: var(--b); --bg: #ccc } * { --a: #111; --b: var(--a) }`
  expect pairs_under(two_themes.replace("#111", "var(--a)") + shared)
    == "#111 on #ccc, #111 on #eee, #ddd on #222"
}

test "a theme whose background is already a token stays apart" {
  expect pairs_under(two_themes.replace("#eee", "var(--paper)"))
    == "#111 on [#ffffff], #ddd on #222"
}

test "a pair that protects a value outside the variables is kept across themes" {
  veiled = `p { color: var(--fg); background: #8888 } body { background: var(--bg) }`
  expect traced_pairs([two_themes + veiled])
    == "#111 on #8888 on #222, #111 on #8888 on #eee, #ddd on #8888 on #222, #ddd on #8888 on #eee"
}

test "routes that double at each step aren't followed one by one" {
  steps = List.filled_by(60, n => {
    "a \{ --v{n}: var(--l{n}) } b \{ --v{n}: var(--r{n}) } i \{ --l{n}: var(--v{n + 1}); --r{n}: var(--v{n + 1}) }"
  })

  expect pairs_under(two_themes.replace("#111", "var(--v0)") + steps.join("") + `u { --v60: #111 }`)
    == "#111 on #eee, #ddd on #222"
}

test "a theme's variables go together inside a color too" {
  channels = `:root { --fg: #111; --c: 238 238 238 } .dark { --fg: #ddd; --c: 34 34 34 }`
    + `* { --bg: rgb(var(--c)) }`
  expect pairs_under(channels) == "#111 on [#eeeeee], #ddd on [#222222]"
  expect pairs_under(channels + `.dusk { --fg: #ccc; --c: 34 34 34 }`)
    == "#111 on [#eeeeee], #ccc on [#222222], #ddd on [#222222]"
  expect pairs_under(channels + `.dusk { --c: 34 34 34 }`)
    == "#111 on [#222222], #111 on [#eeeeee], #ddd on [#222222]"
}

test "a color with more combinations than are tried meets every theme" {
  rules = List.filled_by(15, n => "a \{ --g: {n} } b \{ --b: {n} }").join("")
  themes = `:root { --fg: #111; --r: 0 } .dark { --fg: #ddd; --r: 9 }`
    + `* { --bg: rgb(var(--r) var(--g) var(--b)) }`
  expect not pairs_under(themes + `a { --g: 0; --b: 0 }`).contains("#ddd on [#000000]")
  expect pairs_under(themes + rules).contains("#ddd on [#000000]")
}

test "many themes stay apart in each rule that uses them" {
  themes = List.filled_by(
    12,
    n => ".t{n} \{ --fg: #11{n.hex(1)}; --bg: #ee{n.hex(1)}; --tint: #dd{n.hex(1)} }",
  )
  rules =
    `a { color: var(--fg); background: var(--bg) } b { color: var(--fg); background: var(--bg) }`
      + `i { color: var(--fg); background: var(--tint) }`
  expected = List.filled_by(12, n => "#11N on #ddN, #11N on #eeN".replace("N", n.hex(1)))
  expect traced_pairs([themes.join("") + rules]) == expected.join(", ")
}

// These all meet on one element.
table Target | css: Str {
  root       | ":root"
  body       | "body"
  theme      | "body.dark"
  card       | ".card"
  hovered    | ".card:hover"
  in_card    | ".card p"
}

table Property | css: Str {
  text         | "color"
  background   | "background"
  fg           | "--fg"
  bg           | "--bg"
  veil         | "--veil"
}

table Shade | for_text: Str     | for_background: Str {
  usual     | "#111"            | "#eee"
  inverse   | "#ddd"            | "#222"
  faint     | "#999"            | "#8888"
  variable  | "var(--fg)"       | "var(--bg)"
  other     | "var(--fg, #333)" | "var(--veil)"
}

type File = Int where 0 <= it <= 2
type Declarations = List<(Property, Shade)> where it.size <= 4
type Drawn = List<(File, Target, Declarations)> where it.size <= 8

// The pairs that have a literal outside the variables. Each paint is its color, and where it's
// written if it's such a literal. A pair that only repeats another at a second var() adds nothing.
fn plain_pairs(files: [Text], edits_variables: Bool) -> Set<List<(Text, Span?)>> {
  project = project_of(files.map(file => file[..]), edits_variables: edits_variables)
  all = cascade.known_pairs(project).pairs.map(pair => top_down(pair).map(paint => {
    is_plain = paint.literal is some(at) and project.found.literals[at].span == paint.span
    (Color.of(paint.rgba).hex(), if is_plain { some(paint.span) } else { none })
  }))

  Set.of(all.filter(paints => paints.any(paint => paint.1 is not none)))
}

test "values outside the variables have the same pairs with the option as without" (
  rules: Drawn,
  themes_in: File?,
) {
  var files = List<Text>.filled(3, "")
  if themes_in is some(file) { files[file] = two_themes + page }
  for (file, target, declarations) in rules {
    written = declarations.map(((property, shade)) => {
      "{property.css}: {if property is :text | :fg { shade.for_text } else { shade.for_background }}"
    })

    files[file] += "{target.css} \{ {written.join("; ")} }\n"
  }

  expect plain_pairs(files, edits_variables: true) == plain_pairs(files, edits_variables: false)
}

test "a long chain that a theme overrides at each step makes a short route" {
  var themes = Themes.new()
  for n in 0..50 {
    for theme in 0..2 { themes.add_definition("--v{n}", (0, theme)) }
    themes.add_link("--v{n}", (0, 0), "--v{n + 1}")
  }

  route = themes.routes_from("--v0")["--v50"]
  expect route.size == 2
  for n in 0..50 {
    expect themes.are_apart(route, themes.extended(Map(), "--v{n}", Set.of([(0, 1)])))
  }
}
