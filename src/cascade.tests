// Examples of the pairs that are known. The models are in empty_rules.tests and shown.tests.
import ./helpers { in_words, project_of }

fn pairs_across(sources: [Str]) -> Text {
  project = project_of(sources, ["ink text #333"])
  in_words(known_pairs(project).pairs, paint => project.text(paint.span)).join(", ")
}

fn pairs_in(source: Str) -> Text { pairs_across([source]) }

test "text and a background meet through the cascade" {
  source = each(
    `.a { color: #111; background: url(x.png) #eee }`,
    `.a { color: #111 } .b, .a { background-color: #eee }`,
    `.a { background: #eee } .a > p em { color: #111 }`,
    `.a { background: #eee; &::placeholder { color: #111 } }`,
    `body { background: #eee } .a { color: #111 }`,
  )

  expect pairs_in(source) == "#111 on #eee"
}

test "text that isn't always on its background is on the white page too" {
  source = each(
    `.a { color: #111 } .a:hover { background: #eee }`,
    `.a:focus { color: #111 } .a:hover { background: #eee }`,
    `.a { color: #111 } .b { background: #eee } .a.b { margin: 0 }`,
    `.a { color: #111 } .a p { color: inherit; background: #eee }`,
    `.a:hover { background: #eee } .a p { color: #111; background: none }`,
    `.a { color: #111; @media print { background: #eee } }`,
    `@media print { .a { color: #111 } } @media (width > 1px) { .a { background: #eee } }`,
    `body.light { background: #eee } .a { color: #111 }`,
    `:root { color: #111 } .a { background: #eee }`,
  )

  expect pairs_in(source) == "#111 on #eee, #111 on the page"
}

test "the white page shows through whatever isn't a known color, but gives no text color" {
  background = each("none", "transparent", "url(x.png)", "var(--unknown)")
  expect pairs_in("html \{ background: {background} } a \{ color: #111 }") == "#111 on the page"
  expect pairs_in(`a { background: #eee }`) == ""
}

test "unrelated rules make no pair with each other" {
  expect pairs_in(`.a { color: #111 } .b { background: #eee } .b + p { color: #222 }`)
    == "#111 on the page, #222 on the page"
}

test "the nearest background hides the page's" {
  expect pairs_in(`body { background: #fff } .a { background: #eee } .a p { color: #111 }`)
    == "#111 on #eee"
}

test "a rule that wins the cascade hides the one that loses" {
  button = `.a { color: #111; background: #eee } .a.b { color: #fff; background: #06c }`
  expect pairs_in(button + `.a.b:hover { background: #05b }`)
    == "#111 on #eee, #fff on #05b, #fff on #06c"
  expect pairs_in(`.a { color: #111 !important } .a.b { color: #222; background: #eee }`)
    == "#111 on #eee, #111 on the page, #222 on #eee"
}

test "a dark scheme is paired with its own text" {
  light = `body { background: #fff } a { color: #666 } b { color: #777 }`
  dark = `@media (prefers-color-scheme: dark) { body { background: #000 } a { color: #aaa } }`
  expect pairs_in(light + dark) == "#666 on #fff, #777 on #000, #777 on #fff, #aaa on #000"
}

test "where the winner isn't known, both count" {
  expect pairs_across([`a { background: #eee }`, `a { background: #ddd }`, `a b { color: #111 }`])
    == "#111 on #ddd, #111 on #eee"
  expect pairs_in(`a { color: #111 } @layer x { a.b { color: #222; background: #eee } }`)
    == "#111 on #eee, #111 on the page, #222 on #eee"
}

test "gradients, translucent backgrounds and variables count" {
  expect pairs_in(`a { color: #111; background: linear-gradient(#eee, #ddd) }`)
    == "#111 on #ddd, #111 on #eee"
  expect pairs_in(`a { color: #111; background-image: linear-gradient(#eee, #ddd) }`)
    == "#111 on #ddd, #111 on #eee"
  expect pairs_in(`a { background: #000 } a b { color: #eee; background: #fff2 }`)
    == "#eee on #fff2 on #000"
  expect pairs_in(`a { color: var(--ink); background: #eee }`) == "var(--ink) on #eee"
  expect pairs_in(`b { --x: #eee } a { color: #111; background: var(--x) }`) == "#111 on var(--x)"
}

test "an unreadable pair counts only if it's written in one rule" {
  expect pairs_in(`a { color: #fff; background: #fdfdfd }`) == "#fff on #fdfdfd"
  expect pairs_in(`a { color: #fff; background: #0001 }`) == "#fff on #0001"
  expect pairs_in(`body { background: #fdfdfd } a { color: #fff }`) == ""
  expect pairs_in(`body { background: #fff } a { color: #aaa }`) == "#aaa on #fff"
  expect pairs_in(`body { color: #333 } hr { background: #06c }`) == "#333 on the page"
  expect pairs_in(`html { color: #fdfdfd } a { color: #ddd } b { color: #aaa }`)
    == "#aaa on the page"
}

test "a theme above the body has the specificity that it's written with" {
  themed = `a { color: #111 } .light body { background: #eee }`
  expect pairs_in(themed + `html body { background: #ddd }`) == "#111 on #ddd, #111 on #eee"
  expect pairs_in(themed + `:root body { background: #ddd }`) == "#111 on #ddd"
}

test "a varying color hides what's behind it, unless it can't always be worked out" {
  (definitions, expected) = each(
    (`a { --c: 221 221 221 }`, "#111 on rgb(var(--c))"),
    (`a { --c: 221 221 221 } b { --c: calc(1) 2 3 }`, "#111 on #eee, #111 on rgb(var(--c))"),
    ("", "#111 on #eee"),
  )

  background = each("rgb(var(--c))", "linear-gradient(rgb(var(--c)) 0 100%)")
  page = `body { background: #eee }` + "a \{ color: #111; background: {background} }"
  expect pairs_in(page + definitions) == expected
  expect pairs_across([page, definitions])
    == if definitions.is_empty() { "#111 on #eee" } else { "#111 on #eee, #111 on rgb(var(--c))" }
}

test "only varying colors share out their combinations" {
  themes = List.filled_by(40, n => "b \{ --c: {n} 0 0; --whole: rgb({n} 0 0 / 0.9) }").join("")
  (background, count) = each(("rgb(var(--c) / 0.9)", 40), ("var(--whole)", 40 * 40))
  source = themes + "a, a i \{ background: {background} } a i \{ color: #eee }"
  expect known_pairs(project_of([source])).pairs.size == count
}

test "an ancestor is tried in each of its narrower forms" {
  (form, inner) = each(
    (".dark .a", ".a p"),
    (".a:is(.b)", ".a p"),
    (".b + .a", ".a p + p"),
    (".a.b", ":where(.a, .c) > p"),
    (".a.b", ".a::placeholder"),
    (".a > ul.b", ".a ul a"),
    (".a > .b", ".a > * p"),
    (".a.b", ".list > .a p"),
    (".a.b", "body .a p"),
    ("body.dark", ".dark p"),
    (".dark.blue", ".dark body p"),
    ("li:hover li a", "li:hover a b"),
    (".nav > ul ul", ".nav > ul a"),
    (".nav > ul > li > ul.open", ".nav > ul li a"),
  )

  expect pairs_in("{form} \{ background: #eee } {inner} \{ color: #111 }")
    == "#111 on #eee, #111 on the page"
}

test "a selector that isn't a narrower form of an ancestor makes no pair through it" {
  (other, inner) = each(
    (".a.night", ".a.day p"),
    (".night .a", ".day .a p"),
    (".a", ".list > * p"),
    (".list .a.b", ".list > .a p"),
    (".dark", ".a p"),
    (".a .b", ".a p"),
    (".a.b::before", ".a p"),
    (".a.b", ".a + p"),
    (".a", "::selection"),
    (".a", "* body p"),
    (".a.dark", "html.dark body p"),
    (".nav > ul ul", ".nav > ul > a"),
    (".nav ol ul", ".nav > ul a"),
    (".nav > ul ol", ".nav > ul a"),
  )

  expect pairs_in("{other} \{ background: #eee } {inner} \{ color: #111 }") == "#111 on the page"
}

test "a narrower form counts in nested rules and under media queries" {
  source = each(
    `.a { .dark & { background: #eee } p { color: #111 } }`,
    `@media print { .a.b { background: #eee } } .a p { color: #111 }`,
    `@media print { .a.b { background: #eee } } @media (width > 1px) { .a p { color: #111 } }`,
  )

  expect pairs_in(source) == "#111 on #eee, #111 on the page"
}

test "a rival that doesn't always win leaves text to meet a background that needs another state" {
  rival = each(
    `a:focus { color: #222 }`,
    `@media print { a { color: #222 } }`,
    `@media (width > 9px) { .list { color: #222 } }`,
  )

  source = `a:hover { color: #111 } @media print { .card { background: #eee } } .list .card a {}`
  expect pairs_in(source + rival)
    == "#111 on #eee, #111 on the page, #222 on #eee, #222 on the page"
}

test "the eight nearest text colors that need a state meet a background that needs another" {
  states = List.filled_by(8, n => "a:nth-child({n}) \{ color: #11{n} }").join("")
  source = `@media (width > 9px) { .list { color: #222 } } .list .card a {}`
    + `@media print { .card { background: #eee } }`
  expect pairs_in(source).contains("#222 on #eee")
  expect pairs_in(source + states).count("on #eee") == 8
  expect not pairs_in(source + states).contains("#222 on #eee")
}

test "a theme's text meets its translucent background on another theme's" {
  source = `li.card li:hover { color: #110 } html.dark { background: #dd18 }`
    + `body.dark li:hover { color: #112; background: #dd28 }`
  expect pairs_in(source).contains("#112 on #dd28 on #dd18")
}

test "a rule hides a pair from the file of its text or of its background, and from no other" {
  (text, background) = (`.card p { color: #111 }`, `.card { background: #eee }`)
  hider = each(`* { color: #222 !important }`, `p { background: #ddd }`, `p { background: #ddd8 }`)
  expect pairs_across([text, background, hider]).contains("#111 on #eee")
  expect not pairs_across([text + hider, background]).contains("#111 on #eee")
  expect not pairs_across([text, background + hider]).contains("#111 on #eee")
}

test "what one stylesheet reveals, another doesn't hide" {
  source = `body { background: #eee } .card { background: #ddd } .card p { color: #111 }`
  (plain, print) = (`.card { background: none !important }`, `* { color: #222 !important }`)
  expect pairs_across([source, plain, print]).contains("#111 on #eee")
  expect not pairs_across([source, plain + print]).contains("#111 on #eee")
}

test "text on another file's background stays off the white page where that file overrides it" {
  theme = `body { background: #eee } a:hover, .nav a { color: #222 }`
  expect pairs_across([`a { color: #111 }`, theme]) == "#111 on #eee, #222 on #eee"
}

test "text that's too faint to show on another file's background stays on the white page" {
  expect pairs_across([`a { color: #111 }`, `body { background: #000 }`]) == "#111 on the page"
}

test "a variable may be undefined, unless it's a token or a file of the pair defines it" {
  (page, card) = (`body { background: #eee }`, `a { color: #111; background: var(--x) }`)
  definition = `html { --x: #ddd }`
  expect pairs_across([page, card, definition]) == "#111 on #eee, #111 on var(--x)"
  expect pairs_across([page + definition, card]) == "#111 on var(--x)"
  expect pairs_across([card, definition]) == "#111 on var(--x)"
  expect pairs_across([page, card + `html { --x: var(--y) }`, `html { --y: #ddd }`])
    == "#111 on #eee, #111 on var(--x)"
  expect pairs_across([page, card.replace("--x", "--ink"), `html { --ink: #333 }`])
    == "#111 on var(--ink)"
}

test "a minified color is a background too" {
  expect pairs_in(`a{color:#111;background:oklch(90%0 0)}`) == "#111 on oklch(90%0 0)"
}

test "a translucent gradient lies on the one that's listed after it" {
  expect pairs_in(`a { color: #fff } a { background: conic-gradient(#fff6), conic-gradient(#000) }`)
    == "#fff on #fff6 on #000"
}

test "a gradient in a variable isn't hidden by a background color" {
  source = `a { --g: linear-gradient(#ddd 0 100%); background: var(--g) }`
    + `a.b { background-color: #eee } a.b i { color: #111 }`
  expect pairs_in(source) == "#111 on var(--g)"
}

test "a gradient that's drawn as an underline doesn't hide the page" {
  source = `body { background: #eee } a { color: #111 }`
    + `a { background: linear-gradient(#ddd 0 0) no-repeat 0 100% / 100% 1px }`
  expect pairs_in(source) == "#111 on #ddd, #111 on #eee"
}

test "a variable that's none in one theme shows the page there" {
  source = `body { background: #eee; --bg: none } .boxed { --bg: #ddd }`
    + `a { color: #111; background: var(--bg) }`
  expect pairs_in(source) == "#111 on #eee, #111 on var(--bg)"
}

test "a registered variable has its initial value" {
  source = `@property --bg { syntax: "<color>"; inherits: true; initial-value: #eee }`
  expect pairs_in(source + `a { color: #111; background: var(--bg) }`) == "#111 on var(--bg)"
}

test "all: unset takes a button's background away" {
  source = `body { background: #eee } button { background: #ddd }`
    + `.bar button { all: unset; color: #111 }`
  expect pairs_in(source) == "#111 on #eee"
}

test "a rule that only seems to win hides no pair" {
  source = each(
    `@layer { a.b { color: #222 } } @layer { a { color: #111 } }`,
    `@scope (.card) { a { color: #111 } } a { color: #222 }`,
    `a { color: #111 } a { color: #222 \9 }`,
  )

  expect pairs_in(source + `.card a.b { background: #eee }`).contains("#111 on #eee")
}

test "& is its parent's element wherever it's written" {
  source = each(
    `p.x { background: #eee } .a p { .x& { color: #111 } }`,
    `.x { background: #eee } .a { background: #ddd; p { .x > & { color: #111 } } }`,
    `body { background: #eee } .a { background: #ddd; p:has(&) { color: #111 } }`,
  )

  expect pairs_in(source) == "#111 on #eee"
}

test "the root of a scope is an ancestor of its rules" {
  expect pairs_in(`.card { background: #eee } @scope (.card) { p { color: #111 } }`)
    == "#111 on #eee"
}

test "two spellings of a selector meet" {
  (one, other) = each((`[data-x = y]`, `[data-x=y]`), (`.md\:a`, `.md\3a a`))
  expect pairs_in("{one} \{ background: #eee } {other} \{ color: #111 }") == "#111 on #eee"
}

test "a selector meets one that it implies" {
  (wide, narrow) = each(("a[href]", "a[href=x]"), ("h1 ~ p", "h1 + p"), ("body", "html > .app p"))
  expect pairs_in("{wide} \{ background: #eee } {narrow} \{ color: #111 }") == "#111 on #eee"
}

test "text in a card is in one of the card's children" {
  expect pairs_in(`.card > * { background: #eee } .card p { color: #111 }`).contains("#111 on #eee")
}

test "a stylesheet that's absent reveals nothing, however many of its rules would" {
  source = `p { color: var(--x); background: #ddd } body { color: #222 }`
  definition = `html { --x: #111 }`
  plain = `* { color: inherit !important } @layer a { p { color: inherit !important } }`
  expect pairs_across([source, plain + definition, definition]).contains("#222 on #ddd")
}

test "a bare placeholder is on its field's background" {
  expect pairs_in(`input { background: #000 } ::placeholder { color: #757575 }`)
    == "#757575 on #000, #757575 on the page"
}
