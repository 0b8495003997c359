// Writes a generated stylesheet in two ways that a browser shows alike, and expects the same pairs
// from both.
import ./cascade
import ./color { Color }
import ./helpers { project_of, top_down }

table Shade | channels: Str | opacity: Str {
  black     | "0 0 0"       | "1"
  gray      | "118 118 118" | "1"
  silver    | "170 170 170" | "1"
  snow      | "253 253 253" | "1"
  smoke     | "20 20 20"    | "0.5"
  clear     | "9 9 9"       | "0"
}

fn Shade.css(self) -> Text { "rgb({@channels} / {@opacity})" }

// What a selector asks for below the body.
table Target | css: Str {
  body       | ""
  card       | ".card"
  hovered    | ".card:hover"
  paragraph  | "p"
  in_card    | ".card p"
}

data Rule { target: Target, ink: Shade?, paper: Shade? }

// A longer list only repeats what these few names can say.
type Rules = List<Rule> where it.size <= 8

fn Rule.css(self, selector: Str) -> Text {
  ink = @ink.map(shade => "color: {shade.css()};") else ""
  paper = @paper.map(shade => "background: {shade.css()}") else ""
  "{selector} \{ {ink} {paper} }\n"
}

// Each pair's colors, from the top down. No shade is white, so white is always the page's.
fn pairs_in(source: Str) -> List<Text> {
  pairs = cascade.known_pairs(project_of([source])).pairs.map(pair => {
    colors = top_down(pair).map(paint => Color.of(paint.rgba).hex())
    colors.filter(hex => hex != "#ffffff").join(" ")
  })

  Set.of(pairs).keys().sorted()
}

test "a page is judged as if html had a white background" (rules: Rules, for_print: Rules) {
  source = rules.map(rule => rule.css("body {rule.target.css}")).join("")
    + for_print.map(rule => "@media print \{ {rule.css("body {rule.target.css}")} }").join("")
  expect pairs_in(source) == pairs_in(`html { --page: #fff; background: var(--page) }` + source)
}

table Theme | css: Str {
  plain     | ""
  class     | ".dark"
  attribute | "[data-theme=light]"
  both      | ".dark[data-theme=light]"
  negated   | ":not(.dark)"
}

// Naming html in every rule adds the same to each one's specificity.
test "what's asked of the body's ancestor is asked of html" (rules: List<(Theme, Bool, Rule)>) {
  var implied = "", named = ""
  for (theme, is_child, rule) in rules.first_items(8) {
    combinator = if is_child { ">" } else { "" }
    implied += rule.css("*{theme.css} {combinator} body {rule.target.css}")
    named += rule.css("html{theme.css} body {rule.target.css}")
  }

  expect pairs_in(implied) == pairs_in(named)
}

type Indirection = channels | opacity | both | fallback | alias | through_color | in_fallback

// Writes the shade by way of variables whose names start with `name`, and then defines them.
fn Shade.indirect(self, how: Indirection, name: Str) -> Text {
  use = match how {
    :channels => "rgb(var({name}-rgb) / {@opacity})"
    :opacity => "RGB({@channels}/VAR({name}-o))"
    :both => "rgba(var({name}-commas),var({name}-o))"
    :fallback => "rgba(var(--unset, {@channels.replace(" ", ",")}), var(--unset, var({name}-o)))"
    :alias => "rgb(var({name}-all))"
    :through_color => "var({name})"
    :in_fallback => "var(--unset, rgb(var({name}-all)))"
  }

  "{use}; {name}-rgb: {@channels}; {name}-commas: {@channels.replace(" ", ", /**/ ")}; "
    + "{name}-o: {@opacity} !important; {name}-all: var({name}-rgb) / var({name}-o); "
    + "{name}: rgb(var({name}-all))"
}

test "a color counts the same whichever part of it is in a variable" (
  rules: Rules,
  varying: List<(Target, Bool, Shade, Indirection)>,
) {
  var in_part = rules.map(rule => rule.css("body {rule.target.css}")).join("")
  var whole = copy in_part
  for position, (target, is_text, shade, how) in varying.first_items(4) {
    start = "body {target.css} \{ {if is_text { "color" } else { "background" }}:"
    in_part += "{start} {shade.indirect(how, "--v{position}")} }"
    whole += "{start} var(--v{position}); --v{position}: {shade.css()} }"
  }

  expect pairs_in(in_part) == pairs_in(whole)
}

test "every definition of the channels counts with every one of the opacity" (
  rules: Rules,
  shades: List<Shade>,
) {
  var in_part = `.card { background: rgb(var(--c) / var(--o)) }`
  var whole = `.card { background: var(--v) }`
  for shade in shades {
    in_part += "i \{ --c: {shade.channels}; --o: {shade.opacity} }"
    for other in shades {
      whole += "i \{ --v: rgb({shade.channels} / {other.opacity}) }"
    }
  }

  others = rules.map(rule => rule.css("body {rule.target.css}")).join("")
  expect pairs_in(in_part + others) == pairs_in(whole + others)
}

// Each has the specificity of one class.
table Name | css: Str {
  card     | ".card"
  panel    | ".panel"
  hovered  | ":hover"
  root     | ":root"
}

// The ways to join two names.
table Link  | css: Str {
  same      | ""
  inside    | " "
  child     | " > "
  sibling   | " + "
  over_body | " body "
}

type Names = List<Name> where 1 <= it.size <= 3
type Grouping = listed | doubled | nested | parent_inside

data Grouped { first: Names, link: Link, second: Names, how: Grouping, rule: Rule }

test "alternatives make the pairs that they would if they were written out" (rules: List<Grouped>) {
  var grouped = "", written_out = ""
  for Grouped { first, link, second, how, rule } in rules.first_items(6) {
    (outer, inner) =
      (first.map(name => name.css).join(", "), second.map(name => name.css).join(","))
    grouped += match how {
      :listed => rule.css(":is({outer}){link.css}:IS( {inner} )")
      :doubled => rule.css(":is({first[0].css}, :where({outer})){link.css}:is(:is({inner}))")
      :nested => ":is({outer}) \{ {rule.css("&{link.css}:is({inner})")} }"
      :parent_inside => ":is({outer}) \{ {rule.css(":is(&){link.css}:is({inner})")} }"
    }

    list = first.flat_map(one => second.map(other => "{one.css}{link.css}{other.css}"))
    written_out += rule.css(list.join(", "))
    if how is :nested | :parent_inside { written_out += "{outer} \{}" }
  }

  expect pairs_in(grouped) == pairs_in(written_out)
}

// The rules all tie on specificity either way.
test ":where() adds nothing to a selector's specificity" (rules: List<(Names, Bool, Rule)>) {
  var grouped = "", written_out = ""
  for (names, is_repeated, rule) in rules.first_items(6) {
    list = names.map(name => name.css.repeat(if is_repeated { 2 } else { 1 })).join(", ")
    grouped += rule.css(":where({list}) {rule.target.css}")
    written_out += rule.css(names.map(name => "{name.css} {rule.target.css}").join(", "))
  }

  expect pairs_in(grouped) == pairs_in(written_out)
}

test "a repeated alternative doesn't crowd out another rule's background" {
  rest = `:root body :hover { background: #aaa } .card {} .card:hover { color: #767676; background: #1118 }`
    + `:hover:root { background: #2228 }`
  repeated = `:is(.card, :where(.card, .card, .card)) + :is(:root, :root) { background: #fdfdfd }`
  expect pairs_in(repeated + rest) == pairs_in(`.card + :root { background: #fdfdfd }` + rest)
}

test "a color counts the same however its channels are kept apart" {
  spaced = each("rgb(90% 80% 70%)", "hsl(9 +8% 70% / 60%)", "lab(90% -8% +7%)", "oklch(90% 8% .7)")
  written = spaced.replace(" ", each("", "/**/", "\r\n\t"))
  rule = each(`a { color: #111; background: * }`, `a { color: #111; background: var(--a); --a: * }`)
  expect pairs_in(rule.replace("*", written)) == pairs_in(rule.replace("*", spaced))
}

test "an initial value counts as a definition on the root does" {
  shade = each(Shade.all)
  (value, use) = each((shade.css(), "var(--a)"), ("{shade.channels}", "rgb(var(--a))"))
  rules = "a \{ color: #767676; background: {use} } b \{ color: {use}; background: #767676 }"
  expect pairs_in("@property --a \{ syntax: '*'; inherits: true; initial-value: {value} }" + rules)
    == pairs_in(":root \{ --a: {value} }" + rules)
}

test "all resets whichever colors its rule doesn't go on to set" (rules: List<(Rule, Bool)>) {
  var short = "", long = ""
  for (rule, is_reset) in rules.first_items(8) {
    css = rule.css("body {rule.target.css}")
    ink = if is_reset and rule.ink is none { "color: unset;" } else { "" }
    paper = if is_reset and rule.paper is none { "background: unset;" } else { "" }
    short += css.replace("\{", if is_reset { "\{ all: unset;" } else { "\{" })
    long += css.replace("\{", "\{ {ink} {paper}")
  }

  expect pairs_in(short) == pairs_in(long)
}

table Scoped | css: Str              | unscoped: Str {
  root       | ":scope"              | ".panel"
  ampersand  | "&"                   | ":where(.panel)"
  hovered    | ":scope:hover"        | ".panel:hover"
  inside     | "p"                   | ":where(.panel) p"
  child      | "> p"                 | ":where(.panel) > p"
  below_root | ":SCOPE p"            | ".panel p"
  themed     | ".dark :is(:scope) p" | ".dark .panel p"
}

// A lower limit may leave an element out, as a media query may.
test "a scope makes the pairs that its rules would with the root written out" (
  rules: List<(Scoped, Rule)>,
) {
  (limit, around) = each(("", "%"), ("to (.slot)", "@media print \{ % }"))
  scoped = rules.first_items(6).map(((selector, rule)) => rule.css(selector.css)).join("")
  unscoped = rules.first_items(6).map(((selector, rule)) => rule.css(selector.unscoped)).join("")
  expect pairs_in("@scope (.panel) {limit} \{ & \{ font-size: 9px } {scoped} }")
    == pairs_in(around.replace("%", `.panel { font-size: 9px }` + unscoped))
}

// The declarations go at the %.
table Occasion | css: Str                                     | at_rest: Str {
  state        | `.card p:hover { % }`                        | ".card p"
  position     | `.card:first-child > p:not(.a) { % }`        | ".card > p"
  nested       | `.card { p { &:is(:hover, :focus) { % } } }` | ".card p"
  sibling      | `.card input:checked + p { % }`              | ".card input + p"
  unnamed      | `:not(.a) > .card p { % }`                   | ".card p"
  body_theme   | `body.dark > .card p { % }`                  | "body > .card p"
  html_theme   | `[data-theme=dark] body .card p { % }`       | ".card p"
  medium       | `@media print { .card p { % } }`             | ".card p"
  feature      | `@supports (top: 0) { @container (width > 9px) { .card p { % } } }` | ".card p"
  scope        | `@scope (.card) to (.slot) { p { % } }`      | ".card p"
  field        | `.card :focus::placeholder { % }`            | ".card ::placeholder"
}

// These say nothing of what's inside what.
table Single | css: Str {
  body       | "body"
  card       | ".card"
  selected   | ".card.on"
  hovered    | ".card:hover"
  paragraph  | "p"
  focused    | "p:focus"
  field      | "input"
}

test "the empty rule for an element at rest adds no pair, whatever its occasional rule sets" (
  singles: List<(Single, Rule)>,
  occasional: Rule,
) {
  occasion = each(Occasion.all)
  source = singles.first_items(6).map(((single, rule)) => rule.css(single.css)).join("")
    + occasion.css.replace("\{ % }", occasional.css(""))
  expect pairs_in(source) == pairs_in("{source} {occasion.at_rest} \{}")
}

table Field | css: Str {
  input     | "input"
  textarea  | "textarea"
  focused   | "input:focus"
  invalid   | "textarea.invalid"
  themed    | ".dark input"
  in_form   | "form > input"
  form      | "form"
  select    | "select"
  own_hint  | "input::placeholder"
}

// The field's tag would go at the @.
table Hint | css: Str {
  bare     | "@::placeholder"
  starred  | "@*::PLACEHOLDER"
  in_form  | "form @::placeholder"
  child    | "form > @::placeholder"
}

test "a bare placeholder makes the pairs that empty rules for its two fields would" (
  fields: List<(Field, Rule)>,
  hints: List<(Hint, Bool, Rule)>,
) {
  var source = fields.first_items(6).map(((field, rule)) => rule.css(field.css)).join("")
  var empty = ""
  for (hint, is_for_print, rule) in hints.first_items(3) {
    around = if is_for_print { "@media print \{ % }" } else { "%" }
    source += around.replace("%", rule.css(hint.css.replace("@", "")))
    for tag in ["input", "textarea"] {
      empty += around.replace("%", "{hint.css.replace("*", "").replace("@", tag)} \{}")
    }
  }

  // Any other pseudo-element gets just what the empty rules give it.
  expect pairs_in(source)
    == pairs_in((source + empty).lower_ascii().replace("placeholder", "marker"))
}
