import ./helpers { project_of }
import ./report

// Lists what may be replaced with its purpose, and then what's skipped with the reason.
fn judged_across(sources: [Str]) -> Text {
  project =
    project_of(sources, ["ink text #333"], `"root_font_size": "16px"`, edits_variables: true)
  usable = project.found.literals.map(each => "{each.purpose.name} {project.text(each.span)}")
  skipped = project.found.skipped.map(
    each => "{project.text(each.span)}: {report.explain(project, each.reason)}"
  )
  (usable + skipped).join("; ")
}

fn judged(declarations: Str) -> Text { judged_across(["a \{ {declarations} }"]) }

test "each value in a variable has the purpose that it would at every use" {
  expect judged("--a: 1px solid #ddd; border: var(--a); outline: var(--a)")
    == "border 1px; border #ddd"
  expect judged("--a: 0 2px #0003; --b: var(--a), 0 0 red; box-shadow: var(--b)")
    == "shadow #0003; shadow red"
  expect judged("--a: red; background: linear-gradient(var(--a), var(--b, tan))")
    == "background red; tan: it's inside a function"
  expect judged("--a: -8px 4px; margin: var(--a)") == "spacing -8px; spacing 4px"
  expect judged("--a: var(--b); --b: var(--a); --b: red; fill: var(--a, none)") == "icon red"
  expect judged(`--a\.5: 2px; --\62: 4px; gap: VAR(--a\.5) var(--b)`) == "spacing 2px; spacing 4px"
}

test "a line height is none, however it gets behind its slash" {
  declarations = each(
    "--a: 14px/20px serif; font: var(--a)",
    "--a: 14px; --b: 20px; font: var(--a) / var(--b) serif",
    "--a: 14px; --b: 20px; --c: var(--b); --d: var(--a)/var(--c) serif; font: var(--d)",
  )

  expect judged(declarations) == "text 14px"
}

test "a value's own obstacle comes before any other reason" {
  (value, expected) = each(
    ("color-mix(in srgb, red, #0000)", "red: it's inside a function"),
    ("-moz-linear-gradient(red)", "red: its declaration is for particular browsers"),
    ("color(display-p3 1 0 0)", "color(display-p3 1 0 0): it may be outside sRGB"),
    ("rgb(1 /**/ 2 3)", "rgb(1 /**/ 2 3): it has a comment inside"),
    ("rgb(1 2 3 / var(--o))", "rgb(1 2 3 / var(--o)): its opacity is a variable"),
  )

  uses = each("", "color: var(--a)", "mask: var(--a)", "color: var(--a); fill: var(--a)")
  expect judged("--a: {value}; {uses}") == expected
}

test "a variable that nothing leads to isn't used" {
  others = each("", "--b: var(--a)", "color: var(--A)", "transition: --a 1s", `content: "var(--a)"`)
  expect judged("--a: red 4px; {others}") == "red: its variable isn't used"
}

test "the first use that can't take a token is named" {
  // It starts at the $.
  (value, use) = each(
    ("4px", `a { width: $var(--a) }`),
    ("4px", `a { margin: calc(2 * $var(--a)) }`),
    ("4px", `a { --b: calc(2 * var(--a)); margin: $var(--b) }`),
    ("4px", `html { font-size: $var(--a) }`),
    ("4px", `a { font: 1em/$var(--a) serif }`),
    ("4px", `@page { margin: $var(--a) }`),
    ("-4px", `a { padding: $var(--a) }`),
    ("red", `a { accent-color: $var(--a) }`),
    ("red", `a { color: var(--b, $var(--a)) }`),
    ("red", `a { color: $var(--a) \9 }`),
    ("red", `a { --b: -webkit-linear-gradient(var(--a)); background: $var(--b) }`),
    ("red", `@container style($--a: red) { a { mask: var(--a) } }`),
    ("red", `@container STYLE((--c: --a) and ($--b)) { a { --b: var(--a) } }`),
    ("red", `@container style(--c: $var(--a)) {}`),
    ("red", `a { --c: if(style($--a): 1; else: 0) }`),
  )

  fit = if value == "red" {
    `a { color: var(--a); fill: var(--a) }`
  } else {
    `a { margin: var(--a) }`
  }

  later = "a \{ --a: {value}; top: var(--a) }"
  expect judged_across([fit, use.replace("$", ""), later])
    == "{value}: its use at 1.css:1:{use.cut('$').0.size + 1} can't take a token"
}

test "several purposes are listed in the order of README.md's table" {
  expect judged("--a: red; fill: var(--a); outline: var(--a); color: var(--a); stroke: var(--a)")
    == "red: its variable has several purposes: text, border, icon"
  expect judged("--a: 4px; border-radius: var(--a); gap: var(--a)")
    == "4px: its variable has several purposes: spacing, radius"
}

test "a size is only listed if some use would list it" {
  expect judged("--a: 4px; --b: calc(2 * 8px); width: var(--a) var(--b)") == ""
  expect judged("--a: calc(2 * 8px); margin: var(--a)") == "8px: it's inside a function"
  expect judged("--a: 0px transparent; border: var(--a); --b: -4px; padding: var(--b)") == ""
}

test "a token's own name is left alone, and so is what's outside the style rules" {
  value = each("#333", "red", "color-mix(in srgb, red, tan)", "rgb(1 2 3 / var(--o))")
  expect judged("--ink: {value}; color: var(--ink)") == ""
  expect judged("--ink: var(--a); --a: red; color: var(--ink)") == "text red"
  expect judged_across([`@property --a { initial-value: red } a { color: var(--a) }`]) == ""
}

// A slow model: it writes each value out at each use, and asks what the program does there without
// --variables. A value or a var() goes at the $.
table Wrapping | css: Str {
  bare         | "$"
  last         | "solid $"
  slashed      | "1em/$"
  calculated   | "calc(2 * $)"
  gradient     | "linear-gradient($, #0000)"
  fallback     | "var(--unset, $)"
  hack         | `$ \9`
}

table Target | css: Str {
  text       | `a { color: $ }`
  caret      | `a { caret-color: $ }`
  paper      | `a { background: $ }`
  border     | `a { border: $ }`
  margin     | `a { margin: $ }`
  padding    | `a { padding: $ }`
  font       | `a { font: $ }`
  filter     | `a { filter: $ }`
  width      | `a { width: $ }`
  root       | `html { font-size: $ }`
  page       | `@page { margin: $ }`
}

type Name = Int where 0 <= it <= 2
type Written = color | size | negative

data Chain { from: Name, to: Name, wrapping: Wrapping? }
data Site { target: Target, name: Name, wrapping: Wrapping? }
type Chains = List<Chain> where it.size <= 4
type Sites = List<Site> where it.size <= 3

fn wrapped(wrapping: Wrapping?, inner: Str) -> Text { (wrapping?.css else "$").replace("$", inner) }

// The ways to write out a variable as far as `value`, which is in --v0.
fn expansions(name: Name, value: Str, chains: [Chain], depth: Int) -> Set<Text> {
  var all = Set<Text>()
  if name == 0 { all.add(value) }
  for chain in chains {
    if chain.from != name or depth == 0 { continue }
    for inner in expansions(chain.to, value, chains, depth - 1) {
      all.add(wrapped(chain.wrapping, inner))
    }
  }

  all
}

fn expect_as_written_out(written: Written, wrapping: Wrapping?, chains: [Chain], sites: [Site]) {
  value = match written {
    :color => "red"
    :size => "4px"
    :negative => "-4px"
  }

  definition = wrapped(wrapping, value)
  var purposes = Set<Text>(), unfit: Text? = none, is_listed = written is :color, rules = ""
  for n, site in sites {
    template = site.target.css.replace("$", wrapped(site.wrapping, "$"))
    rules += template.replace("$", "var(--v{site.name})") + "\n"
    for text in expansions(site.name, definition, chains, 5) {
      found = project_of([template.replace("$", text)], settings: `"root_font_size": "16px"`).found
      is_listed = is_listed or found.literals.size + found.skipped.size > 0
      match found.literals.first() {
        some(literal) => _ = purposes.add(literal.purpose.name)
        none => unfit = unfit else "1.css:{n + 1}:{template.cut('$').0.size + 1}"
      }
    }
  }

  in_order = "text background border spacing".words().filter(purpose => purposes.has(purpose))
  expected: Text = if not is_listed {
    ""
  } else if wrapping is some(:hack) {
    "{value}: its declaration is for particular browsers"
  } else if wrapping is some(:calculated | :fallback) {
    "{value}: it's inside a function"
  } else if unfit is some(place) {
    "{value}: its use at {place} can't take a token"
  } else {
    match in_order.size {
      0 => "{value}: its variable isn't used"
      1 => "{in_order[0]} {value}"
      else => "{value}: its variable has several purposes: {in_order.join(", ")}"
    }
  }

  links = chains.map(chain => "--v{chain.from}: {wrapped(chain.wrapping, "var(--v{chain.to})")};")
  expect judged_across(["a \{ {links.join(" ")} --v0: {definition} }", rules]) == expected
}

test "a value is judged as if it were written out at each use" (
  written: Written,
  wrapping: Wrapping?,
  chains: Chains,
  sites: Sites,
) {
  expect_as_written_out(written, wrapping, chains, sites)
}

test "that holds in every property, through every wrapping at each of two steps" {
  site = Site { target: each(Target.all), name: 1, wrapping: each(Wrapping.all) }
  chain = Chain { from: 1, to: 0, wrapping: each(Wrapping.all) }
  for written in Written.all { expect_as_written_out(written, none, [chain], [site]) }
}
