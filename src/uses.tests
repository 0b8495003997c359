import ./helpers { project_of }
import ./report

// Lists what may be replaced with its purpose, and then what's skipped with the reason.
fn judged_across(sources: [Str]) -> Text {
  project =
    project_of(sources, ["ink text #333"], `"root_font_size": "16px"`, edits_variables: true)
  usable = project.found.literals.map(each => "{each.purpose.name} {project.text(each.span)}")
  skipped = project.found.skipped.map(
    each => "{project.text(each.span)}: {report.explain(project, each.reason)}"
  )
  (usable + skipped).join("; ")
}

fn judged(declarations: Str) -> Text { judged_across(["a \{ {declarations} }"]) }

test "each value in a variable has the purpose that it would at every use" {
  expect judged("--a: 1px solid #ddd; border: var(--a); outline: var(--a)")
    == "border 1px; border #ddd"
  expect judged("--a: 0 2px #0003; --b: var(--a), 0 0 red; box-shadow: var(--b)")
    == "shadow #0003; shadow red"
  expect judged("--a: red; background: linear-gradient(var(--a), var(--b, tan))")
    == "background red; tan: it's inside a function"
  expect judged("--a: -8px 4px; margin: var(--a)") == "spacing -8px; spacing 4px"
  expect judged("--a: var(--b); --b: var(--a); --b: red; fill: var(--a, none)") == "icon red"
  expect judged(`--a\.5: 2px; --\62: 4px; gap: VAR(--a\.5) var(--b)`) == "spacing 2px; spacing 4px"
}

test "a line height is none, however it gets behind its slash" {
  declarations = each(
    "--a: 14px/20px serif; font: var(--a)",
    "--a: 14px; --b: 20px; font: var(--a) / var(--b) serif",
    "--a: 14px; --b: 20px; --c: var(--b); --d: var(--a)/var(--c) serif; font: var(--d)",
  )

  expect judged(declarations) == "text 14px"
}

test "a value's own obstacle comes before any other reason" {
  (value, expected) = each(
    ("color-mix(in srgb, red, #0000)", "red: it's inside a function"),
    ("-moz-linear-gradient(red)", "red: its declaration is for particular browsers"),
    ("color(display-p3 1 0 0)", "color(display-p3 1 0 0): it may be outside sRGB"),
    ("rgb(1 /**/ 2 3)", "rgb(1 /**/ 2 3): it has a comment inside"),
    ("rgb(1 2 3 / var(--o))", "rgb(1 2 3 / var(--o)): its opacity is a variable"),
  )

  uses = each("", "color: var(--a)", "mask: var(--a)", "color: var(--a); fill: var(--a)")
  expect judged("--a: {value}; {uses}") == expected
}

test "a variable that nothing leads to isn't used" {
  others = each("", "--b: var(--a)", "color: var(--A)", "transition: --a 1s", `content: "var(--a)"`)
  expect judged("--a: red 4px; {others}") == "red: its variable isn't used"
}

test "the first use that can't take a token is named" {
  // It starts at the $.
  (value, use) = each(
    ("4px", `a { width: $var(--a) }`),
    ("4px", `a { margin: calc(2 * $var(--a)) }`),
    ("4px", `a { --b: calc(2 * var(--a)); margin: $var(--b) }`),
    ("4px", `html { font-size: $var(--a) }`),
    ("4px", `a { font: 1em/$var(--a) serif }`),
    ("4px", `@page { margin: $var(--a) }`),
    ("-4px", `a { padding: $var(--a) }`),
    ("red", `a { accent-color: $var(--a) }`),
    ("red", `a { color: var(--b, $var(--a)) }`),
    ("red", `a { color: $var(--a) \9 }`),
    ("red", `a { --b: -webkit-linear-gradient(var(--a)); background: $var(--b) }`),
    ("red", `@container style($--a: red) { a { mask: var(--a) } }`),
    ("red", `@container STYLE((--c: --a) and ($--b)) { a { --b: var(--a) } }`),
    ("red", `@container style(--c: $var(--a)) {}`),
    ("red", `a { --c: if(style($--a): 1; else: 0) }`),
  )

  fit = if value == "red" {
    `a { color: var(--a); fill: var(--a) }`
  } else {
    `a { margin: var(--a) }`
  }

  later = "a \{ --a: {value}; top: var(--a) }"
  expect judged_across([fit, use.replace("$", ""), later])
    == "{value}: its use at 1.css:1:{use.cut('$').0.size + 1} can't take a token"
}

test "several purposes are listed in the order of README.md's table" {
  expect judged("--a: red; fill: var(--a); outline: var(--a); color: var(--a); stroke: var(--a)")
    == "red: its variable has several purposes: text, border, icon"
  expect judged("--a: 4px; border-radius: var(--a); gap: var(--a)")
    == "4px: its variable has several purposes: spacing, radius"
}

test "a size is only listed if some use would list it" {
  expect judged("--a: 4px; --b: calc(2 * 8px); width: var(--a) var(--b)") == ""
  expect judged("--a: calc(2 * 8px); margin: var(--a)") == "8px: it's inside a function"
  expect judged("--a: 0px transparent; border: var(--a); --b: -4px; padding: var(--b)") == ""
}

test "a token's own name is left alone, and so is what's outside the style rules" {
  value = each("#333", "red", "color-mix(in srgb, red, tan)", "rgb(1 2 3 / var(--o))")
  expect judged("--ink: {value}; color: var(--ink)") == ""
  expect judged("--ink: var(--a); --a: red; color: var(--ink)") == "text red"
  expect judged_across([`@property --a { initial-value: red } a { color: var(--a) }`]) == ""
}
