// Lists each declaration after the preludes of the blocks around it.
fn outline(source: Str) -> List<Text> {
  sheet = parse("a.css", copy source.bytes) catch e { return [e.message] }
  sheet.declarations.map(declaration => {
    var line = "{declaration.property}={sheet.tidy(declaration.value)}"
    if declaration.is_important { line += " (important)" }
    if not sheet.blocks[declaration.block].is_style { line += " (no style)" }

    var block: Size? = declaration.block
    while block is some(current) {
      line = "{sheet.tidy(sheet.blocks[current].prelude)} | {line}"
      block = sheet.blocks[current].parent
    }

    line
  })
}

test "declarations are found in rules, at-rules and nested rules" {
  expect outline(`@import "a;b"; a { COLOR : red; ; margin: 0 /* x */ 1px ! IMPORTANT }`)
    == ["a | color=red", "a | margin=0 1px (important)"]
  expect outline(`@media (color: 8) { a { b:hover { top: 0 } left: 0 } } c { top: 1px }`)
    == ["@media (color: 8) | a | b:hover | top=0", "@media (color: 8) | a | left=0", "c | top=1px"]
}

test "punctuation inside a value doesn't end it" {
  expect outline(`a { b: url(;}) ";" f(;); --Set: { color: red }; c: d }`)
    == [`a | b=url(;}) ";" f(;)`, `a | --Set={ color: red }`, "a | c=d"]
}

test "what isn't a declaration is passed over" {
  expect outline(`color: red; a { *color: red; color; color: ; @apply b; top: 0 } {} d`)
    == ["a | top=0"]
}

test "only some at-rules hold styles" {
  expect outline(`@font-face { color: red } @keyframes k { to { color: red } } @x { a { b: c } }`)
    == [
      "@font-face | color=red (no style)",
      "@keyframes k | to | color=red",
      "@x | a | b=c (no style)",
    ]
}

expect outline("a \{\n  b: 'c }") == ["a.css:2:6: this string is never closed"]
expect outline("") == []
