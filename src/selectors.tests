fn innermost(source: Str) -> List<Selector> {
  lists = of_blocks(stylesheet.parse("a.css", copy source.bytes))
  lists[lists.size - 1].flat_map(selector => selector.written_out())
}

fn shown(source: Str) -> Text {
  innermost(source).map(selector => selector.steps.map(show_step).join(" ")).join(", ")
}

fn show_step(step: Step) -> Text {
  "{if step.is_child { ">" } else { "" }}({step.parts.join(" ")})"
}

test "a selector is cut into steps and parts" {
  expect shown(`A.Big:HOVER>#x [y="1,2"], :root * {}`)
    == "(a .Big :hover) >(#x) ([y=1,2]), (html) ()"
  expect shown(`.a:not(.b, .c)/* x */.d {}`) == "(.a :not(.b, .c) .d)"
  expect shown(`ul .a + .b:before {}`) == "(ul) (+.a + .b) >(::before)"
}

test "a nested selector is written out in full" {
  expect shown(`.a, .b { &:hover, > i {} }`) == "(.a :hover), (.b :hover), (.a) >(i), (.b) >(i)"
  expect shown(`.a p { .dark & {} }`) == "(.dark) (.a) (p)"
  expect shown(`.a > p { .b > & {} }`) == "(.b .a) >(p)"
  expect shown(`.a { @media print { b { @media print {} } } }`) == "(.a) (b)"
}

test "specificity is counted where it's plain" {
  expect innermost(`#a .b[c]:hover d::after, :root, :is(a), :not(a) {}`)
      .map(each => each.specificity)
    == [some((1, 3, 2)), some((0, 1, 0)), some((0, 0, 1)), none]
  expect innermost(`.a { & b {} }`)[0].specificity == (0, 1, 1)
  expect innermost(`.a, #b { c {} }`)[0].specificity is none
}

test "alternatives are written out, unless they have ancestors" {
  expect shown(`:is(a, :where(b, i)) > p {}`) == "(a) >(p), (b) >(p), (i) >(p)"
  expect shown(`:is(a, b + i) ~ p {}`) == "(~a ~ p), (~+b ~+ ~i ~ p)"
  expect shown(`a:where(.dark, .dark *), b:is() {}`) == "(.dark a), (:is(.dark *) a), (:is() b)"
  expect shown(`:not(:is(a, b)) {}`) == "(:not(:is(a, b)))"
  expect shown(`a > b { .c:where(&, i) {} }`) == "(a) >(b .c), (i .c)"
}

test ":is() has the highest specificity in its list, and :where() has none" {
  (source, expected) = each(
    (`:is(a, #b, .c.d) p {}`, some((1, 0, 1))),
    (`:is(a, #b > .c) {}`, some((1, 1, 0))),
    (`:where(#a, :not(b)) p {}`, some((0, 0, 1))),
    (`:is(a, :where(#b)) {}`, some((0, 0, 1))),
    (`:is(a, .b) { p {} }`, some((0, 1, 1))),
    (`:is(a, :not(b)) {}`, none),
  )

  for selector in innermost(source) { expect selector.specificity == expected }
}

test "alternatives that multiply out of reach are each still tried" {
  expect innermost(":is(a, b) ".repeat(10) + "\{}").size == 1_024

  many = innermost(":is(a, b, i) ".repeat(40) + "\{}")
  expect many.size == 3
  for level in 0..40 {
    expect Set.of(many.map(each => copy each.steps[level].parts)).size == 3
  }

  expect innermost(":is(".repeat(1_000) + "a" + ")".repeat(1_000) + "\{}").size == 1
}

test "nesting that multiplies out of reach is refused" {
  (opener, depth) =
    each(("a, b \{", 40), ("& & \{", 40), (":is(&, &) \{", 40), ("@media print \{", 65))
  expect innermost(opener.repeat(depth) + "}".repeat(depth)) fails stylesheet.Refused { .. }
}

expect innermost(`html, :root.dark, *, html a, body {}`).map(each => each.styles_root())
  == [true, true, true, false, false]

test "two selectors are read alike just if they mean the same" {
  (latin_acute, latin_grave): (List<u8>, List<u8>) = (['.', 0xe9], ['.', 0xe8])
  texts: List<List<Str>> = [
    [`.a`, `.\61`, `.\000061 `],
    [`.A`],
    [`\.a`, `\2e A`],
    [`.a\:b`, `.a\3A b`],
    [`.a:b`, `.a:B`],
    [`#x`, `#\x`, `#\78`],
    [`[x]`, `[ X ]`],
    [`[x=y]`, `[ X = 'y' ]`, `[x="\79"]`, `[x/**/=y]`],
    [`[x=Y]`],
    [`[x="'y'"]`],
    [`[x~=y]`, `[x ~= "y"]`],
    [`[x=y i]`, `[x="y"I]`],
    [`[x="y i"]`, `[x=y\ i]`],
    [`[x=yi]`],
    [`:not(.a)`, `:NOT(.a)`],
    [`:not(.A)`],
  ]

  var groups = texts.map(group => group.map(text => concat([text])))
  groups += [[latin_acute, concat([".é"]), concat([`.\e9`]), concat([`.\é`])], [latin_grave]]
  read = groups.map(
    group => Set.of(group.map(bytes => {
      copy of_blocks(stylesheet.parse("a.css", concat([bytes, "\{}"])))[0][0].steps
    })).keys()
  )

  for readings in read { expect readings.size == 1 }
  expect Set.of(read).size == groups.size
}
