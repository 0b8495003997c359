fn innermost(source: Str) -> List<Selector> {
  lists = of_blocks(stylesheet.parse("a.css", copy source.bytes))
  copy lists[lists.size - 1]
}

fn shown(source: Str) -> Text {
  innermost(source).map(selector => selector.steps.map(show_step).join(" ")).join(", ")
}

fn show_step(step: Step) -> Text {
  "{if step.is_child { ">" } else { "" }}({step.parts.join(" ")})"
}

test "a selector is cut into steps and parts" {
  expect shown(`A.Big:HOVER>#x [y="1,2"], :root * {}`)
    == "(a .Big :hover) >(#x) ([y=1,2]), (html) ()"
  expect shown(`.a:not(.b, .c)/* x */.d {}`) == "(.a :not(.b, .c) .d)"
  expect shown(`ul .a + .b:before {}`) == "(ul) (+.a + .b) >(::before)"
}

test "a nested selector is written out in full" {
  expect shown(`.a, .b { &:hover, > i {} }`) == "(.a :hover), (.b :hover), (.a) >(i), (.b) >(i)"
  expect shown(`.a p { .dark & {} }`) == "(.dark) (.a) (p)"
  expect shown(`.a { @media print { b { @media print {} } } }`) == "(.a) (b)"
}

test "specificity is counted where it's plain" {
  expect innermost(`#a .b[c]:hover d::after, :root, :is(a) {}`).map(each => each.specificity)
    == [some((1, 3, 2)), some((0, 1, 0)), none]
  expect innermost(`.a { & b {} }`)[0].specificity == (0, 1, 1)
  expect innermost(`.a, #b { c {} }`)[0].specificity is none
}

test "nesting that multiplies out of reach is refused" {
  (opener, depth) = each(("a, b \{", 40), ("& & \{", 40), ("@media print \{", 65))
  expect innermost(opener.repeat(depth) + "}".repeat(depth)) fails stylesheet.Refused { .. }
}

expect innermost(`html, :root.dark, *, html a, body {}`).map(each => each.styles_root())
  == [true, true, true, false, false]
