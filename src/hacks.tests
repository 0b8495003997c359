test "each matter counts just its own signs" {
  (source, expected) = each(
    (`a { color: var(--a) }`, ""),
    (`a { color: red \9 }`, "editing substituting hiding sizing_root"),
    (`a { color: var(--a\.5) }`, "editing hiding sizing_root"),
    (`_:-ms-lang(x), a { b { color: red } }`, "hiding defining"),
  )

  sheet = stylesheet.parse("a.css", copy source.bytes)
  counting = Matter.all.filter(matter => Hacks.of(sheet, matter).are_in(sheet.declarations[0]))
  expect counting.map(matter => matter.name).join(" ") == expected
}
