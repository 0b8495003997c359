import ./color { Color }

// The colors of `function`, given these rules.
fn colors_under(function: Str, rules: Str) -> List<Text> {
  sheets = [stylesheet.parse("a.css", concat(["a \{ color: {function} }", rules]))]
  found = Definitions.of(sheets)
    .colors_of(sheets, Excerpt { sheet: 0, run: sheets[0].declarations[0].value })
  found.all.map(rgba => Color.of(rgba).hex()).sorted()
}

const unknown = "#00000000"

test "each definition counts, and so does the fallback" {
  expect colors_under("rgb(var(--c, 3, 3, 3))", `a { --c: 1 1 1 } b { --c: 2 2 2; --C: 4 4 4 }`)
    == ["#010101", "#020202", "#030303"]
}

test "a variable has one value at a time" {
  rules = `a { --g: 1; --b: var(--g) } b { --g: 2 }`
  expect colors_under("rgb(var(--g)var(--g)var(--b))", rules) == ["#010101", "#020202"]
}

test "what a browser couldn't use is looked through" {
  value =
    each("var(--c)", "var(--c) var(--c)", "var(--unset)", "var(--unset,)", "var(),", "1 2", "red")
  expect colors_under("rgb(var(--c))", "a \{ --c: {value} } b \{ --c: 1 1 1 }")
    == [unknown, "#010101"]
}

test "definitions that double at each step are given up on" {
  rules = List.filled_by(60, n => "a \{ --v{n}: var(--v{n + 1}, 0) var(--v{n + 1}, 0) }")
  expect colors_under("rgb(var(--v0))", rules.join("")) == [unknown]
}

test "every combination counts, up to the limit" {
  rules = List.filled_by(16, n => "a \{ --r: {n}; --g: {n} }").join("")
  expect colors_under("rgb(var(--r) var(--g) 0)", rules.repeat(3)).size == 256
}

test "beyond the limit, what each rule defines still counts" {
  themes = List.filled_by(200, n => "a \{ --r: {n}; --g: {n}; --b: {n} }").join("")
  found = colors_under("rgb(var(--r) var(--g) var(--b))", themes + `b { --r: 255 }`)
  for n in 0..200 { expect found.has("#" + n.hex(2).repeat(3)) }
  expect found.has("#ff0000") and found.size == 256 + 200

  alone = List.filled_by(600, n => "a \{ --c: {n / 100} {n % 100} 0 }").join("")
  expect colors_under("rgb(var(--c, 9 9 9))", alone).size == 601
}
