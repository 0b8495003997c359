// Runs the whole command at each limit on finding pairs, and just past it. The limit on narrower
// forms is too large for that, and is in narrowing.tests and test/large.sh. So is the one on
// blending, which is in blends.tests and test/translucent.sh.
import server/scenarios { run_command }
import ./runs { expect_run, with_site }

// `most` is the largest count that's within the limit, and `words` are in its warning.
table Crowd   | most: Size | words: Str {
  backgrounds | 8          | "8 text colors"
  texts       | 8          | "8 text colors"
  ancestors   | 8          | "8 ways"
  choices     | 32         | "1,024 combinations of a selector's"
  brackets    | 64         | "64 levels"
  definitions | 16         | "256 combinations"
  pieces      | 1_000      | "1,000 numbers"
  varying     | 32         | "1,024 combinations of colors"
  veils       | 3          | "3 translucent"
  gradients   | 3          | "3 see-through"
}

// Each copy has its number in place of N.
fn copies(count: Size, pattern: Str, separator: Str = " ") -> Text {
  List.filled_by(count, n => pattern.replace("N", "{n}")).join(separator)
}

fn Crowd.css(self, count: Size) -> Text {
  match self {
    :backgrounds => `.card a {} a:hover { color: #111 }`
      + copies(count, `@media (width > Npx) { .card { background: #eee } }`)
    :texts => `.card a {} @media print { .card { background: #eee } }`
      + copies(count, `a:nth-child(N) { color: #111 }`)
    :ancestors => `li:hover b { color: #111 }` + copies(count, "li") + ` b {}`
    :choices => ":is({copies(32, ".aN", ",")}) :is({copies(count, ".bN", ",")}) \{ color: #111 }"
    :brackets => ":is(".repeat(count) + "i" + ")".repeat(count) + `{ color: #111 }`
    :definitions => `u { color: #111; background: rgb(var(--r) var(--g) 255) }`
      + copies(16, `u { --r: N }`)
      + copies(count, `u { --g: N }`)
    :pieces => "s \{ color: #111; background: rgb(var(--long)); --long: {copies(count - 3, "1")} }"
    :varying =>
      `q { color: rgb(var(--t) 0 0); background: #eee; background: rgb(var(--b) 255 255) }`
        + copies(32, `q { --t: N }`)
        + copies(count, `q { --b: N }`)
    :veils => `.veil { color: #111; background: #eee8 }` + copies(count, ".veil") + `{}`
    :gradients =>
      "p \{ color: #111; background: {copies(count, "conic-gradient(#eee8, #0000)", ",")} }"
  }
}

// The first stylesheet, and the first line of the second, are within every limit.
fn warnings_for(source: Str) -> List<Text> {
  var lines = List<Text>()
  second = "h2 \{ color: #111 }\n{source}"
  with_site(["ink text #111"], [("a.css", `h1 { color: #111 }`), ("b.css", second[..])], () => {
    result = run_command("apply tokens.json a.css b.css")
    expect result.exit_code == 0
    lines = result.stderr.lines().map(line => "{line}")
  })

  lines
}

test "each limit gets one warning once it's passed, and none before" with scenarios {
  crowd = each(Crowd.all)
  excess = each(0, 1, 2)
  lines = warnings_for(crowd.css(crowd.most + excess))
  expect lines.size == min(excess, 1)
  for line in lines {
    expect line.starts_with("retoken: warning: b.css:2:")
    expect line.contains("a pair may have been missed") and line.contains("limit of {crowd.words}")
  }
}

test "several limits in one run each get their own line" with scenarios {
  lines = warnings_for(Crowd.all.map(crowd => crowd.css(crowd.most + 1)).join("\n"))
  expect lines.size == 9
  for crowd in Crowd.all { expect lines.count(line => line.contains(crowd.words)) == 1 }
}

test "there's no warning where a large count leaves nothing untried" with scenarios {
  source = each(
    `a { color: #111 }` + copies(20, `@media (width > Npx) { a { background: #eee } }`),
    `a:hover { color: #111 }` + copies(20, `@media print { a { background: #eee } }`),
    copies(20, `body.tN { color: #111; background: #eee }`),
    `.menu li:hover b { color: #111 }` + copies(20, "li") + ` .menu li b {}`,
    ":is({copies(1_100, ".aN", ",")}) \{ color: #111 }",
    `a { color: #111; background: rgb(var(--c)) }` + copies(300, `a { --c: 255 255 0.N }`),
    `a { color: #111; background: rgb(var(--c)); --c: 0 var(--d); --d: var(--c) }`,
    `.veil { background: #eee8 } .veil .veil .veil .veil {}`,
    "p \{ color: #111; background: {copies(9, "conic-gradient(#eee, #0000)", ",")} }",
  )

  expect warnings_for(source) == []
}

test "a limit that leaves something untried is warned of, and changes nothing else" with scenarios {
  (flags, verb) = each(("--dry-run", "Would replace"), ("", "Replaced"))
  var source = ".card a \{}\na:hover \{ color: #757575 }\n"
  var report = "{verb}:\n  a.css:2:18 #757575 -> var(--dim), 0.80 away\n"
  for n in 1..=9 {
    (value, token) = if n < 9 { ("#fff", "paper") } else { ("#f2f2f2", "tint") }
    source += "@media (min-width: {n}00px) \{ .card \{ background: {value} } }\n"
    report += "  a.css:{n + 2}:49 {value} -> var(--{token}), exact\n"
  }

  report += "\n{verb} 10 values. Kept for contrast: 0. No close token: 0. Skipped: 0."
  warning = "a.css:11:29: a pair may have been missed, because of the limit of 8 text colors and "
    + "as many backgrounds that each need a state, theme or media query"
  entries = ["dim text #737373", "paper background #ffffff", "tint background #f2f2f2"]
  expect_run(entries, [("a.css", source[..])], report, flags, warning: warning)
}

test "translucent backgrounds are blended up to the limit, and warned of past it" with scenarios {
  source = """
    body \{ background: #000 }
    .veil \{ background: #fff3 }
    .veil p \{ color: #9b9b9b }
    .a, .a .b, .a .b .c, .a .b .c .d \{ background: #0003 }
    .a .b .c .d \{ color: #9b9b9b }
    """
  report = """
    Replaced:
      a.css:1:20 #000 -> var(--night), exact
      a.css:2:21 #fff3 -> var(--haze), exact
      a.css:4:48 #0003 -> var(--smoke), exact
      a.css:5:22 #9b9b9b -> var(--dim), 0.76 away

    Kept to protect contrast:
      a.css:3:18 #9b9b9b: --dim would take its contrast with a.css:2:21 #fff3 from 4.54 to 4.43

    Replaced 4 values. Kept for contrast: 1. No close token: 0. Skipped: 0.
    """
  entries = [
    "dim text #999999",
    "night background #000000",
    "haze background #ffffff33",
    "smoke background #00000033",
  ]
  warning = "a.css:4:1: a pair may have been missed, because of the limit of 3 translucent "
    + "backgrounds on each other"
  expect_run(entries, [("a.css", source)], report, warning: warning)
}
