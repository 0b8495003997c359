// Runs the whole command on the ways in which a text color can meet its background.
import server/scenarios
import ./runs { expect_apply, expect_run, with_site }

test "text with no background is judged on the white page" with scenarios {
  source = """
    body \{ color: #767676 }
    .title \{ color: #343434 }
    .badge \{ color: #fdfdfd }
    """
  report = """
    Replaced:
      a.css:2:17 #343434 -> var(--ink), 0.46 away
      a.css:3:17 #fdfdfd -> var(--inverse), 0.69 away

    Kept to protect contrast:
      a.css:1:15 #767676: --muted would take its contrast with the white page from 4.54 to 4.47

    Replaced 2 values. Kept for contrast: 1. No close token: 0. Skipped: 0.
    """
  entries = ["muted text #777777", "ink text #333333", "inverse text #ffffff"]
  expect_run(entries, [("a.css", source)], report)
}

// On black, #757575 is just readable and --dim isn't. The white page can't protect that pair.
const dark_tokens: List<Str> = ["dim text #737373", "night background #000000"]

test "a theme that's set above the body is followed" with scenarios {
  source = """
    [data-theme=dark] body \{ background: #000 }
    [data-theme=dark] .hint \{ color: #757575 }
    .note \{ color: #757575 }
    """
  report = """
    Replaced:
      a.css:1:38 #000 -> var(--night), exact

    Kept to protect contrast:
      a.css:2:34 #757575: --dim would take its contrast with a.css:1:38 #000 from 4.55 to 4.42
      a.css:3:16 #757575: --dim would take its contrast with a.css:1:38 #000 from 4.55 to 4.42

    Replaced 1 value. Kept for contrast: 2. No close token: 0. Skipped: 0.
    """
  expect_run(dark_tokens, [("a.css", source)], report)
}

test "a background counts under each definition of its channels" with scenarios {
  source = """
    :root \{ --bg: 0 0% 100% }
    .dark \{ --bg: 0 0% 0% }
    body \{ background: hsl(var(--bg)) }
    .hint \{ color: #757575 }
    """
  report = """
    Kept to protect contrast:
      a.css:4:16 #757575: --dim would take its contrast with a.css:3:20 hsl(var(--bg)) from 4.55 to 4.42

    Replaced 0 values. Kept for contrast: 1. No close token: 0. Skipped: 0.
    """
  expect_run(dark_tokens, [("a.css", source)], report)
}

test "a text color counts with its channels and its opacity in variables" with scenarios {
  source = """
    :root \{ --ink-rgb: 118, 118, 118 }
    .a \{ color: rgba(var(--ink-rgb), var(--o, 1)); background: #fff }
    """
  report = """
    Kept to protect contrast:
      a.css:2:60 #fff: --paper would take its contrast with a.css:2:13 rgba(var(--ink-rgb), var(--o, 1)) from 4.54 to 4.35

    Replaced 0 values. Kept for contrast: 1. No close token: 0. Skipped: 0.
    """
  expect_run(["paper background #fafafa"], [("a.css", source)], report)
}

test "a color whose opacity is a variable counts, and is reported" with scenarios {
  source = """
    .a \{ --o: 1; background-color: rgb(0 0 0 / var(--o)); color: #757575 }
    """
  report = """
    Kept to protect contrast:
      a.css:1:62 #757575: --dim would take its contrast with a.css:1:32 rgb(0 0 0 / var(--o)) from 4.55 to 4.42

    Skipped:
      a.css:1:32 rgb(0 0 0 / var(--o)): its opacity is a variable

    Replaced 0 values. Kept for contrast: 1. No close token: 0. Skipped: 1.
    """
  expect_run(dark_tokens, [("a.css", source)], report)
}

test "each alternative of :is() makes its own pairs" with scenarios {
  source = """
    .card \{ background: #000 }
    :is(.card, .panel) p \{ color: #757575 }
    :is(.menu, .panel) em \{ color: #757575 }
    """
  report = """
    Replaced:
      a.css:1:21 #000 -> var(--night), exact
      a.css:3:32 #757575 -> var(--dim), 0.80 away

    Kept to protect contrast:
      a.css:2:31 #757575: --dim would take its contrast with a.css:1:21 #000 from 4.55 to 4.42

    Replaced 2 values. Kept for contrast: 1. No close token: 0. Skipped: 0.
    """
  expect_run(dark_tokens, [("a.css", source)], report)
}

test "each alternative of :where() makes its own pairs" with scenarios {
  source = """
    :where(.card, .panel) \{ background: #000 }
    .card p \{ color: #757575 }
    """
  report = """
    Replaced:
      a.css:1:37 #000 -> var(--night), exact

    Kept to protect contrast:
      a.css:2:18 #757575: --dim would take its contrast with a.css:1:37 #000 from 4.55 to 4.42

    Replaced 1 value. Kept for contrast: 1. No close token: 0. Skipped: 0.
    """
  expect_run(dark_tokens, [("a.css", source)], report)
}

const component_tokens: List<Str> = [
  "dim text #737373",
  "inverse text #ffffff",
  "night background #000000",
  "paper background #ffffff",
  "tint background #f2f2f2",
]

test "a component is followed under a theme that names neither html nor body" with scenarios {
  source = """
    .card \{ background: #fff }
    [data-theme=dark] .card \{ background: #000 }
    .card p \{ color: #757575 }
    """
  report = """
    Replaced:
      a.css:1:21 #fff -> var(--paper), exact
      a.css:2:39 #000 -> var(--night), exact

    Kept to protect contrast:
      a.css:3:18 #757575: --dim would take its contrast with a.css:2:39 #000 from 4.55 to 4.42

    Replaced 2 values. Kept for contrast: 1. No close token: 0. Skipped: 0.
    """
  expect_run(component_tokens, [("a.css", source)], report)
}

test "the cascade decides which text shows in a themed component" with scenarios {
  source = """
    .dark .card \{ background: #000 }
    .card p \{ color: #757575 }
    .dark p, .dark li \{ color: #fff }
    .card li \{ color: #757575 }
    """
  report = """
    Replaced:
      a.css:1:27 #000 -> var(--night), exact
      a.css:2:18 #757575 -> var(--dim), 0.80 away
      a.css:3:28 #fff -> var(--inverse), exact

    Kept to protect contrast:
      a.css:4:19 #757575: --dim would take its contrast with a.css:1:27 #000 from 4.55 to 4.42

    Replaced 3 values. Kept for contrast: 1. No close token: 0. Skipped: 0.
    """
  expect_run(component_tokens, [("a.css", source)], report)
}

test "a component is followed with a further class or attribute" with scenarios {
  source = """
    .row.selected \{ background: #f2f2f2 }
    .row .hint \{ color: #6e6e6e }
    .tab[aria-selected=true] \{ background: #000 }
    .tab > span \{ color: #757575 }
    """
  report = """
    Replaced:
      a.css:1:29 #f2f2f2 -> var(--tint), exact
      a.css:3:40 #000 -> var(--night), exact

    Kept to protect contrast:
      a.css:2:21 #6e6e6e: --dim would take its contrast with a.css:1:29 #f2f2f2 from 4.55 to 4.23
      a.css:4:22 #757575: --dim would take its contrast with a.css:3:40 #000 from 4.55 to 4.42

    Replaced 2 values. Kept for contrast: 2. No close token: 0. Skipped: 0.
    """
  expect_run(component_tokens, [("a.css", source)], report)
}

test "a component is followed into the alternatives of a nested rule" with scenarios {
  source = """
    .card \{
      &:is(.open, .picked) \{ background: #000 }
      ul a \{ color: #757575 }
    }
    """
  report = """
    Replaced:
      a.css:2:38 #000 -> var(--night), exact

    Kept to protect contrast:
      a.css:3:17 #757575: --dim would take its contrast with a.css:2:38 #000 from 4.55 to 4.42

    Replaced 1 value. Kept for contrast: 1. No close token: 0. Skipped: 0.
    """
  expect_run(component_tokens, [("a.css", source)], report)
}

test "text is inherited from a narrower form of a component" with scenarios {
  source = """
    .sidebar .menu \{ color: #757575 }
    .menu li \{ background: #000 }
    """
  report = """
    Replaced:
      a.css:2:24 #000 -> var(--night), exact

    Kept to protect contrast:
      a.css:1:25 #757575: --dim would take its contrast with a.css:2:24 #000 from 4.55 to 4.42

    Replaced 1 value. Kept for contrast: 1. No close token: 0. Skipped: 0.
    """
  expect_run(component_tokens, [("a.css", source)], report)
}

test "selectors of which neither is narrower make no pair" with scenarios {
  source = """
    .card.night \{ background: #000 }
    .card.day p \{ color: #757575 }
    .dark .panel \{ background: #000 }
    .note p \{ color: #757575 }
    """
  report = """
    Replaced:
      a.css:1:27 #000 -> var(--night), exact
      a.css:2:22 #757575 -> var(--dim), 0.80 away
      a.css:3:28 #000 -> var(--night), exact
      a.css:4:18 #757575 -> var(--dim), 0.80 away

    Replaced 4 values. Kept for contrast: 0. No close token: 0. Skipped: 0.
    """
  expect_run(component_tokens, [("a.css", source)], report)
}

test "a narrower form may be in another stylesheet" with scenarios {
  report = """
    Replaced:
      card.css:1:18 #757575 -> var(--gray), exact

    Kept to protect contrast:
      theme.css:1:27 #000: --coal would take its contrast with card.css:1:18 #757575 from 4.55 to 4.44

    Replaced 1 value. Kept for contrast: 1. No close token: 0. Skipped: 0.
    """
  (theme, card) = (`.dark .card { background: #000 }`, `.card p { color: #757575 }`)
  entries = ["gray text #757575", "coal background #040404"]
  expect_run(entries, [("theme.css", theme), ("card.css", card)], report)
}

test "a child step is followed past a nearer ancestor that only looks right" with scenarios {
  source = """
    .menu > li a \{ color: #757575 }
    .menu > li li a \{ background: #000 }
    """
  report = """
    Replaced:
      a.css:2:31 #000 -> var(--night), exact

    Kept to protect contrast:
      a.css:1:23 #757575: --dim would take its contrast with a.css:2:31 #000 from 4.55 to 4.42

    Replaced 1 value. Kept for contrast: 1. No close token: 0. Skipped: 0.
    """
  expect_run(dark_tokens, [("a.css", source)], report)
}

test "text is followed into a component that's nested in itself" with scenarios {
  source = """
    .nav > ul a \{ color: #757575 }
    .nav > ul ul \{ background: #000 }
    """
  report = """
    Replaced:
      a.css:2:28 #000 -> var(--night), exact

    Kept to protect contrast:
      a.css:1:22 #757575: --dim would take its contrast with a.css:2:28 #000 from 4.55 to 4.42

    Replaced 1 value. Kept for contrast: 1. No close token: 0. Skipped: 0.
    """
  expect_run(dark_tokens, [("a.css", source)], report)
}

test "text in one state meets a background that needs another" with scenarios {
  source = """
    @media (prefers-color-scheme: dark) \{ .card \{ background: #000 } }
    .card a \{ text-decoration: none }
    a:hover \{ color: #757575 }
    """
  report = """
    Replaced:
      a.css:1:59 #000 -> var(--night), exact

    Kept to protect contrast:
      a.css:3:18 #757575: --dim would take its contrast with a.css:1:59 #000 from 4.55 to 4.42

    Replaced 1 value. Kept for contrast: 1. No close token: 0. Skipped: 0.
    """
  expect_run(dark_tokens, [("a.css", source)], report)
}

test "a print stylesheet takes no protection away" with scenarios {
  source = """
    .card \{ background: #000 }
    .card p \{ color: #757575 }
    """
  print = `* { color: #000 !important; background: none !important }`
  report = """
    Replaced:
      a.css:1:21 #000 -> var(--night), exact
      print.css:1:12 #000 -> var(--ink), exact

    Kept to protect contrast:
      a.css:2:18 #757575: --dim would take its contrast with a.css:1:21 #000 from 4.55 to 4.42

    Replaced 2 values. Kept for contrast: 1. No close token: 0. Skipped: 0.
    """
  entries = ["dim text #737373", "ink text #000000", "night background #000000"]
  expect_run(entries, [("a.css", source), ("print.css", print)], report)
}

test "a third stylesheet doesn't come between text and its background" with scenarios {
  card = `.card { background: #000 }`
  print = `p { background: #fff }`
  text = `.card p { color: #757575 }`
  report = """
    Replaced:
      card.css:1:21 #000 -> var(--night), exact
      print.css:1:17 #fff -> var(--paper), exact

    Kept to protect contrast:
      text.css:1:18 #757575: --dim would take its contrast with card.css:1:21 #000 from 4.55 to 4.42

    Replaced 2 values. Kept for contrast: 1. No close token: 0. Skipped: 0.
    """
  entries = ["dim text #737373", "night background #000000", "paper background #ffffff"]
  expect_run(entries, [("card.css", card), ("print.css", print), ("text.css", text)], report)
}

test "text stays on the white page if it never shows on what covers that" with scenarios {
  source = `.hint { color: #767676 }`
  print = `* { color: #000 !important; background: #fff !important }`
  report = """
    Replaced:
      print.css:1:12 #000 -> var(--ink), exact
      print.css:1:41 #fff -> var(--paper), exact

    Kept to protect contrast:
      a.css:1:16 #767676: --muted would take its contrast with the white page from 4.54 to 4.47

    Replaced 2 values. Kept for contrast: 1. No close token: 0. Skipped: 0.
    """
  entries = ["muted text #777777", "ink text #000000", "paper background #ffffff"]
  expect_run(entries, [("a.css", source), ("print.css", print)], report)
}

test "a theme still hides the usual text, and the white page behind its background" with scenarios {
  source = """
    .card p \{ color: #757575 }
    .footer a \{ color: #999 }
    """
  theme = """
    .dark .card \{ background: #000 }
    .dark .card p \{ color: #fff }
    .footer \{ background: #000 }
    """
  report = """
    Replaced:
      a.css:1:18 #757575 -> var(--dim), 0.80 away
      a.css:2:20 #999 -> var(--pale), 0.38 away
      theme.css:1:27 #000 -> var(--night), exact
      theme.css:2:24 #fff -> var(--inverse), exact
      theme.css:3:23 #000 -> var(--night), exact

    Replaced 5 values. Kept for contrast: 0. No close token: 0. Skipped: 0.
    """
  entries = [
    "dim text #737373",
    "pale text #9a9a9a",
    "inverse text #ffffff",
    "night background #000000",
  ]
  expect_run(entries, [("a.css", source), ("theme.css", theme)], report)
}

test "a placeholder is kept, and colors with no purpose are listed" with scenarios {
  source = """
    input \{ background: #000; accent-color: #747474 }
    ::placeholder \{ color: #757575 }
    .list \{ scrollbar-color: gray transparent; filter: drop-shadow(0 0 2px #111); animation: red 1s }
    """
  report = """
    Replaced:
      a.css:1:21 #000 -> var(--night), exact

    Kept to protect contrast:
      a.css:2:24 #757575: --dim would take its contrast with a.css:1:21 #000 from 4.55 to 4.42

    Skipped:
      a.css:1:41 #747474: its property has no known purpose
      a.css:3:26 gray: its property has no known purpose
      a.css:3:72 #111: its property has no known purpose

    Replaced 1 value. Kept for contrast: 1. No close token: 0. Skipped: 3.
    """
  entries = ["dim text #737373", "night background #000000"]
  expect_run(entries, [("a.css", source)], report)
}

test "a color that needs a state, a theme or a medium leaves the link at rest protected"
    with scenarios {
  source = """
    a \{ color: #767676 }
    .footer \{ background: #fff }
    .footer a:hover \{ color: #000 }
    .aside \{ background: #fff }
    @media print \{ .aside a \{ color: #000 } }
    .hero \{ background: #fff }
    body.sale .hero a \{ color: #000 }
    .tabs \{ background: #fff }
    .tabs:hover a \{ color: #000 }
    .nav \{ background: #fff }
    .nav a \{ color: #000 }
    .nav a:hover \{ color: #000 }
    """
  report = """
    Replaced:
      a.css:1:12 #767676 -> var(--link), exact
      a.css:3:26 #000 -> var(--ink), exact
      a.css:5:34 #000 -> var(--ink), exact
      a.css:7:28 #000 -> var(--ink), exact
      a.css:9:24 #000 -> var(--ink), exact
      a.css:10:20 #fff -> var(--paper), 1.73 away
      a.css:11:17 #000 -> var(--ink), exact
      a.css:12:23 #000 -> var(--ink), exact

    Kept to protect contrast:
      a.css:2:23 #fff: --paper would take its contrast with a.css:1:12 #767676 from 4.54 to 4.35
      a.css:4:22 #fff: --paper would take its contrast with a.css:1:12 #767676 from 4.54 to 4.35
      a.css:6:21 #fff: --paper would take its contrast with a.css:1:12 #767676 from 4.54 to 4.35
      a.css:8:21 #fff: --paper would take its contrast with a.css:1:12 #767676 from 4.54 to 4.35

    Replaced 8 values. Kept for contrast: 4. No close token: 0. Skipped: 0.
    """
  entries = ["paper background #fafafa", "link text #767676", "ink text #000000"]
  expect_run(entries, [("a.css", source)], report)
}

test "a hovered link meets a dark card, whatever sets the focused link's color there"
    with scenarios {
  source = """
    a:hover \{ color: #767676 }
    @media (prefers-color-scheme: dark) \{ .card \{ background: #000 } }
    .card a:focus \{ color: #fff }
    .note \{ color: #767676 }
    """
  report = """
    Would replace:
      a.css:2:59 #000 -> var(--night), exact
      a.css:3:24 #fff -> var(--light), exact
      a.css:4:16 #767676 -> var(--dim), 1.20 away

    Kept to protect contrast:
      a.css:1:18 #767676: --dim would take its contrast with a.css:2:59 #000 from 4.62 to 4.42

    Would replace 3 values. Kept for contrast: 1. No close token: 0. Skipped: 0.
    """
  entries = ["dim text #737373", "light text #ffffff", "night background #000000"]
  expect_run(entries, [("a.css", source)], report, flags: "--dry-run")
}

test "what's written for particular browsers hides no pair from the others" with scenarios {
  source = """
    .bar \{ background-color: #fff; background-image: linear-gradient(top, #000, #010101) }
    .bar a \{ color: #767676 }
    .tab \{ background-color: #fff; background-image: -moz-linear-gradient(top, #000, #010101) }
    .tab a \{ color: #767676 }
    .box \{ background: #fff }
    .box a \{ color: #767676 }
    _:-ms-lang(x), .box a \{ color: #000 }
    .new \{ background-color: #fff; background-image: linear-gradient(#000, #000) }
    .new a \{ color: #767676 }
    """
  report = """
    Replaced:
      a.css:2:17 #767676 -> var(--link), exact
      a.css:4:17 #767676 -> var(--link), exact
      a.css:6:17 #767676 -> var(--link), exact
      a.css:7:32 #000 -> var(--ink), exact
      a.css:8:26 #fff -> var(--paper), 1.73 away
      a.css:8:66 #000 -> var(--night), exact
      a.css:8:72 #000 -> var(--night), exact
      a.css:9:17 #767676 -> var(--link), exact

    Kept to protect contrast:
      a.css:1:26 #fff: --paper would take its contrast with a.css:2:17 #767676 from 4.54 to 4.35
      a.css:3:26 #fff: --paper would take its contrast with a.css:4:17 #767676 from 4.54 to 4.35
      a.css:5:20 #fff: --paper would take its contrast with a.css:6:17 #767676 from 4.54 to 4.35

    Skipped:
      a.css:1:71 #000: its declaration is for particular browsers
      a.css:1:77 #010101: its declaration is for particular browsers
      a.css:3:76 #000: its declaration is for particular browsers
      a.css:3:82 #010101: its declaration is for particular browsers

    Replaced 8 values. Kept for contrast: 3. No close token: 0. Skipped: 4.
    """
  entries = [
    "paper background #fafafa",
    "link text #767676",
    "ink text #000000",
    "night background #000000",
  ]
  expect_run(entries, [("a.css", source)], report)
}

test "a state with no tag or class before it makes pairs below a named ancestor" with scenarios {
  source = """
    .menu > li \{ color: #767676 }
    .menu > :hover \{ background: #fff }
    .rows > li a \{ color: #767676 }
    .rows > :nth-child(odd) \{ background: #fff }
    .form label \{ color: #767676 }
    .form *:focus \{ background: #fff }
    .list > :hover \{ background: #fff }
    :active \{ background: #fff }
    """
  report = """
    Replaced:
      a.css:1:21 #767676 -> var(--link), exact
      a.css:3:23 #767676 -> var(--link), exact
      a.css:5:22 #767676 -> var(--link), exact
      a.css:7:30 #fff -> var(--paper), 1.73 away
      a.css:8:23 #fff -> var(--paper), 1.73 away

    Kept to protect contrast:
      a.css:2:30 #fff: --paper would take its contrast with a.css:1:21 #767676 from 4.54 to 4.35
      a.css:4:39 #fff: --paper would take its contrast with a.css:3:23 #767676 from 4.54 to 4.35
      a.css:6:29 #fff: --paper would take its contrast with a.css:5:22 #767676 from 4.54 to 4.35

    Replaced 5 values. Kept for contrast: 3. No close token: 0. Skipped: 0.
    """
  entries = ["paper background #fafafa", "link text #767676"]
  expect_run(entries, [("a.css", source)], report)
}

test "text that had to wait for another file's background is replaced by a second run"
    with scenarios {
  first = """
    Replaced:
      b.css:1:20 #fafafa -> var(--paper), 1.73 away

    Kept to protect contrast:
      a.css:1:12 #727272: --ink would take its contrast with b.css:1:20 #fafafa from 4.60 to 4.35

    Replaced 1 value. Kept for contrast: 1. No close token: 0. Skipped: 0.
    """
  second = """
    Replaced:
      a.css:1:12 #727272 -> var(--ink), 1.60 away

    Replaced 1 value. Kept for contrast: 0. No close token: 0. Skipped: 0.
    """
  entries = ["ink text #767676", "paper background #ffffff"]
  files = [("a.css", `p { color: #727272 }`), ("b.css", `body { background: #fafafa }`)]
  with_site(entries, files, () => {
    for report in [first, second] { expect_apply(["a.css", "b.css"], report) }
  })
}
