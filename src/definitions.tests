// Runs the whole command with --variables.
import server/scenarios
import ./runs { expect_apply, expect_run, with_site }

const site_tokens: List<Str> = [
  "ink text #333333",
  "line border #dddddd",
  "hairline border 1px",
  "shade shadow #00000033",
  "space-4 spacing 1rem",
]

const definitions = """
  :root \{
    --gray: #343434;
    --heading: var(--gray);
    --rule: 1px solid #dcdcdc;
    --lift: 0 2px 4px #0003;
    --gap: 15px !important;
    --wide: 24px;
  }
  """

const rules = """
  h1 \{ color: var(--heading); border-top: var(--rule); margin-top: var(--wide) }
  .card \{ box-shadow: var(--lift); padding: var(--gap) var(--wide); margin: 25px }
  """

test "values in variables are replaced once, or reported as missing" with scenarios {
  first = """
    Replaced:
      vars.css:2:11 #343434 -> var(--ink), 0.46 away
      vars.css:4:11 1px -> var(--hairline), exact
      vars.css:4:21 #dcdcdc -> var(--line), 0.35 away
      vars.css:5:21 #0003 -> var(--shade), exact
      vars.css:6:10 15px -> var(--space-4), 1px away

    Missing from the palette:
      \{"name": "spacing-24px", "purpose": "spacing", "value": "24px"}
        is close to 2 uses. The nearest token is --space-4, 8px away.
        24px at vars.css:7:11
        25px at a.css:2:75

    Replaced 5 values. Kept for contrast: 0. No close token: 2. Skipped: 0.
    """
  second = """
    Missing from the palette:
      \{"name": "spacing-24px", "purpose": "spacing", "value": "24px"}
        is close to 2 uses. The nearest token is --space-4, 8px away.
        24px at vars.css:7:11
        25px at a.css:2:75

    Replaced 0 values. Kept for contrast: 0. No close token: 2. Skipped: 0.
    """
  with_site(site_tokens, [("vars.css", definitions), ("a.css", rules)], () => {
    for report in [first, second] { expect_apply(["vars.css", "a.css"], report, "--variables") }
  })
}

test "without the option, they stay" with scenarios {
  report = """
    Skipped:
      vars.css:2:11 #343434: a custom property has no known purpose
      vars.css:4:21 #dcdcdc: a custom property has no known purpose
      vars.css:5:21 #0003: a custom property has no known purpose

    Missing from the palette:
      \{"name": "spacing-25px", "purpose": "spacing", "value": "25px"}
        is close to 1 use. The nearest token is --space-4, 9px away.
        25px at a.css:2:75

    Replaced 0 values. Kept for contrast: 0. No close token: 1. Skipped: 3.
    """
  expect_run(site_tokens, [("vars.css", definitions), ("a.css", rules)], report)
}

test "a value that stays is listed with its reason" with scenarios {
  source = """
    :root \{
      --spare: #333;
      --white: #fff;
      --side: 16px;
      --page: 960px;
      --brand: #333;
      --tint: color-mix(in srgb, var(--brand), #eee);
      --clear: transparent;
      --idle: 16px;
    }
    .a \{ background: var(--white); padding: var(--side); color: var(--brand) }
    .b \{ color: var(--white); width: var(--side); max-width: var(--page) }
    .c \{ border-color: var(--tint); height: var(--side); background: var(--clear) }
    """
  report = """
    Skipped:
      a.css:2:12 #333: its variable isn't used
      a.css:3:12 #fff: its variable has several purposes: text, background
      a.css:4:11 16px: its use at a.css:12:34 can't take a token
      a.css:6:12 #333: its use at a.css:13:20 can't take a token
      a.css:7:44 #eee: it's inside a function

    Replaced 0 values. Kept for contrast: 0. No close token: 0. Skipped: 5.
    """
  entries = ["ink text #333333", "paper background #ffffff", "space-4 spacing 1rem"]
  expect_run(entries, [("a.css", source)], report, flags: "--variables")
}

test "tokens' names, cycles and style queries" with scenarios {
  tokens = """
    :root \{
      --ink: #333333;
      --dim: #737373;
    }
    """
  source = """
    .night \{ --dim: #343434 }
    .a \{ --one: var(--two); --two: var(--one); color: var(--one) }
    .b \{ --two: #343434; color: var(--ink) }
    .c \{ --mode: #343434; color: var(--dim) }
    .d \{ color: var(--mode) }
    @container style(--mode: #343434) \{ .d \{ margin: 0 } }
    """
  report = """
    Replaced:
      a.css:3:13 #343434 -> var(--ink), 0.46 away

    Skipped:
      a.css:4:14 #343434: its use at a.css:6:18 can't take a token

    Tokens that weren't used:
      a.css:1:10 --dim has another meaning here

    Replaced 1 value. Kept for contrast: 0. No close token: 0. Skipped: 1.
    """
  entries = ["ink text #333333", "dim text #737373"]
  expect_run(entries, [("tokens.css", tokens), ("a.css", source)], report, flags: "--variables")
}

test "a color in a variable is in each pair that it shows in" with scenarios {
  source = """
    :root \{ --muted: #757575; --panel: #fff }
    .a \{ color: var(--muted) }
    .b \{ background: #000 }
    .b p \{ color: var(--muted) }
    .c \{ background: var(--panel); color: #767676 }
    """
  report = """
    Replaced:
      a.css:1:36 #fff -> var(--mist), 1.73 away
      a.css:3:18 #000 -> var(--night), exact
      a.css:5:39 #767676 -> var(--dim), 1.20 away

    Kept to protect contrast:
      a.css:1:18 #757575: --dim would take its contrast with a.css:3:18 #000 from 4.55 to 4.42

    Replaced 3 values. Kept for contrast: 1. No close token: 0. Skipped: 0.
    """
  entries = ["dim text #737373", "night background #000000", "mist background #fafafa"]
  expect_run(entries, [("a.css", source)], report, flags: "--variables")
}

test "equal colors in two definitions are each protected, and the other's var() is named"
    with scenarios {
  source = """
    .a \{ --fg: #767676; --bg: #fff }
    .b \{ --bg: #fff }
    p \{ color: var(--fg); background: var(--bg) }
    """
  report = """
    Kept to protect contrast:
      a.css:1:27 #fff: --mist would take its contrast with a.css:3:12 var(--fg) from 4.54 to 4.35
      a.css:2:12 #fff: --mist would take its contrast with a.css:3:12 var(--fg) from 4.54 to 4.35

    Missing from the palette:
      \{"name": "text-767676", "purpose": "text", "value": "#767676"}
        is close to 1 use. There's no token of this kind.
        #767676 at a.css:1:12

    Replaced 0 values. Kept for contrast: 2. No close token: 1. Skipped: 0.
    """
  expect_run(["mist background #fafafa"], [("a.css", source)], report, flags: "--variables")
}

test "a color in a variable changes when the file that defines it is saved" with scenarios {
  entries = ["ink text #767676", "paper background #fff"]
  (text, background) = (`p { color: #727272; background: var(--bg) }`, `html { --bg: #fafafa }`)
  background_first = """
    Replaced:
      b.css:1:14 #fafafa -> var(--paper), 1.73 away
      a.css:1:12 #727272 -> var(--ink), 1.60 away

    Replaced 2 values. Kept for contrast: 0. No close token: 0. Skipped: 0.
    """
  text_first = """
    Replaced:
      b.css:1:14 #fafafa -> var(--paper), 1.73 away

    Kept to protect contrast:
      a.css:1:12 #727272: --ink would take its contrast with a.css:1:33 var(--bg) from 4.60 to 4.35

    Replaced 1 value. Kept for contrast: 1. No close token: 0. Skipped: 0.
    """
  expect_run(
    entries,
    [("b.css", background), ("a.css", text)],
    background_first,
    flags: "--variables",
  )
  expect_run(entries, [("a.css", text), ("b.css", background)], text_first, flags: "--variables")
}

test "a theme's text isn't paired with another theme's background" with scenarios {
  source = """
    :root \{ --fg: #757575; --bg: #fff }
    .dark \{ --fg: #ececec; --bg: #000 }
    body \{ color: var(--fg); background: var(--bg) }
    """
  report = """
    Replaced:
      a.css:1:15 #757575 -> var(--dim), 0.80 away
      a.css:1:30 #fff -> var(--paper), exact
      a.css:2:15 #ececec -> var(--snow), 0.70 away
      a.css:2:30 #000 -> var(--night), exact

    Replaced 4 values. Kept for contrast: 0. No close token: 0. Skipped: 0.
    """
  entries = [
    "dim text #737373",
    "snow text #eeeeee",
    "paper background #ffffff",
    "night background #000000",
  ]
  expect_run(entries, [("a.css", source)], report, flags: "--variables")
}

test "a rule that defines only the background is paired with every text color" with scenarios {
  source = """
    :root \{ --fg: #757575; --bg: #fff }
    .dark \{ --fg: #ececec; --bg: #000 }
    body \{ color: var(--fg); background: var(--bg) }
    .dusk \{ --bg: #000 }
    """
  report = """
    Would replace:
      a.css:1:30 #fff -> var(--paper), exact
      a.css:2:15 #ececec -> var(--snow), 0.70 away
      a.css:2:30 #000 -> var(--night), exact
      a.css:4:15 #000 -> var(--night), exact

    Kept to protect contrast:
      a.css:1:15 #757575: --dim would take its contrast with a.css:3:38 var(--bg) from 4.55 to 4.42

    Would replace 4 values. Kept for contrast: 1. No close token: 0. Skipped: 0.
    """
  entries = [
    "dim text #737373",
    "snow text #eeeeee",
    "paper background #ffffff",
    "night background #000000",
  ]
  expect_run(entries, [("a.css", source)], report, flags: "--dry-run --variables")
}

test "an escape in a variable's name is no hack, and other obstacles are named" with scenarios {
  source = """
    .a \{ color: rgb(51, /* g */ 51, 51) }
    .b \{ color: color(display-p3 1 0 0) }
    .c \{ color: #333 \\9; caret-color: #333333 !ie }
    .d \{ color: var(--missing, #333) }
    :root \{ --g\\.5: 8px; --old: #333 }
    .e \{ gap: var(--g\\.5); color: var(--old) \\9 }
    @page \{ margin: 8px }
    """
  report = """
    Replaced:
      a.css:5:17 8px -> var(--gap), exact

    Skipped:
      a.css:1:13 rgb(51, /* g */ 51, 51): it has a comment inside
      a.css:2:13 color(display-p3 1 0 0): it may be outside sRGB
      a.css:3:13 #333: its declaration is for particular browsers
      a.css:3:35 #333333: its declaration is for particular browsers
      a.css:4:28 #333: it's inside a function
      a.css:5:29 #333: its use at a.css:6:31 can't take a token

    Replaced 1 value. Kept for contrast: 0. No close token: 0. Skipped: 6.
    """
  entries = ["ink text #333333", "gap spacing 8px"]
  expect_run(entries, [("a.css", source)], report, flags: "--variables")
}
