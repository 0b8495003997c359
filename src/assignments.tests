// Runs the whole command with tokens that name the values which they replace.
import server/scenarios { CommandResult, read_file, run_command }
import ./runs { expect_run, with_site }

test "define leaves out what a token replaces" with scenarios {
  with_site(["ink text #333333 for #444", "space-4 spacing 1rem for 20px"], [], () => {
    expect run_command("define tokens.json")
      == CommandResult { stdout: ":root \{\n  --ink: #333333;\n  --space-4: 1rem;\n}\n" }
  })
}

test "both commands refuse a wrong assignment, and name its tokens" with scenarios {
  (first, second, message) = each(
    (
      "charcoal text #333333 for #444",
      "slate text #555555 for rgb(68 68 68)",
      "#444444 is assigned to both charcoal and slate",
    ),
    (
      "ink text #333333",
      "charcoal text #222222 for rgba(0, 0, 0, 0.87)",
      `charcoal: "rgba(0, 0, 0, 0.87)" in replaces is a translucent color, but the token is an opaque color`,
    ),
  )

  with_site([first, second], [("a.css", `.a { color: #333 }`)], () => {
    for command in ["apply tokens.json a.css", "define tokens.json"] {
      expect run_command(command)
        == CommandResult { exit_code: 2, stderr: "retoken: tokens.json: {message}\n" }
    }

    expect read_file("a.css") == `.a { color: #333 }`
  })
}

test "an assigned value gets its token in any notation, but only for that purpose" with scenarios {
  source = """
    .a \{ color: #444444 }
    .b \{ color: rgb(34 34 34) }
    .c \{ color: #343434 }
    .d \{ color: #454545 }
    .e \{ border-color: #444 }
    """
  report = """
    Replaced:
      a.css:1:13 #444444 -> var(--ink), 7.61 away, as assigned
      a.css:2:13 rgb(34 34 34) -> var(--ink), 8.02 away, as assigned
      a.css:3:13 #343434 -> var(--ink), 0.46 away

    Missing from the palette:
      \{"name": "text-454545", "purpose": "text", "value": "#454545"}
        is close to 1 use. The nearest token is --ink, 8.04 away.
        #454545 at a.css:4:13
      \{"name": "border-444444", "purpose": "border", "value": "#444444"}
        is close to 1 use. The nearest token is --line, 59.26 away.
        #444444 at a.css:5:20

    Replaced 3 values. Kept for contrast: 0. No close token: 2. Skipped: 0.
    """
  entries = ["ink text #333333 for #444; #222", "line border #dddddd"]
  expect_run(entries, [("a.css", source)], report)
}

test "an assignment beats a nearer token, and one that's listed first" with scenarios {
  source = """
    h1 \{ color: #3A3A3A; fill: #3a3a3a }
    h2 \{ color: #3b3b3b }
    p \{ color: #333 }
    li \{ color: #323232 }
    """
  report = """
    Would replace:
      a.css:1:13 #3A3A3A -> var(--ink), 3.17 away, as assigned
      a.css:1:28 #3a3a3a -> var(--glyph), 12.57 away, as assigned
      a.css:2:13 #3b3b3b -> var(--heading), 0.45 away
      a.css:3:12 #333 -> var(--body), exact, as assigned
      a.css:4:13 #323232 -> var(--ink), 0.46 away

    Would replace 5 values. Kept for contrast: 0. No close token: 0. Skipped: 0.
    """
  entries = [
    "ink text #333333 for #3a3a3a; rgb(58, 58, 58)",
    "heading text #3a3a3a",
    "body text #333333 for #333",
    "glyph icon #575757 for #3a3a3a",
  ]
  expect_run(entries, [("a.css", source)], report, flags: "--dry-run")
}

test "a size is assigned in rem and as a negative margin, and what's skipped stays so"
    with scenarios {
  source = """
    .a \{ padding: 20px 1.25rem; margin: 0 -20px }
    .b \{ width: 20px; gap: calc(20px + 1em); border-radius: 20px }
    """
  report = """
    Replaced:
      a.css:1:15 20px -> var(--space-4), 4px away, as assigned
      a.css:1:20 1.25rem -> var(--space-4), 4px away, as assigned
      a.css:1:39 -20px -> calc(-1 * var(--space-4)), 4px away, as assigned

    Skipped:
      a.css:2:29 20px: it's inside a function

    Missing from the palette:
      \{"name": "radius-20px", "purpose": "radius", "value": "20px"}
        is close to 1 use. The nearest token is --round, 16px away.
        20px at a.css:2:57

    Replaced 3 values. Kept for contrast: 0. No close token: 1. Skipped: 1.
    """
  entries = ["space-4 spacing 1rem for 20px; 0", "round radius 4px"]
  expect_run(entries, [("a.css", source)], report)
}

test "a value in a variable is assigned if the variable has just that purpose" with scenarios {
  source = """
    :root \{ --gray: #444; --both: #444 }
    .a \{ color: var(--gray) }
    .b \{ color: var(--both); border-color: var(--both) }
    """
  report = """
    Replaced:
      a.css:1:17 #444 -> var(--ink), 7.61 away, as assigned

    Skipped:
      a.css:1:31 #444: its variable has several purposes: text, border

    Replaced 1 value. Kept for contrast: 0. No close token: 0. Skipped: 1.
    """
  expect_run(["ink text #333333 for #444"], [("a.css", source)], report, flags: "--variables")
}

test "a token whose name has another meaning is assigned nothing" with scenarios {
  source = """
    .night \{ --ink: var(--other) }
    .a \{ color: #444 }
    """
  report = """
    Replaced:
      a.css:2:13 #444 -> var(--slate), 0.44 away

    Tokens that weren't used:
      a.css:1:10 --ink has another meaning here

    Replaced 1 value. Kept for contrast: 0. No close token: 0. Skipped: 0.
    """
  entries = ["ink text #333333 for #444", "slate text #454545"]
  expect_run(entries, [("a.css", source)], report)
}

test "where its token would harm a pair, an assigned value stays, and gets no other"
    with scenarios {
  source = """
    :root \{ --hint: #666 }
    .a \{ color: #666; background: #fff }
    .b \{ color: #666; background: #000 }
    .c \{ color: var(--hint) }
    """
  report = """
    Replaced:
      a.css:2:31 #fff -> var(--paper), exact
      a.css:3:13 #666 -> var(--muted), 20.03 away, as assigned
      a.css:3:31 #000 -> var(--night), exact

    Kept to protect contrast:
      a.css:1:17 #666: --muted would take its contrast with the white page from 5.74 to 2.84
      a.css:2:13 #666: --muted would take its contrast with a.css:2:31 #fff from 5.74 to 2.84

    Replaced 3 values. Kept for contrast: 2. No close token: 0. Skipped: 0.
    """
  entries = [
    "same text #666",
    "muted text #999 for #666",
    "night background #000",
    "paper background #fff",
  ]
  expect_run(entries, [("a.css", source)], report, flags: "--variables")
}

test "where 1rem varies, an assignment across units isn't made, and is warned of once"
    with scenarios {
  source = """
    @media (min-width: 60em) \{ html \{ font-size: 20px } }
    .a \{ margin: 20px 1.25rem -20px }
    """
  report = """
    Replaced:
      a.css:2:19 1.25rem -> var(--space-4), 4px away, as assigned

    Skipped:
      a.css:1:46 20px: it sets the size of 1rem

    Missing from the palette:
      \{"name": "spacing-20px", "purpose": "spacing", "value": "20px"}
        is close to 2 uses. There's no token of this kind.
        20px at a.css:2:14, a.css:2:27

    Replaced 1 value. Kept for contrast: 0. No close token: 2. Skipped: 1.
    """
  warning = "a.css:2:14: 20px is assigned to --space-4, but 1rem varies, so px and rem can't "
    + "replace each other"
  (entries, settings) = (["space-4 spacing 1rem for 20px"], `"root_font_size": "16px"`)
  expect_run(entries, [("a.css", source)], report, settings: settings, warning: warning)
}

test "an assignment that's kept also keeps those that needed it, and no others" with scenarios {
  source = """
    .a \{ color: #fff; background: #000 }
    .a p \{ color: #ff0 }
    .b \{ color: #fff; background: #000 }
    """
  report = """
    Would replace:
      a.css:2:15 #ff0 -> var(--sun), exact
      a.css:3:13 #fff -> var(--ink), 100.00 away, as assigned
      a.css:3:31 #000 -> var(--paper), 100.00 away, as assigned

    Kept to protect contrast:
      a.css:1:13 #fff: --ink would take its contrast with a.css:1:31 #000 from 21.00 to 1.00
      a.css:1:31 #000: --paper would take its contrast with a.css:1:13 #fff from 21.00 to 1.00

    Would replace 3 values. Kept for contrast: 2. No close token: 0. Skipped: 0.
    """
  entries = ["ink text #000 for #fff", "paper background #fff for #000", "sun text #ff0"]
  expect_run(entries, [("a.css", source)], report, flags: "--dry-run")
}

test "an assignment doesn't make faint inherited text invisible" with scenarios {
  source = """
    body \{ color: #999; background: #fff }
    .card \{ background: #eee }
    .well \{ background: #f5f5f5 }
    .rule \{ background: #aaa }
    """
  report = """
    Replaced:
      a.css:1:15 #999 -> var(--muted), exact
      a.css:1:33 #fff -> var(--paper), exact
      a.css:3:21 #f5f5f5 -> var(--well), 8.42 away, as assigned
      a.css:4:21 #aaa -> var(--slate), 6.77 away, as assigned

    Kept to protect contrast:
      a.css:2:21 #eee: --panel would take its contrast with a.css:1:15 #999 from 2.45 to 1.00

    Replaced 4 values. Kept for contrast: 1. No close token: 0. Skipped: 0.
    """
  entries = [
    "muted text #999999",
    "paper background #ffffff",
    "panel background #999999 for #eee",
    "well background #dddddd for #f5f5f5",
    "slate background #989898 for #aaa",
  ]
  expect_run(entries, [("a.css", source)], report)
}

test "faint text stays visible on variables, and a hack in one covers nothing" with scenarios {
  source = """
    :root \{ --card: #eee; --well: #f5f5f5; --bar: -moz-linear-gradient(#000, #010101) }
    body \{ color: #999 }
    .card \{ background: var(--card) }
    .well \{ background: var(--well) }
    .page \{ background: #fff }
    .page .bar \{ color: #767676; background: var(--bar) }
    """
  report = """
    Replaced:
      a.css:1:31 #f5f5f5 -> var(--wash), 8.42 away, as assigned
      a.css:2:15 #999 -> var(--muted), exact
      a.css:6:21 #767676 -> var(--link), exact

    Kept to protect contrast:
      a.css:1:17 #eee: --panel would take its contrast with a.css:2:15 #999 from 2.45 to 1.00
      a.css:5:21 #fff: --paper would take its contrast with a.css:6:21 #767676 from 4.54 to 4.35

    Skipped:
      a.css:1:68 #000: its declaration is for particular browsers
      a.css:1:74 #010101: its declaration is for particular browsers

    Replaced 3 values. Kept for contrast: 2. No close token: 0. Skipped: 2.
    """
  entries = [
    "panel background #999999 for #eee",
    "wash background #dddddd for #f5f5f5",
    "paper background #fafafa",
    "muted text #999999",
    "link text #767676",
  ]
  expect_run(entries, [("a.css", source)], report, flags: "--variables")
}

test "the faint pair that's named is the first one found that isn't covered" with scenarios {
  // The veil is first found on the white page in `.a p`, where b.css covers that.
  source = """
    body \{ color: #999 }
    .a p, .b p, p \{ background: #0001 }
    .b \{ background: #eee }
    """
  report = """
    Replaced:
      a.css:1:15 #999 -> var(--muted), exact
      a.css:3:18 #eee -> var(--wash), exact
      b.css:1:18 #000 -> var(--night), exact

    Kept to protect contrast:
      a.css:2:29 #0001: --veil would take its contrast with a.css:1:15 #999 from 2.11 to 1.13

    Replaced 3 values. Kept for contrast: 1. No close token: 0. Skipped: 0.
    """
  entries = [
    "muted text #999",
    "wash background #eee",
    "night background #000",
    "veil background #0006 for #0001",
  ]
  expect_run(entries, [("a.css", source), ("b.css", `.a { background: #000 }`)], report)
}
