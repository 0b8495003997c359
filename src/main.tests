// These tests run the real main on a simulated machine.
import server/scenarios { CommandResult, check_all_or_nothing, check_concurrent, read_file }
import server/scenarios { read_file_bytes, run_command, write_file }
import ./helpers { token_json }
import ./runs { expect_apply, expect_run, with_site }

// Runs a test's commands on a machine that starts with a file of tokens.
fn with_tool(scene: fn()) {
  entries = ["ink text #333", "muted text #777", "paper background #fff", "gap spacing 1rem"]
  with_site(entries, [], scene)
}

fn refusal(message: Str) -> CommandResult {
  CommandResult { exit_code: 2, stderr: "retoken: {message}\n" }
}

test "define prints the tokens as they were written" with scenarios {
  with_tool(() => {
    css = ":root \{\n  --ink: #333;\n  --muted: #777;\n  --paper: #fff;\n  --gap: 1rem;\n}\n"
    expect run_command("define tokens.json") == CommandResult { stdout: css }
  })
}

test "a missing or wrong token file is refused" with scenarios {
  with_tool(() => {
    expect run_command("define x.json") == refusal("x.json: no such file or folder")
    write_file("x.json", token_json(["gap spacing -1px"]))
    expect run_command("define x.json") == refusal(`x.json: gap: "-1px" is negative`)
  })
}

const page = """
  body \{ color: #343434; background: #fff }
  .hint \{ color: #767676; margin: 15px calc(2 * 16px) }
  """

fn page_report(verb: Str) -> Text {
  """
    {verb}:
      a.css:1:15 #343434 -> var(--ink), 0.46 away
      a.css:1:36 #fff -> var(--paper), exact
      a.css:2:33 15px -> var(--gap), 1px away

    Kept to protect contrast:
      a.css:2:16 #767676: --muted would take its contrast with a.css:1:36 #fff from 4.54 to 4.47

    Skipped:
      a.css:2:47 16px: it's inside a function

    {verb} 3 values. Kept for contrast: 1. No close token: 0. Skipped: 1.
    """
}

test "apply rewrites in place and reports, and a second run changes nothing" with scenarios {
  with_tool(() => {
    write_file("a.css", page)
    expect run_command("apply tokens.json a.css ./a.css")
      == CommandResult { stdout: page_report("Replaced") + "\n" }

    expected = """
      body \{ color: var(--ink); background: var(--paper) }
      .hint \{ color: #767676; margin: var(--gap) calc(2 * 16px) }
      """
    expect read_file("a.css") == expected
    expect run_command("apply tokens.json a.css").stdout.contains("Replaced 0 values")
    expect read_file("a.css") == expected
  })
}

test "a dry run gives the same report and changes nothing" with scenarios {
  with_tool(() => {
    write_file("a.css", page)
    expect_apply(["a.css"], page_report("Would replace"), flags: "-n")
  })
}

test "a pair is protected across stylesheets, and a clash is reported" with scenarios {
  with_tool(() => {
    write_file("a.css", `p { color: #767676 } b { color: #333 }`)
    write_file("b.css", `body { background: white; --ink: red }`)
    output = run_command("apply tokens.json a.css b.css").stdout
    expect output.contains("Tokens that weren't used:\n  b.css:1:27 --ink has another meaning here")
    expect read_file("a.css") == `p { color: #767676 } b { color: #333 }`
    expect read_file("b.css") == `body { background: var(--paper); --ink: red }`
  })
}

test "bytes that aren't UTF-8 come through" with scenarios {
  with_tool(() => {
    latin: List<u8> = ['/', '*', 0xe9, '*', '/', '.', 0xe9]
    write_file("a.css", concat([latin, `{color:#333}`]))
    expect run_command("apply tokens.json a.css").exit_code == 0
    expect read_file_bytes("a.css") == concat([latin, `{color:var(--ink)}`])
  })
}

test "if one stylesheet is refused, none is changed" with scenarios {
  with_tool(() => {
    for name in ["a.css", "a.scss"] { write_file(name, page) }
    write_file("cut.css", "a \{ color: red")
    (name, message) = each(
      ("cut.css", "cut.css:1:3: this bracket is never closed"),
      ("a.scss", "a.scss: only .css files are read"),
      ("gone.css", "gone.css: no such file or folder"),
    )

    expect run_command("apply tokens.json a.css {name}") == refusal(message)
    expect read_file("a.css") == page
  })
}

test "whatever fails, a stylesheet is the old one or the new one" with scenarios {
  with_tool(() => {
    write_file("a.css", page)
    check_all_or_nothing("apply tokens.json a.css")
  })
}

test "two runs at once don't undo each other's work" with scenarios {
  with_tool(() => {
    write_file("a.css", page)
    write_file("other.json", token_json(["hint text #767676"]))
    check_concurrent("apply tokens.json a.css", "apply other.json a.css", busy: ["changed"])
  })
}

test "values with no close token are grouped into suggestions" with scenarios {
  with_tool(() => {
    write_file(
      "a.css",
      `a { color: #9a9a9a; border-radius: 2.5px } b, i { color: #999 } p { color: #999 }`,
    )
    expected = """
      Missing from the palette:
        \{"name": "text-999999", "purpose": "text", "value": "#999999"}
          is close to 3 uses. The nearest token is --muted, 13.19 away.
          #999999 at a.css:1:58, a.css:1:76
          #9a9a9a at a.css:1:12
        \{"name": "radius-2_5px", "purpose": "radius", "value": "2.5px"}
          is close to 1 use. There's no token of this kind.
          2.5px at a.css:1:36

      Replaced 0 values. Kept for contrast: 0. No close token: 4. Skipped: 0.
      """
    expect_apply(["a.css"], expected)
  })
}

test "a save that fails stops the run, and leaves the later stylesheets alone" with scenarios {
  with_tool(() => {
    for name in ["a.css", "b.css", "c.css"] { write_file(name, `a { color: #333 }`) }
    write_file("b.css", `a { color: #333 }`.repeat(100))
    scenarios.main_host().edit_disk(disk => disk.free_bytes = 100)

    result = run_command("apply tokens.json a.css b.css c.css")
    expect result.exit_code == 3 and result.stderr.starts_with("retoken: b.css: ")
    expect read_file("a.css") == `a { color: var(--ink) }`
    expect read_file("b.css") == `a { color: #333 }`.repeat(100)
    expect read_file("c.css") == `a { color: #333 }`
  })
}

test "shorthands are read in minified CSS, and the line endings stay" with scenarios {
  report = """
    Replaced:
      a.css:1:25 hsl(0 0% 20%) -> var(--ink), exact
      a.css:1:49 15px -> var(--body), 1px away
      a.css:1:74 1px -> var(--hair), exact
      a.css:1:83 #ccc -> var(--line), exact
      a.css:1:96 -8px -> calc(-1 * var(--gap)), exact
      a.css:1:101 .5rem -> var(--gap), exact
      a.css:2:25 White -> var(--paper), exact
      a.css:2:52 rgba(0,0,0,.2) -> var(--shade), exact
      a.css:2:72 red -> var(--alert), exact
      a.css:2:90 4px -> var(--round), exact
      a.css:2:94 4.4px -> var(--round), 0.4px away

    Replaced 11 values. Kept for contrast: 0. No close token: 0. Skipped: 0.
    """
  entries = [
    "ink text #333333",
    "body text 1rem",
    "line border #cccccc",
    "hair border 1px",
    "gap spacing 8px",
    "round radius 4px",
    "shade shadow #00000033",
    "alert icon #ff0000",
    "paper background #ffffff",
  ]
  first = `#333 /* #333 */ a{color:hsl(0 0% 20%);font:bold 15px/15px "white";`
    + `border:1px solid#ccc;margin:0-8px .5rem}`
  second = `.b{background:url(#fff) White;box-shadow:0 1px 8px rgba(0,0,0,.2);fill:red;`
    + `border-radius:4px/4.4px;width:8px;padding:1em}`
  new_first = `#333 /* #333 */ a{color:var(--ink);font:bold var(--body)/15px "white";`
    + `border:var(--hair) solid var(--line);margin:0 calc(-1 * var(--gap)) var(--gap)}`
  new_second = `.b{background:url(#fff) var(--paper);box-shadow:0 1px 8px var(--shade);`
    + `fill:var(--alert);border-radius:var(--round)/var(--round);width:8px;padding:1em}`
  with_site(entries, [("a.css", "{first}\r\n{second}\r\n")], () => {
    expect run_command("apply tokens.json a.css") == CommandResult { stdout: "{report}\n" }
    expect read_file("a.css") == "{new_first}\r\n{new_second}\r\n"
  })
}

test "the token file sets the threshold and the distances" with scenarios {
  source = """
    .a \{ color: #595959 }
    .b \{ color: #999 }
    .c \{ color: #555; background: #fff }
    .d \{ margin: 20px 25px }
    """
  report = """
    Would replace:
      a.css:1:13 #595959 -> var(--safe), 1.68 away
      a.css:2:13 #999 -> var(--darker), 1.14 away
      a.css:3:13 #555 -> var(--safe), exact
      a.css:4:14 20px -> var(--big), 2px away

    Kept to protect contrast:
      a.css:3:31 #fff: --wash would take its contrast with a.css:3:13 #555 from 7.45 to 6.83

    Missing from the palette:
      \{"name": "spacing-25px", "purpose": "spacing", "value": "25px"}
        is close to 1 use. The nearest token is --big, 3px away.
        25px at a.css:4:19

    Would replace 4 values. Kept for contrast: 1. No close token: 1. Skipped: 0.
    """
  entries = [
    "near text #5a5a5a",
    "safe text #555555",
    "paler text #9a9a9a",
    "darker text #969696",
    "wash background #f5f5f5",
    "big spacing 22px",
    "small spacing 18px",
  ]
  settings = `"contrast": 7, "color_distance": 5, "size_distance": "2px"`
  expect_run(entries, [("a.css", source)], report, flags: "-n", settings: settings)
}
