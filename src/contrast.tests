// Runs the whole command on the ways in which a text color can meet its background.
import server/scenarios { read_file, run_command, write_file }
import ./helpers { token_json }
import ./main

// Checks the whole report, and that the stylesheet changes only by `edits`, each from and to.
fn expect_run(entries: [Str], source: Str, report: Str, edits: [(Str, Str)] = []) {
  scenarios.run(main.main, autostart: false, () => {
    write_file("tokens.json", token_json(entries))
    write_file("a.css", source)
    expect run_command("apply tokens.json a.css")
      == scenarios.CommandResult { stdout: "{report}\n" }

    var expected: Text = source
    for (from, to) in edits { expected = expected.replace(from, to) }
    expect read_file("a.css") == expected
  })
}

test "text with no background is judged on the white page" with scenarios {
  source = """
    body \{ color: #767676 }
    .title \{ color: #343434 }
    .badge \{ color: #fdfdfd }
    """
  report = """
    Replaced:
      a.css:2:17 #343434 -> var(--ink), 0.46 away
      a.css:3:17 #fdfdfd -> var(--inverse), 0.69 away

    Kept to protect contrast:
      a.css:1:15 #767676: --muted would take its contrast with the white page from 4.54 to 4.47

    Replaced 2 values. Kept for contrast: 1. No close token: 0. Skipped: 0.
    """
  entries = ["muted text #777777", "ink text #333333", "inverse text #ffffff"]
  expect_run(entries, source, report, [("#343434", "var(--ink)"), ("#fdfdfd", "var(--inverse)")])
}
