// Runs the whole command on a simulated machine, and checks all that it prints and writes.
import server/scenarios { CommandResult, read_file, run_command, write_file }
import ./helpers { token_json }
import ./main

// One run of `apply` on these stylesheets, each with its name.
pub fn expect_run(
  entries: [Str],
  files: [(Str, Str)],
  report: Str,
  flags: Str = "",
  settings: Str = "",
  warning: Str? = none,
) {
  with_site(entries, files, () => {
    expect_apply(files.map(file => file.0), report, flags, warning)
  }, settings)
}

// Starts a machine that has these stylesheets, and the tokens in tokens.json.
pub fn with_site(entries: [Str], files: [(Str, Str)], scene: fn(), settings: Str = "") {
  scenarios.run(main.main, autostart: false, () => {
    write_file("tokens.json", token_json(entries, settings))
    for (name, source) in files { write_file(name, source) }
    scene()
  })
}

// Expects just this report and warning, and that each stylesheet changes only as the report says.
pub fn expect_apply(names: [Str], report: Str, flags: Str = "", warning: Str? = none) {
  before = names.map(name => read_file(name) else panic("it's there"))
  stderr = warning.map(line => "retoken: warning: {line}\n") else ""
  expect run_command("apply {flags} tokens.json {names.join(" ")}")
    == CommandResult { stdout: "{report}\n", stderr }
  for at, name in names {
    expect read_file(name) == as_reported(name, before[at], report)
  }
}

// The stylesheet with just the replacements that the report lists as made.
fn as_reported(name: Str, source: Str, report: Str) -> Text {
  if not report.starts_with("Replaced:") { return source }

  var lines = source.split('\n').map(line => "{line}")
  for entry in report.cut_text("\n\n").0.lines()[1..].reversed() {
    (quoted, some(outcome)) = entry.trim().cut_text(" -> ") else panic("it's a replacement")
    (place, some(value)) = quoted.cut(' ') else panic("it has a place and a value")
    [file, row, column] = place.split(':').list() else panic("it's a place")
    if file != name { continue }

    edit line = lines[(row.to_int() else panic("it's a number")) - 1]
    start = (column.to_int() else panic("it's a number")) - 1
    expect line[start..].starts_with(value)
    line = "{line[..start]}{outcome.cut(',').0}{line[start + value.size..]}"
  }

  lines.join("\n")
}
