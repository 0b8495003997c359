// These tests run the real main on a simulated machine.
import server/scenarios { CommandResult, run_command, write_file }
import ./helpers { token_json }

// Runs a test's commands on a machine that starts with a file of tokens.
fn with_tool(scene: fn()) {
  entries = ["ink text #333", "muted text #777", "paper background #fff", "gap spacing 1rem"]
  scenarios.run(main, autostart: false, files: [("tokens.json", token_json(entries))], scene)
}

fn refusal(message: Str) -> CommandResult {
  CommandResult { exit_code: 2, stderr: "retoken: {message}\n" }
}

test "define prints the tokens as they were written" with scenarios {
  with_tool(() => {
    css = ":root \{\n  --ink: #333;\n  --muted: #777;\n  --paper: #fff;\n  --gap: 1rem;\n}\n"
    expect run_command("define tokens.json") == CommandResult { stdout: css }
  })
}

test "a missing or wrong token file is refused" with scenarios {
  with_tool(() => {
    expect run_command("define x.json") == refusal("x.json: no such file or folder")
    write_file("x.json", token_json(["gap spacing -1px"]))
    expect run_command("define x.json") == refusal(`x.json: gap: "-1px" is negative`)
  })
}
