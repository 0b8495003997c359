// Runs the whole command with tokens that name the values which they replace.
import server/scenarios { CommandResult, read_file, run_command, write_file }
import ./helpers { token_json }
import ./main

test "define leaves out what a token replaces" with scenarios {
  scenarios.run(main.main, autostart: false, () => {
    entries = ["ink text #333333 for #444", "space-4 spacing 1rem for 20px"]
    write_file("tokens.json", token_json(entries))
    expect run_command("define tokens.json")
      == CommandResult { stdout: ":root \{\n  --ink: #333333;\n  --space-4: 1rem;\n}\n" }
  })
}

test "both commands refuse a wrong assignment, and name its tokens" with scenarios {
  (first, second, message) = each(
    (
      "charcoal text #333333 for #444",
      "slate text #555555 for rgb(68 68 68)",
      "#444444 is assigned to both charcoal and slate",
    ),
    (
      "ink text #333333",
      "charcoal text #222222 for rgba(0, 0, 0, 0.87)",
      `charcoal: "rgba(0, 0, 0, 0.87)" in replaces is a translucent color, but the token is an opaque color`,
    ),
  )

  scenarios.run(main.main, autostart: false, () => {
    write_file("tokens.json", token_json([first, second]))
    write_file("a.css", `.a { color: #333 }`)
    for command in ["apply tokens.json a.css", "define tokens.json"] {
      expect run_command(command)
        == CommandResult { exit_code: 2, stderr: "retoken: tokens.json: {message}\n" }
    }

    expect read_file("a.css") == `.a { color: #333 }`
  })
}
