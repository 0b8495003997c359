// The command line and the files. Everything else works on bytes.
import cli
import io
import system
import ./palette { Palette }
import ./token_file

// Replaces hard-coded colors and sizes in stylesheets with design tokens.
type Command =
  | define(tokens: cli.File)  // print the CSS that defines the tokens

Command is cli.Cli

// Each case holds the message for the user.
type Failure = bad_input(Text) | not_written(Text)

fn read(file: cli.File) -> List<u8> {
  io.read(file.path()) catch e { fail Failure.bad_input("{e.unquoted()}") }
}

fn read_palette(file: cli.File) -> Palette {
  source = read(file)
  token_file.parse(source) catch e { fail Failure.bad_input("{file.text()}: {e.message}") }
}

fn print(text: Str) {
  io.with_stdout(add => add(text)) catch e {
    fail Failure.not_written("the output is incomplete: {e.text()}")
  }
}

fn run(command: Command) {
  match command {
    :define(tokens) => print(read_palette(tokens).definitions())
  }
}

fn main() -> u8 {
  command = cli.read<Command>("retoken") catch e { return cli.report(e) }
  run(command) catch failure {
    return match failure {
      :bad_input(message) => io.report(2, "retoken: {system.unquoted_line(message)}")
      :not_written(message) => io.report(3, "retoken: {system.unquoted_line(message)}")
    }
  }

  0
}
