// The command line and the files. Everything else works on bytes.
import cli
import io
import system
import ./cascade
import ./palette { Palette }
import ./plan
import ./project { Project }
import ./report
import ./rewrite
import ./stylesheet { Stylesheet }
import ./token_file

// Replaces hard-coded colors and sizes in stylesheets with design tokens.
type Command =
  | apply(tokens: cli.File, stylesheets: Files, Apply)  // replace values in place, and report
  | define(tokens: cli.File)                            // print the CSS that defines the tokens

type Files = List<cli.File> where it.size > 0

data Apply {
  is_dry_run: Bool,       // only print the report
  edits_variables: Bool,  // also replace the values in the stylesheets' own variables
}

Command is cli.Cli

Apply is cli.Cli {
  is_dry_run as "-n --dry-run", edits_variables as "--variables"
}

claim never uses files except [files.read, save]

// Each case holds the message for the user.
type Failure = bad_input(Text) | not_written(Text)

fn read(file: cli.File) -> List<u8> {
  io.read(file.path()) catch e { fail Failure.bad_input("{e.unquoted()}") }
}

fn read_palette(file: cli.File) -> Palette {
  source = read(file)
  token_file.parse(source) catch e { fail Failure.bad_input("{file.text()}: {e.message}") }
}

// Leaves out a file that was named already, even by another path. Hard links are kept apart, since
// a save replaces only one of them.
fn distinct_files(files: [cli.File]) -> List<cli.File> {
  var seen = Set<Text>(), kept = List<cli.File>()
  for file in files {
    place = io.real_path(file.path()) catch e { fail Failure.bad_input("{e.unquoted()}") }
    if not seen.has(place) { kept.push(file) }
    seen.add(place)
  }

  kept
}

// Sass and Less have comments and arithmetic of their own, which an edit could spoil.
fn read_stylesheet(file: cli.File) -> Stylesheet {
  if not file.text().lower_ascii().ends_with(".css") {
    fail Failure.bad_input("{file.text()}: only .css files are read")
  }

  stylesheet.parse(file.text(), read(file))
}

fn read_project(tokens: cli.File, files: [cli.File], edits_variables: Bool) -> Project {
  claim if succeeds {
    result.sheets.size == files.size
      and every at, file in files { result.sheets[at].name == file.text() }
  }

  given = read_palette(tokens)
  {
    sheets = files.map(file => read_stylesheet(file))
    prove every at, file in files { sheets[at].name == file.text() }
    Project.of(sheets, given, edits_variables)
  } catch stylesheet.Refused(e) {
    fail Failure.bad_input(e.message)
  }
}

// Fails if someone has edited the file since it was read. A file that needs no change is only
// synced, since an interrupted run may have rewritten it without doing so.
fn save(file: cli.File, before: [u8], after: [u8]) {
  // io.update replaces a file whole or not at all.
  claim never uses files except [io.update, io.sync, io.sync_parent]

  path = file.path()
  {
    if after == before {
      io.sync(path)
      return io.sync_parent(path)
    }

    io.update(path, current => {
      if current != before { fail io.error(path, :changed) }
      copy after
    })
  } catch e {
    fail Failure.not_written("{e.unquoted()}. Only the stylesheets named before it are done")
  }
}

// The plan protects contrast after each save, provided that they're made in this order.
fn save_all(files: [cli.File], sheets: [Stylesheet], contents: [List<u8>]) {
  proved require files.size == sheets.size == contents.size

  // Each file gets its own new contents in its turn, and a save that fails is the last.
  claim before save(file, old_contents, new_contents) {
    turn = save.calls.size
    save never failed
      and turn < files.size
      and identical(file, files[turn])
      and old_contents == sheets[turn].source
      and new_contents == contents[turn]
  }

  claim if succeeds { save never failed and save.calls.size == files.size }

  for position, file in files {
    invariant save.calls.size == position

    save(file, sheets[position].source, contents[position])
  }
}

fn apply(tokens: cli.File, named: [cli.File], is_dry_run: Bool, edits_variables: Bool) {
  claim if is_dry_run { save never called }
  claim never uses files except [files.read, save]

  // What's written is the plan for these stylesheets and their known pairs.
  claim before rewrite.apply(rewritten, chosen) {
    any cascade.known_pairs(searched, _, _) returned known {
      identical(searched, rewritten)
        and chosen == plan.decide(rewritten.palette, rewritten.found.literals, known.pairs)
    }
  }

  claim before save_all(saved, sheets, new_contents) {
    sheets.size == saved.size
      and every at, sheet in sheets { sheet.name == saved[at].text() }
      and any rewrite.apply(rewritten, _) returned all {
        identical(sheets, rewritten.sheets[..]) and new_contents == all
      }
  }

  claim if succeeds and not is_dry_run { save_all returned _ }
  claim never uses save except [save_all]

  files = distinct_files(named)
  project = read_project(tokens, files, edits_variables)
  findings = cascade.known_pairs(project)
  for warning in report.warnings(project, findings.shortfalls) + report.unmet_assignments(project) {
    Log.line("retoken: warning: {system.unquoted_line(warning)}")
  }

  outcomes = plan.decide(project.palette, project.found.literals, findings.pairs)
  contents = rewrite.apply(project, outcomes)
  if not is_dry_run { save_all(files, project.sheets, contents) }

  print(report.describe(project, findings.pairs, outcomes, is_dry_run))
}

fn print(text: Str) {
  io.with_stdout(add => add(text)) catch e {
    fail Failure.not_written("the output is incomplete: {e.text()}")
  }
}

fn run(command: Command) {
  claim before save(_, _, _) { command is :apply(_, _, options) and not options.is_dry_run }

  match command {
    :apply(tokens, stylesheets, options) =>
      apply(tokens, stylesheets, options.is_dry_run, options.edits_variables)
    :define(tokens) => print(read_palette(tokens).definitions())
  }
}

fn main() -> u8 {
  command = cli.read<Command>("retoken") catch e { return cli.report(e) }
  run(command) catch failure {
    return match failure {
      :bad_input(message) => io.report(2, "retoken: {system.unquoted_line(message)}")
      :not_written(message) => io.report(3, "retoken: {system.unquoted_line(message)}")
    }
  }

  0
}
