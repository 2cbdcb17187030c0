// pending-edits [SESSION...]
//
// Runs each session through the old buffer and the new one, and prints what they did.
import cli
import io
import system
import ./comparing
import ./reports
import ./sessions { Mistake }

// Runs grid sessions through the old change buffer and the new one, and compares the results.
data Options {
  files: List<cli.File>,  // session files (default: standard input)
}

Options is cli.Cli { files as "SESSION" }

// These are diff's exit codes. With several sessions, the highest wins.
const exit_same: u8 = 0
const exit_different: u8 = 1
const exit_trouble: u8 = 2

data Outcome { report: Text, is_same: Bool }

fn run_session(text: Str) -> Outcome {
  session = sessions.parse(text)
  comparison = comparing.compare(session) catch e {
    fail Mistake { line: e.line, message: reports.obstacle_text(session.columns, e.obstacle) }
  }

  Outcome {
    report: reports.render(session.columns, comparison),
    is_same: comparison.differences.is_empty(),
  }
}

fn complain(message: Str) -> u8 {
  io.report(exit_trouble, "pending-edits: {system.unquoted_line(message)}")
}

// Reads standard input if there's no file. Returns an exit code.
fn run_file(file: cli.File?, has_heading: Bool) -> u8 {
  name: Text = if file is some(named) { "{named}" } else { "standard input" }
  bytes = io.reader_or_stdin(file?.path()).read_all() catch e { return complain("{e.unquoted()}") }
  text = bytes.utf8() else return complain("{name}: it isn't UTF-8")
  outcome = run_session(text) catch e { return complain("{name}: line {e.line}: {e.message}") }

  heading: Text = if has_heading { "== {system.unquoted_line(name)}\n" } else { "" }
  io.with_stdout(print => print(heading + outcome.report)) catch e {
    return complain("the output is incomplete: {e}")
  }

  if outcome.is_same { exit_same } else { exit_different }
}

fn main() -> u8 {
  options = cli.read<Options>("pending-edits") catch e { return cli.report(e) }
  if options.files.is_empty() { return run_file(none, has_heading: false) }

  var worst = exit_same
  for file in options.files {
    worst = max(worst, run_file(file, has_heading: options.files.size > 1))
  }

  worst
}
