// The command that drives the library: it reads one case, and prints its statement.
import cli
import io
import json
import system
import ./benefits { read_case, replay }
import ./history { Mistake }
import ./json_report { json_report }
import ./report { text_report }

// Replays an unemployment claim, and says what remains and how payments can resume.
data Options {
  file: cli.FileOrDash?,  // the case, as JSON (default: standard input)
  json: Bool,             // print the statement as JSON
}

Options is cli.Cli { file as "CASE" }

fn report_error(exit_code: u8, message: Str) -> u8 {
  io.report(exit_code, "benefit-weeks: {system.unquoted_line(message)}")
}

// The error's own text is meant for logs, so it leaves out names such as a penalty rule's.
fn describe_json_error(error: json.Error) -> Text {
  if error.path.is_empty() { "{error}" } else { "{error.path}: {error.reason}" }
}

fn main() -> u8 {
  options = cli.read<Options>("benefit-weeks") catch e { return cli.report(e) }
  source = io.reader_or_stdin(options.file?.path()).read_all() catch e {
    return report_error(2, "{e}")
  }

  statement = replay(read_case(source)) catch e {
    return match e {
      json.Error(error) => report_error(1, describe_json_error(error))
      Mistake(mistake) => report_error(1, "{mistake}")
    }
  }

  output = if options.json { json_report(statement) } else { text_report(statement) }
  io.with_stdout(print => print(output)) catch e {
    return report_error(3, "the output is incomplete: {e}")
  }

  0
}
