// The command that drives the library: it reads one case, and prints its statement.
import cli
import io
import system
import ./benefits { read_case, replay }
import ./report { text_report }

// Replays an unemployment claim, and says what remains and how payments can resume.
data Options {
  file: cli.FileOrDash?,  // the case, as JSON (default: standard input)
}

Options is cli.Cli { file as "CASE" }

fn report_error(exit_code: u8, message: Str) -> u8 {
  io.report(exit_code, "benefit-weeks: {system.unquoted_line(message)}")
}

fn main() -> u8 {
  options = cli.read<Options>("benefit-weeks") catch e { return cli.report(e) }
  source = io.reader_or_stdin(options.file?.path()).read_all() catch e {
    return report_error(2, "{e}")
  }

  statement = replay(read_case(source)) catch e { return report_error(1, "{e}") }
  io.with_stdout(print => print(text_report(statement))) catch e {
    return report_error(3, "the output is incomplete: {e}")
  }

  0
}
