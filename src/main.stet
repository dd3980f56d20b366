// The command itself, and the only module that touches files or the terminal.
import cli
import io
import system
import ./fields { Mistake }
import ./planner
import ./reader
import ./report

// Fits the topics in FILE, and spaced reviews of them, into its lessons.
data Options { file: cli.File }

Options is cli.Cli { file as "FILE" }

fn report_mistake(file: cli.File, mistake: Mistake) -> u8 {
  place = if mistake.line_number is some(number) { ":{number}" } else { "" }
  message = "{file.text()}{place}: {mistake.message}"
  io.report(1, "sequencer: {system.unquoted_line(message)}")
}

fn main() -> u8 {
  options = cli.read<Options>("sequencer") catch e { return cli.report(e) }
  term = reader.read_term(io.read_text(options.file.path())) catch e {
    return match e {
      Mistake(mistake) => report_mistake(options.file, mistake)
      io.Error(reason) => io.report(2, "sequencer: {reason}")
    }
  }

  io.with_stdout(print => print(report.plan_text(term, planner.make_plan(term)))) catch e {
    return io.report(3, "sequencer: the output is incomplete: {e}")
  }

  0
}
