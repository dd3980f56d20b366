// The command itself, and the only module that touches files or the terminal.
import cli
import io
import system
import ./fields { Mistake }
import ./revision

claim never uses files except [files.read, io.update]

// Fits the topics in FILE, and spaced reviews of them, into its lessons. Prints the plan, and
// writes it into FILE under each lesson that isn't marked taught or canceled.
data Options {
  file: cli.File,
  dry_run: Bool,  // print the plan, but leave FILE as it is
}

Options is cli.Cli { file as "FILE", dry_run as "-n --dry-run" }

// Returns the report.
fn replan(path: Path, is_dry_run: Bool) -> Text {
  claim if is_dry_run { io.update never called }

  if is_dry_run { return revision.revise(io.read(path)).report }

  var report = ""
  io.update(path, contents => {
    revised = revision.revise(contents else fail io.error(path, :missing))
    report = revised.report
    copy revised.file.bytes
  })

  report
}

fn report_mistake(file: cli.File, mistake: Mistake) -> u8 {
  place = if mistake.line_number is some(number) { ":{number}" } else { "" }
  message = "{file.text()}{place}: {mistake.message}"
  io.report(1, "sequencer: {system.unquoted_line(message)}")
}

fn main() -> u8 {
  options = cli.read<Options>("sequencer") catch e { return cli.report(e) }
  report = replan(options.file.path(), options.dry_run) catch e {
    return match e {
      Mistake(mistake) => report_mistake(options.file, mistake)
      io.Error(reason) => io.report(2, "sequencer: {reason}")
    }
  }

  io.with_stdout(print => print(report)) catch e {
    return io.report(3, "sequencer: the output is incomplete: {e}")
  }

  0
}
