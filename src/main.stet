// gown JOB
//
// Reads a job file, nests its pieces, and prints the length to unroll.
import cli
import io
import system
import ./job_file
import ./job_lines { Mistake }
import ./layout { Layout }
import ./marker { TooWide }
import ./millimeters { show }
import ./nest
import ./report

// Nests a gown's pattern pieces on cloth, and says how much to unroll.
data Options {
  job: cli.File,     // the cloth and the pieces
  grid: Grid = 1.0,  // the step that pieces slide by, in millimeters
}

Options is cli.Cli { job as "JOB", grid as "--grid MM" }

type Grid = Decimal(2) where 0.1 <= it <= 100.0

table Trouble | exit_code: u8 {
  no_layout   | 1
  bad_input   | 2
  lost_output | 3
}

type Failure { trouble: Trouble, message: Text }

fn lay_out(options: Options) -> Layout {
  text = io.read_text(options.job.path()) catch e {
    fail Failure { trouble: :bad_input, message: "{e}" }
  }

  job = job_file.parse(text) catch Mistake { line, message } {
    place = if line is some(number) { "{options.job.text()}:{number}" } else { options.job.text() }
    fail Failure { trouble: :bad_input, message: "{place}: {message}" }
  }

  nest.nest(job, options.grid.units) catch TooWide { piece, width } {
    message = "{piece} needs {show(width)} mm across the grain, and the cloth is narrower"
    fail Failure { trouble: :no_layout, message }
  }
}

fn run(options: Options) {
  layout = lay_out(options)
  io.with_stdout(add => add(report.text(layout))) catch e {
    fail Failure { trouble: :lost_output, message: "the output is incomplete: {e}" }
  }
}

fn main() -> u8 {
  options = cli.read<Options>("gown") catch e { return cli.report(e) }
  run(options) catch failure {
    return io.report(failure.trouble.exit_code, "gown: {system.unquoted_line(failure.message)}")
  }

  0
}
