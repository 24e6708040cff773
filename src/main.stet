// gown JOB DRAWING
//
// Reads a job file, nests its pieces, saves a drawing of them, and prints the length to unroll.
import cli
import io
import system
import ./drawing
import ./job { Job }
import ./job_file
import ./job_lines { Mistake }
import ./layout { Layout }
import ./nest { Effort }
import ./report

// Nests a gown's pattern pieces on cloth, and says how much to unroll.
data Options {
  job: cli.File,      // the cloth and the pieces
  drawing: cli.File,  // where to save the layout, as SVG
  grid: Grid = 1.0,   // the step that pieces slide by, in millimeters
  tries: Size?,       // how many arrangements to try; the default suits the number of pieces
  seed: u64 = 1,      // another seed gives another layout
}

Options is cli.Cli { job as "JOB", drawing as "DRAWING", grid as "--grid MM" }

type Grid = Decimal(2) where 0.1 <= it <= 100.0

table Trouble | exit_code: u8 {
  no_layout   | 1
  bad_input   | 2
  lost_output | 3
}

type Failure { trouble: Trouble, message: Text }

// No file is written until there's a layout that has passed the check, and no layout is reported
// until its drawing is saved.
claim before io.save(_, _) { Layout.check returned _ }
claim before report.text(layout) { drawing.svg(layout) returned _ and io.save returned _ }
claim never uses files except [io.read_text, check_destination, io.save]

// A file with anything but a drawing in it is never replaced, even one that came during the search.
claim before io.save(path, _) {
  after Layout.check returned _ { has_nothing_to_keep(path) }
}

spec fn has_nothing_to_keep(path: Path) -> Bool {
  any io.stat(place) returned found {
    place == path
      and if found?.kind == :file {
        every contents: List<u8> {
          if io.holds(path.display(), contents) {
            contents.is_empty() or contents.starts_with("<svg")
          }
        }
      }
  }
}

fn read_job(options: Options) -> Job {
  claim if succeeds { last job_file.parse returned parsed and result == parsed }

  text = io.read_text(options.job.path()) catch e {
    fail Failure { trouble: :bad_input, message: "{e}" }
  }

  job_file.parse(text) catch Mistake { line, message } {
    place = if line is some(number) { "{options.job.text()}:{number}" } else { options.job.text() }
    fail Failure { trouble: :bad_input, message: "{place}: {message}" }
  }
}

fn lay_out(options: Options) -> Layout {
  claim if succeeds { last job_file.parse returned parsed and result.job == parsed }

  job = read_job(options)
  effort = Effort { grid: options.grid.units, tries: options.tries, seed: options.seed }
  nest.nest(job, effort) catch refusal {
    fail Failure { trouble: :no_layout, message: refusal.message() }
  }
}

fn run(options: Options) {
  check_destination(options)
  layout = lay_out(options)
  check_destination(options)  // A file may have been saved there during the search.
  publish(layout, options.drawing.path())
}

fn check_destination(options: Options) {
  claim never uses files except [files.read]

  // This comes first, since a failure to compare two paths doesn't say which is at fault.
  path = options.drawing.path()
  found = io.stat(path) catch e { fail Failure { trouble: :lost_output, message: "{e}" } }
  is_same_file = io.is_same_file(options.job.path(), path) catch e {
    fail Failure { trouble: :bad_input, message: "{e}" }
  }

  if is_same_file {
    fail Failure { trouble: :bad_input, message: "the drawing would replace the job" }
  }

  // Only an ordinary file has anything to lose, and reading a device or a pipe could wait forever.
  if found?.kind != :file { return }

  var start = [u8(0); 4]
  size = io.open(path).read_at(0, edit start) catch e {
    fail Failure { trouble: :bad_input, message: "{e}" }
  }

  if size > 0 and start[..size] != "<svg".bytes {
    message = "{path.display()} isn't a drawing, so it won't be replaced"
    fail Failure { trouble: :bad_input, message }
  }
}

fn publish(layout: Layout, drawing_path: Path) {
  io.save(drawing_path, drawing.svg(layout)) catch e {
    fail Failure { trouble: :lost_output, message: "{e}" }
  }

  io.with_stdout(add => add(report.text(layout))) catch e {
    fail Failure { trouble: :lost_output, message: "the output is incomplete: {e}" }
  }
}

fn main() -> u8 {
  options = cli.read<Options>("gown") catch e { return cli.report(e) }
  run(options) catch failure {
    return io.report(failure.trouble.exit_code, "gown: {system.unquoted_line(failure.message)}")
  }

  0
}
