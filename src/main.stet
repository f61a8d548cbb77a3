// The command: reads a leap, searches for its timing, saves its pictures and reports the landing.
import cli
import io
import system
import ./animation
import ./leap
import ./report
import ./search
import ./strip

// Times a jointed figure's leap so that it lands at the requested angle.
data Options {
  leap: cli.File,  // a JSON file with the figure, its poses, the takeoff and the landing
  folder: cli.File,  // where to save animation.svg and strip.svg
  slow: animation.Slowdown = 1.0,  // play the animation N times slower than life
}

Options is cli.Cli { leap as "LEAP", folder as "FOLDER", slow as "--slow N" }

// The ways that a run can fail. Each one holds the message for the user.
type Failure = bad_input(Text) | write_failed(Text)

// Returns whether the leap was accepted.
fn run(options: Options) -> Bool {
  source = io.read(options.leap.path()) catch e { fail Failure.bad_input("{e.unquoted()}") }
  wanted = leap.parse(source) catch e {
    fail Failure.bad_input("{options.leap.text()}: {e.message}")
  }

  attempt = search.best_attempt(wanted.routine, wanted.request)
  save(options, "animation.svg", animation.svg(wanted, attempt, options.slow))
  save(options, "strip.svg", strip.svg(wanted, attempt))
  io.write_stdout(report.text(wanted, attempt)) catch e {
    fail Failure.write_failed("the report is incomplete: {e.unquoted()}")
  }

  attempt.verdict.is_accepted()
}

fn save(options: Options, name: Str, svg: Str) {
  path: Path = "{options.folder.path()}/{name}"
  {
    io.make_folders(options.folder.path())
    if io.is_same_file(path, options.leap.path()) {
      fail Failure.bad_input("{name} would be saved over the leap's own file")
    }

    io.save(path, svg)
  } catch io.Error(e) {
    fail Failure.write_failed("{e.unquoted()}")
  }
}

fn report_error(exit_code: u8, message: Str) -> u8 {
  io.report(exit_code, "somersault: {system.unquoted_line(message)}")
}

fn main() -> u8 {
  options = cli.read<Options>("somersault") catch e { return cli.report(e) }
  is_accepted = run(options) catch failure {
    return match failure {
      :bad_input(message) => report_error(2, message)
      :write_failed(message) => report_error(3, message)
    }
  }

  if is_accepted { 0 } else { 1 }
}
