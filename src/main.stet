// The command: reads a leap, searches for its timing, saves its pictures and its sheet, and reports
// the landing.
import cli
import io
import system
import ./animation
import ./leap
import ./leeway
import ./outcome { Outcome }
import ./report
import ./sheet
import ./strip
import ./verdict { Verdict }

// Times a jointed figure's leap so that it lands at the requested angle.
data Options {
  leap: cli.File,  // a JSON file with the figure, its poses, the takeoff and the landing
  folder: cli.File,  // where to save animation.svg, strip.svg and, with a frame rate, frames.csv
  slow: animation.Slowdown = 1.0,  // play the animation N times slower than life
}

Options is cli.Cli { leap as "LEAP", folder as "FOLDER", slow as "--slow N" }

const sheet_name = "frames.csv"

// The ways that a run can fail. Each one holds the message for the user.
type Failure = bad_input(Text) | write_failed(Text)

// A run searches once, and the pictures, the sheet and the report are of what it found, for the
// leap that it read.
claim before leap.parse(source) { last io.read returned contents and contents == source }

claim before leeway.best_outcome(wanted) {
  leeway.best_outcome never called
    and (last leap.parse returned read_leap and identical(read_leap, wanted))
}

claim before animation.svg(shown, _) { is_outcome(shown) }
claim before strip.svg(shown) { is_outcome(shown) }

claim before sheet.text(shown, rate) { is_outcome(shown) and shown.routine.frame_rate == rate }

claim before report.text(shown) { is_outcome(shown) }

// No other verdict is ever put into words.
claim before report.label(judged) { is_final(judged) }
claim before report.measures(judged) { is_final(judged) }

claim before report.explanation(attempt, _) {
  last leeway.best_outcome returned found and identical(found.attempt, attempt)
}

spec fn is_outcome(shown: Outcome) -> Bool {
  (last leeway.best_outcome returned found and identical(found, shown))
    and shown.attempt.is_judged_by(shown.routine, shown.leap.request)
}

spec fn is_final(judged: Verdict) -> Bool {
  last leeway.best_outcome returned found and found.attempt.verdict == judged
}

// Returns whether the leap was accepted.
fn run(options: Options) -> Bool {
  source = io.read(options.leap.path()) catch e { fail Failure.bad_input("{e.unquoted()}") }
  wanted = leap.parse(source) catch e {
    fail Failure.bad_input("{options.leap.text()}: {e.message}")
  }

  found = leeway.best_outcome(wanted)
  save(options, "animation.svg", animation.svg(found, options.slow))
  save(options, "strip.svg", strip.svg(found))
  if found.routine.frame_rate is some(rate) {
    save(options, sheet_name, sheet.text(found, rate))
  } else if may_have_sheet(options) {
    io.print_error("{sheet_name} was not saved by this run, and may show another leap.")
  }

  io.write_stdout(report.text(found)) catch e {
    fail Failure.write_failed("the report is incomplete: {e.unquoted()}")
  }

  found.attempt.verdict.is_accepted()
}

fn save(options: Options, name: Str, contents: Str) {
  path: Path = "{options.folder.path()}/{name}"
  {
    io.make_folders(options.folder.path())
    if io.is_same_file(path, options.leap.path()) {
      fail Failure.bad_input("{name} would be saved over the leap's own file")
    }

    io.save(path, contents)
  } catch io.Error(e) {
    fail Failure.write_failed("{e.unquoted()}")
  }
}

// A failure to look is a reason to warn, and not to fail a run that has saved its pictures.
fn may_have_sheet(options: Options) -> Bool {
  io.exists("{options.folder.path()}/{sheet_name}") catch _ { true }
}

fn report_error(exit_code: u8, message: Str) -> u8 {
  io.report(exit_code, "somersault: {system.unquoted_line(message)}")
}

fn main() -> u8 {
  // A miss never exits with 0, and only a miss exits with 1.
  claim every leeway.best_outcome returned found {
    if result == 0 { found.attempt.verdict.is_accepted() }
  }

  claim if result == 1 {
    any leeway.best_outcome returned found { not found.attempt.verdict.is_accepted() }
  }

  // Apart from --help, it exits with 0 or 1 only when it has saved and printed all that it drew.
  claim if result <= 1 and cli.read<Options> never failed {
    (any animation.svg returned svg {
      any io.save(_, saved, _) returned _ { saved == svg.bytes }
    })
      and (any strip.svg returned svg {
        any io.save(_, saved, _) returned _ { saved == svg.bytes }
      })
      and (any report.text returned text {
        any io.write_stdout(printed) returned _ { printed == text.bytes }
      })
  }

  // On frames, that includes the sheet.
  claim result > 1
    or not (any leeway.best_outcome returned found { found.routine.frame_rate is not none })
    or (any sheet.text returned rows {
      any io.save(_, saved, _) returned _ { saved == rows.bytes }
    })

  // Without frames, she's warned of an old sheet, unless it was seen that there's none.
  claim result > 1
    or not (any leeway.best_outcome returned found { found.routine.frame_rate is none })
    or (last io.exists returned false)
    or (io.print_error called)

  options = cli.read<Options>("somersault") catch e { return cli.report(e) }
  is_accepted = run(options) catch failure {
    return match failure {
      :bad_input(message) => report_error(2, message)
      :write_failed(message) => report_error(3, message)
    }
  }

  if is_accepted { 0 } else { 1 }
}
