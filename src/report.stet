// Puts an attempt into words, for the terminal and for the pictures' captions.
import printf
import ./film
import ./flight { Flight }
import ./outcome { Outcome }
import ./plan { Stage }
import ./routine { Routine }
import ./search { Attempt }
import ./verdict { Degrees, Verdict }

pub fn label(judged: Verdict) -> Str {
  claim (result == "ACCEPTED") == judged.is_accepted()
  claim (result == "MISS") == not judged.is_accepted()

  if judged.is_accepted() { "ACCEPTED" } else { "MISS" }
}

// States the half turns and the landing error, beside what was asked for.
pub fn measures(judged: Verdict) -> Text {
  wanted = verdict.half_turns_text(judged.request.half_turns)
  sign = if judged.error() > 0 { "+" } else { "" }
  tolerance = degrees(judged.request.tolerance)
  "{judged.half_turns()} of {wanted}, landing error {sign}{judged.error()}° (tolerance {tolerance})"
}

// A flight that's no longer than this never really left.
const takeoff_seconds = 0.01

pub fn explanation(attempt: Attempt, routine: Routine) -> Text {
  judged = attempt.verdict
  if judged.is_accepted() {
    return "The requested landing angle is {degrees(judged.request.angle)}."
  }

  fault: Text = if attempt.flight.seconds() <= takeoff_seconds {
    obstacle = if judged.hits_board { "board" } else { "surface" }
    "presses into the {obstacle} at takeoff. Try more upward speed"
  } else if judged.hits_board {
    "hits the board"
  } else if not judged.is_complete {
    needed = routine.needs_from(0).to_fixed(3)
    if routine.has_holds() {
      "lands before it has reached and held its last pose. The changes and holds need {needed} s"
    } else {
      "lands before it has reached its last pose. The changes need {needed} s"
    }
  } else if judged.turns_too_far() {
    "turns too far"
  } else {
    "doesn't turn far enough"
  }

  "This is the closest attempt, and it {fault}."
}

// Says how the spin was changed, if it was.
pub fn spin_note(routine: Routine) -> Text? {
  claim (result is none) == (routine.takeoff.spin_change == 0)

  change = routine.takeoff.spin_change
  if change == 0 { return none }
  "The spin was made {change.abs()}°/s {if change < 0 { "slower" } else { "faster" }}."
}

fn degrees(angle: Degrees) -> Text { "{angle.text().without_trailing_zeros()}°" }

pub fn text(outcome: Outcome) -> Text {
  Outcome { leap, routine, attempt } = outcome
  var lines: List<Text> = [
    leap.title,
    "{label(attempt.verdict)}: {measures(attempt.verdict)}",
    explanation(attempt, routine),
  ]
  if spin_note(routine) is some(note) { lines.push(note) }
  lines.push("")
  for stage in attempt.flight.stages {
    lines.push(timed(stage.start, first_frame(stage), describe(outcome, stage)))
  }

  ending = if attempt.verdict.hits_board { "hit the board" } else { "land" }
  lines.push(
    timed(
      outcome.seconds(),
      last_frame(routine, attempt.flight),
      "{ending}, having turned {attempt.verdict.turn}°",
    )
  )
  lines.map(line => "{printf.replace_control_chars(line)}\n").join("")
}

// Names the frame on which a stage starts, if the leap is timed in frames.
pub fn first_frame(stage: Stage) -> Text? { "frame {(try stage.frame) + 1}" }

// Names the frame at which a flight ends, which needn't be a whole one.
pub fn last_frame(routine: Routine, flight: Flight) -> Text? {
  "frame {film.number_at(flight.seconds(), try routine.frame_rate)}"
}

fn timed(time: F64, frame: Text?, event: Str) -> Text {
  prefix = if frame is some(name) { "{name}: " } else { "" }
  "{time.to_fixed(3).pad_start(7)} s  {prefix}{event}"
}

fn describe(outcome: Outcome, stage: Stage) -> Text {
  (names, holds) = (outcome.leap.pose_names, outcome.routine.holds)
  match stage.action {
    :hold(i) => "hold {names[i]}, spinning at {holds[i].rate.abs().to_fixed(0)}°/s"
    :change(i) => "change to {names[i + 1]}"
  }
}
