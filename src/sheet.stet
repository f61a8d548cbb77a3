// Writes a flight as CSV, with a row for each frame, so that an animator can pose her own figure.
import csv
import ./figure
import ./film { FrameRate }
import ./motion { Frame }
import ./outcome { Outcome }
import ./report

pub fn text(outcome: Outcome, rate: FrameRate) -> Text {
  var sheet = csv.Writer.for_programs(',', line_ending: :lf)
  sheet.write_row(
    ["frame", "seconds", "x", "y", "angle"] + outcome.leap.limb_names[1..] + ["verdict"]
  )
  label = report.label(outcome.attempt.verdict)
  for i, frame in outcome.attempt.flight.whole_frames(outcome.routine, rate) {
    sheet.write_row(["{i + 1}"] + measures(outcome, frame) + [label])
  }

  end = outcome.landing()
  sheet.write_row([film.number_at(end.time, rate)] + measures(outcome, end) + [label])
  sheet.take_text()
}

fn measures(outcome: Outcome, frame: Frame) -> List<Text> {
  base = outcome.routine.body.shape(frame.pose).bones[0].base
  place = frame.center
    + figure.direction(frame.angle + 90.0) * base.x
    + figure.direction(frame.angle) * base.y
  [fixed(frame.time, 3), fixed(place.x, 4), fixed(place.y, 4), fixed(frame.angle, 2)]
    + frame.pose.bends[1..].map(bend => fixed(bend, 2))
}

// A number that rounds to 0 has no sign.
fn fixed(value: F64, places: Int) -> Text {
  digits = value.abs().to_fixed(places)
  if value < 0.0 and digits != 0.0.to_fixed(places) { "-{digits}" } else { digits }
}
