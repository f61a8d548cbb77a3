// Writes a flight as CSV, with a row for each frame, so that an animator can pose her own figure.
import csv
import ./figure
import ./film { FrameRate }
import ./leap { Leap }
import ./motion { Frame }
import ./report
import ./search { Attempt }

pub fn text(leap: Leap, attempt: Attempt, rate: FrameRate) -> Text {
  var sheet = csv.Writer.for_programs(',', line_ending: :lf)
  sheet.write_row(["frame", "seconds", "x", "y", "angle"] + leap.limb_names[1..] + ["verdict"])
  label = report.label(attempt.verdict)
  for i, frame in attempt.flight.whole_frames(leap.routine, rate) {
    sheet.write_row(["{i + 1}"] + measures(leap, frame) + [label])
  }

  end = attempt.flight.landing(leap.routine)
  sheet.write_row([film.number_at(end.time, rate)] + measures(leap, end) + [label])
  sheet.take_text()
}

fn measures(leap: Leap, frame: Frame) -> List<Text> {
  base = leap.routine.body.shape(frame.pose).bones[0].base
  place = frame.center
    + figure.direction(frame.angle + 90.0) * base.x
    + figure.direction(frame.angle) * base.y
  [fixed(frame.time, 3), fixed(place.x, 4), fixed(place.y, 4), fixed(frame.angle, 2)]
    + frame.pose.bends[1..].map(bend => fixed(bend, 2))
}

// A number that rounds to 0 has no sign.
fn fixed(value: F64, places: Int) -> Text {
  digits = value.abs().to_fixed(places)
  if value < 0.0 and digits != 0.0.to_fixed(places) { "-{digits}" } else { digits }
}
