// The bar below a picture that shows when each hold and change comes.
import markup
import ../outcome { Outcome }
import ../report
import ./pixels { margin, px }

pub const height = 76.0

// Draws a bar of the flight's stages, with the takeoff at `from` and the landing at `to`.
pub fn bar(outcome: Outcome, from: F64, to: F64, y: F64) -> Html {
  last_frame = report.last_frame(outcome.routine, outcome.attempt.flight)
  last_time = last_frame else "{outcome.seconds().to_fixed(2)} s"

  // A frame's label is wider than a time's, and the last may be too wide for the margin.
  label_width = if last_frame is some(name) { 7.0 * F64(name.size) } else { 48.0 }
  inward = max(label_width / 2.0 - margin, 0.0)
  last_x = if to > from { to - inward } else { to + inward }

  var parts = List<Html>(), labeled_x = F64.infinity()
  for stage in outcome.attempt.flight.stages {
    start = from + (to - from) * stage.start / outcome.seconds()
    end = from + (to - from) * stage.end / outcome.seconds()
    (fill, name) = match stage.action {
      :hold(i) => (
        "#cfd8df",
        "{outcome.leap.pose_names[i]} {outcome.routine.holds[i].rate.abs().to_fixed(0)}°/s",
      )
      :change(i) => ("#f6dfae", "to {outcome.leap.pose_names[i + 1]}")
    }

    width = (end - start).abs()
    parts.push(
      "<rect x='{px(min(start, end))}' y='{px(y)}' width='{px(width)}' height='24' fill='{fill}'/>"
    )
    if width > 6.5 * F64(name.char_count()) {
      parts.push(note((start + end) / 2.0, y + 16.0, name))
    }

    if (start - labeled_x).abs() > label_width and (start - last_x).abs() > label_width {
      time = report.first_frame(stage) else "{stage.start.to_fixed(2)} s"
      parts.push(note(start, y + 41.0, time))
      labeled_x = start
    }
  }

  parts.push(note(last_x, y + 41.0, last_time))
  Html.join(parts)
}

fn note(x: F64, y: F64, text: Str) -> Html {
  "<text x='{px(x)}' y='{px(y)}' font-size='12' text-anchor='middle'>{text}</text>\n"
}
