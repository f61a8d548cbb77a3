// The bar below a picture that shows when each hold and change comes.
import markup
import vectors { vec2 }
import ../figure { Point }
import ../outcome { Outcome }
import ../report
import ./pixels { margin, px }

const gap_above = 16.0
const bar_height = 24.0
const playhead_overhang = 4.0

// These two are below the top of the bar.
const name_baseline = 16.0
const time_baseline = 41.0
const gap_below = 19.0

pub const height = gap_above + time_baseline + gap_below

// The takeoff is at `from` and the landing at `to`, and `y` is the top of the bar.
pub type Timeline { outcome: read Outcome, from: F64, to: F64, y: F64 }

// The timeline takes up `height` from `top` down.
pub fn Timeline.new(outcome: Outcome, from: F64, to: F64, top: F64) -> Timeline {
  Timeline { outcome, from, to, y: top + gap_above }
}

// Returns where a time is, along the top of the bar.
pub fn Timeline.place(self, time: F64) -> Point {
  vec2(@from + (@to - @from) * time / @outcome.seconds(), @y)
}

// Draws a line across the bar, to be moved to a time's place.
pub fn playhead() -> Html {
  "<rect x='-1' y='{-playhead_overhang}' width='2' height='{bar_height + 2.0 * playhead_overhang}'/>"
}

pub fn Timeline.bar(self) -> Html {
  Timeline { outcome, from, to, y } = self
  last_frame = report.last_frame(outcome.routine, outcome.attempt.flight)
  last_time = last_frame else "{outcome.seconds().to_fixed(2)} s"

  // A frame's label is wider than a time's, and the last may be too wide for the margin.
  label_width = if last_frame is some(name) { 7.0 * F64(name.size) } else { 48.0 }
  inward = max(label_width / 2.0 - margin, 0.0)
  last_x = if to > from { to - inward } else { to + inward }

  names = outcome.leap.pose_names
  var parts = List<Html>(), labeled_x = F64.infinity()
  for stage in outcome.attempt.flight.stages {
    (start, end) = (@place(stage.start).x, @place(stage.end).x)
    (fill, name) = match stage.action {
      :hold(i) => ("#cfd8df", "{names[i]} {outcome.routine.holds[i].rate.abs().to_fixed(0)}°/s")
      :change(i) => ("#f6dfae", "to {names[i + 1]}")
    }

    width = (end - start).abs()
    parts.push(
      "<rect x='{px(min(start, end))}' y='{px(y)}' width='{px(width)}' height='{bar_height}' fill='{fill}'/>"
    )
    if width > 6.5 * F64(name.char_count()) {
      parts.push(note((start + end) / 2.0, y + name_baseline, name))
    }

    if (start - labeled_x).abs() > label_width and (start - last_x).abs() > label_width {
      time = report.first_frame(stage) else "{stage.start.to_fixed(2)} s"
      parts.push(note(start, y + time_baseline, time))
      labeled_x = start
    }
  }

  parts.push(note(last_x, y + time_baseline, last_time))
  Html.join(parts)
}

fn note(x: F64, y: F64, text: Str) -> Html {
  "<text x='{px(x)}' y='{px(y)}' font-size='12' text-anchor='middle'>{text}</text>\n"
}
