// The mark for the center of mass.
import markup
import ../figure { Point }
import ../motion { Frame }
import ../outcome { Outcome }
import ./pixels { View, precision, px }

// With its outline, a mark is five strokes across.
pub type Mark { stroke: F64 }

const max_mark_stroke = 1.5

// A mark spans at most a quarter of the most compact pose, of the leap's own and these frames'.
pub fn Mark.new(outcome: Outcome, view: View, frames: [Frame]) -> Mark {
  body = outcome.routine.body
  var poses = outcome.routine.holds.map(hold => hold.pose) + frames.map(frame => frame.pose)
  poses.dedup()
  stroke_per_meter = view.scale / 4.0 / 5.0
  var stroke = max_mark_stroke
  for pose in poses {
    shape = body.shape(pose)

    // The span is at least the reach, which is much quicker to find.
    if body.reach(shape) * stroke_per_meter < stroke {
      stroke = min(stroke, body.span(shape) * stroke_per_meter)
    }
  }

  Mark { stroke: (stroke / precision).floor() * precision }
}

pub fn Mark.at(self, center: Point) -> Html {
  "<circle cx='{px(center.x)}' cy='{px(center.y)}' r='{px(2.0 * @stroke)}' fill='#fff' stroke='#26323d' stroke-width='{px(@stroke)}'/>"
}
