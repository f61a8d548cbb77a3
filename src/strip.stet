// Draws a flight as a strip of overlaid poses, at equal steps of time.
//
// A diver barely moves forward, so the poses would hide one another in their true places. Heights
// and angles are true, but the strip's width stands for time.
//
// A pose that hits the board is then nowhere near it. So that pose stands apart, beyond the others,
// with the end of the board drawn again in its true place beside it.
import markup
import vectors { vec2 }
import ./figure { Point }
import ./motion { Frame }
import ./outcome { Outcome }
import ./picture/limbs
import ./picture/mark { Mark }
import ./picture/page { Page, Room }
import ./picture/pixels { View, margin, pair, px }
import ./picture/scenery
import ./verdict

const width = 1280.0
const max_reach = 100.0

pub fn svg(outcome: Outcome) -> Text {
  room = Room.new(outcome)
  scale = room.max_scale(max_reach)
  reach = room.reach * scale
  inset = margin + reach
  ahead = outcome.routine.takeoff.ahead()
  (from, last_x) = if ahead < 0.0 { (width - inset, inset) } else { (inset, width - inset) }
  to = if outcome.attempt.verdict.hits_board { last_x - ahead * (inset + reach) } else { last_x }

  layout = Page.new(outcome, room, scale, width, takeoff_x: from)
  view = layout.view
  pace = (to - from) / outcome.seconds()

  // There are enough poses that each overlaps the next, and that the eye can follow the rotation.
  turn = verdict.to_float(outcome.attempt.verdict.turn).abs()
  steps = max((to - from).abs() / (1.2 * reach), turn / 36.0).to_int_clamped(8, 32)
  frames = outcome.even_frames(steps)
  var centers = frames.map(frame => place(view, pace, frame)), poses = List<Html>()
  centers[steps].x = last_x
  for i, frame in frames {
    opacity = if i == 0 or i == steps { 1.0 } else { 0.5 + 0.3 * F64(i) / F64(steps) }
    poses.push(pose(outcome, view, frame, centers[i], opacity))
  }

  var path = outcome.even_frames(96).map(frame => place(view, pace, frame))
  var boards = scenery.board(outcome, view, width)
  if outcome.attempt.verdict.hits_board {
    path.push(centers[steps])
    beside = board_beside(outcome, view, frames[steps], last_x, layout.target_length)
    boards = Html.join([boards, beside])
  }

  mark = Mark.new(outcome, view, frames)
  picture = Html.join([
    scenery.surface(outcome, view),
    boards,
    scenery.dashed_path(path),
    scenery.target(outcome, centers[steps], layout.target_length),
    Html.join(poses),
    Html.join(centers.map(center => mark.at(center))),
    layout.timeline(outcome, from, to).bar(),
  ])
  layout.svg(picture)
}

// Returns where a frame's center of mass goes, at `pace` pixels a second.
fn place(view: View, pace: F64, frame: Frame) -> Point {
  vec2(view.origin.x + pace * frame.time, view.place(frame.center).y)
}

// Draws the board as it lies to a frame whose center of mass is at `x`, from `behind` that.
fn board_beside(outcome: Outcome, view: View, frame: Frame, x: F64, behind: F64) -> Html {
  solid = outcome.routine.board else panic("only a board can be hit")
  moved = View { ..view, origin: vec2(x - frame.center.x * view.scale, view.origin.y) }
  scenery.board(outcome, moved, behind + (moved.place(solid.end).x - x) * solid.ahead)
}

fn pose(outcome: Outcome, view: View, frame: Frame, center: Point, opacity: F64) -> Html {
  body = outcome.routine.body
  shape = body.shape(frame.pose)
  var parts = List<Html>()
  for i in limbs.back_to_front(outcome.leap) {
    outline = limbs.outline(body.limbs[i], view.scale)
    transform = limbs.bone_transform(view, shape.bones[i])
    parts.push(
      "<path transform='{transform}' d='{outline}' fill='{outcome.leap.paints[i].color}'/>\n"
    )
  }

  "<g class='pose' opacity='{px(opacity)}' transform='translate({pair(center)}) rotate({px(frame.angle)})'>\n{parts}</g>\n"
}
