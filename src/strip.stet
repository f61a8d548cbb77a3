// Draws a flight as a strip of overlaid poses, at equal steps of time.
//
// A diver barely moves forward, so the poses would hide one another in their true places. Heights
// and angles are true, but the strip's width stands for time.
//
// A pose that hits the board is then nowhere near it. So that pose stands apart, beyond the others,
// with the end of the board drawn again in its true place beside it.
import markup
import vectors { vec2 }
import ./figure { Point }
import ./motion { Frame }
import ./outcome { Outcome }
import ./picture/limbs
import ./picture/mark { Mark }
import ./picture/page
import ./picture/pixels { View, margin, pair, px }
import ./picture/scenery
import ./picture/timeline
import ./verdict

const width = 1280.0
const max_flight_height = 560.0
const max_reach = 100.0

pub fn svg(outcome: Outcome) -> Text {
  room = page.room_for(outcome)
  scale = min(max_flight_height / room.top, max_reach / room.reach)
  reach = room.reach * scale
  inset = margin + reach
  ahead = if outcome.routine.takeoff.forward < 0.0 { -1.0 } else { 1.0 }
  (from, last_x) = if ahead < 0.0 { (width - inset, inset) } else { (inset, width - inset) }
  to = if outcome.attempt.verdict.hits_board { last_x - ahead * (inset + reach) } else { last_x }

  top = page.caption_height(outcome, width)
  view = View { origin: vec2(from, top + room.top * scale), scale }
  pace = (to - from) / outcome.seconds()

  // There are enough poses that each overlaps the next, and that the eye can follow the rotation.
  turn = verdict.to_float(outcome.attempt.verdict.turn).abs()
  steps = max((to - from).abs() / (1.2 * reach), turn / 36.0).to_int_clamped(8, 32)
  frames = outcome.even_frames(steps)
  var centers = frames.map(frame => place(view, pace, frame)), poses = List<Html>()
  centers[steps].x = last_x
  for i, frame in frames {
    opacity = if i == 0 or i == steps { 1.0 } else { 0.5 + 0.3 * F64(i) / F64(steps) }
    poses.push(pose(outcome, view, frame, centers[i], opacity))
  }

  var path = outcome.even_frames(96).map(frame => place(view, pace, frame))
  var boards = scenery.board(outcome, view, width)
  if outcome.attempt.verdict.hits_board {
    path.push(centers[steps])
    boards = Html.join([boards, board_beside(outcome, view, frames[steps], last_x, reach + 14.0)])
  }

  mark = Mark.new(outcome, view, frames)
  timeline_y = view.origin.y + scenery.surface_depth + 16.0
  picture = Html.join([
    scenery.surface(outcome, view),
    boards,
    scenery.dashed_path(path),
    scenery.target(outcome, centers[steps], reach + 14.0),
    Html.join(poses),
    Html.join(centers.map(center => mark.at(center))),
    timeline.bar(outcome, from, to, timeline_y),
  ])
  height = view.origin.y + scenery.surface_depth + timeline.height
  page.svg(outcome, vec2(width, height), picture)
}

// Returns where a frame's center of mass goes, at `pace` pixels a second.
fn place(view: View, pace: F64, frame: Frame) -> Point {
  vec2(view.origin.x + pace * frame.time, view.place(frame.center).y)
}

// Draws the board as it lies to a frame whose center of mass is at `x`, from `behind` that.
fn board_beside(outcome: Outcome, view: View, frame: Frame, x: F64, behind: F64) -> Html {
  solid = outcome.routine.board else panic("only a board can be hit")
  moved = View { ..view, origin: vec2(x - frame.center.x * view.scale, view.origin.y) }
  scenery.board(outcome, moved, behind + (moved.place(solid.end).x - x) * solid.ahead)
}

fn pose(outcome: Outcome, view: View, frame: Frame, center: Point, opacity: F64) -> Html {
  body = outcome.routine.body
  shape = body.shape(frame.pose)
  var parts = List<Html>()
  for i in limbs.back_to_front(outcome.leap) {
    outline = limbs.outline(body.limbs[i], view.scale)
    transform = limbs.bone_transform(view, shape.bones[i])
    parts.push(
      "<path transform='{transform}' d='{outline}' fill='{outcome.leap.paints[i].color}'/>\n"
    )
  }

  "<g class='pose' opacity='{px(opacity)}' transform='translate({pair(center)}) rotate({px(frame.angle)})'>\n{parts}</g>\n"
}
