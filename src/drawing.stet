// The parts that both pictures are made of. Positions on the page are in pixels, with y down.
import markup
import vectors { vec2 }
import ./figure { Bone, Limb, Point }
import ./motion { Frame }
import ./outcome { Outcome }
import ./report
import ./title
import ./verdict

pub const margin = 32.0
pub const surface_depth = 36.0
pub const timeline_height = 76.0

// Places the world on the page. `origin` is the point on the surface below the takeoff.
pub data View { origin: Point, scale: F64 }

pub fn View.place(self, point: Point) -> Point { @origin + @offset(point) }

pub fn View.offset(self, distance: Point) -> Point { vec2(distance.x, -distance.y) * @scale }

const precision = 0.01  // Of the numbers that `px` writes.

pub fn px(value: F64) -> Text { value.to_fixed(2).without_trailing_zeros() }

pub fn pair(point: Point) -> Text { "{px(point.x)} {px(point.y)}" }

// Returns frames at equal steps of time, from the takeoff to the landing.
pub fn even_frames(outcome: Outcome, steps: Int) -> List<Frame> {
  require steps > 0
  claim result.size == steps + 1
    and identical(result[steps], outcome.attempt.flight.landing(outcome.routine))

  seconds = outcome.seconds()
  var frames = List<Frame>()
  for i in 0..steps {
    frames.push(outcome.frame_at(seconds * (F64(i) / F64(steps))))
  }

  frames.push(outcome.frame_at(seconds))
  frames
}

// The room that a flight needs, in meters. `reach` is the figure's, from its center of mass.
pub data Room { top: F64, reach: F64 }

pub fn room_for(outcome: Outcome) -> Room {
  body = outcome.routine.body
  var room = Room { top: 0.0, reach: 0.0 }
  for frame in even_frames(outcome, 200) {
    shape = body.shape(frame.pose)
    room.top = max(room.top, frame.center.y + body.extent(shape, -frame.angle))
    room.reach = max(room.reach, body.reach(shape))
  }

  // A flight can end near its top, where the target would reach into the caption.
  room.top = max(room.top, outcome.landing().center.y + room.reach)
  room
}

const title_size = 22.0
const title_spacing = 27.0
const spin_note_spacing = 20.0

fn title_lines(outcome: Outcome, page_width: F64) -> List<Text> {
  title.lines(outcome.leap.title, (page_width - 2.0 * margin) / title_size)
}

// Returns the room above the flight, which grows with the title and with a note on the spin.
pub fn caption_height(outcome: Outcome, page_width: F64) -> F64 {
  note_height = if report.spin_note(outcome.routine) is none { 0.0 } else { spin_note_spacing }
  89.0 + title_spacing * F64(title_lines(outcome, page_width).size) + note_height
}

// Wraps a picture in its caption, so that none is ever shown without its verdict.
pub fn page(outcome: Outcome, size: Point, picture: Html) -> Text {
  (label, measures) =
    (report.label(outcome.attempt.verdict), report.measures(outcome.attempt.verdict))
  color = if outcome.attempt.verdict.is_accepted() { "#1b7a4b" } else { "#c62828" }
  var heading = List<Html>(), y = 15.0
  for line in title_lines(outcome, size.x) {
    y += title_spacing
    heading.push(
      "<text x=\"{margin}\" y=\"{y}\" font-size=\"{title_size}\" font-weight=\"bold\">{line}</text>"
    )
  }

  spin_note: Html = match report.spin_note(outcome.routine) {
    some(text) => "\n<text x=\"{margin}\" y=\"{y + 49.0 + spin_note_spacing}\" font-size=\"14\" fill=\"#66727d\">{text}</text>"
    none => ""
  }

  svg: Html = """
    <svg xmlns="http://www.w3.org/2000/svg" width="{px(size.x)}" height="{px(size.y)}" viewBox="0 0 {pair(size)}" font-family="Helvetica, Arial, sans-serif" fill="#26323d">
    <title>{outcome.leap.title}</title>
    <rect width="100%" height="100%" fill="#fbf8f1"/>
    {picture}
    {heading}
    <text x="{margin}" y="{y + 27.0}" font-size="16" fill="{color}"><tspan font-weight="bold">{label}:</tspan> {measures}</text>
    <text x="{margin}" y="{y + 49.0}" font-size="14" fill="#66727d">{report.explanation(outcome.attempt, outcome.routine)}</text>{spin_note}
    </svg>

    """
  svg.xml()
}

// Returns the limbs' positions in the figure, from the back layer to the front.
pub fn back_to_front(outcome: Outcome) -> List<Int> {
  List.filled_by(outcome.leap.paints.size, i => i).sorted_by(i => outcome.leap.paints[i].layer)
}

// Returns the path around a limb whose base is at the origin, and that points up.
pub fn outline(limb: Limb, scale: F64) -> Text {
  length = limb.length * scale
  (base, tip) = (limb.base_width * scale / 2.0, limb.tip_width * scale / 2.0)

  // If one end barely sticks out of the other, the arc around the larger would be rounded to end
  // where it starts, and a viewer would leave it out.
  if length + tip < base + precision { return circle(0.0, base) }
  if length + base < tip + precision { return circle(-length, tip) }

  // The sides touch both ends' circles, in these directions from their centers.
  taper = (base - tip) / length
  right = vec2((1.0 - taper * taper).sqrt(), -taper)
  left = vec2(-right.x, right.y)
  end = vec2(0.0, -length)
  "M{pair(left * base)}L{pair(end + left * tip)}"
    + arc(tip, taper < 0.0, end + right * tip)
    + "L{pair(right * base)}"
    + arc(base, taper > 0.0, left * base)
    + "Z"
}

fn circle(y: F64, radius: F64) -> Text {
  (left, right) = (vec2(-radius, y), vec2(radius, y))
  "M{pair(left)}{arc(radius, false, right)}{arc(radius, false, left)}Z"
}

fn arc(radius: F64, is_large: Bool, to: Point) -> Text {
  "A{px(radius)} {px(radius)} 0 {if is_large { 1 } else { 0 }} 1 {pair(to)}"
}

pub fn bone_transform(view: View, bone: Bone) -> Text {
  "translate({pair(view.offset(bone.base))}) rotate({px(bone.angle)})"
}

// The mark for the center of mass. With its outline, it's five strokes across.
pub type Mark { stroke: F64 }

const max_mark_stroke = 1.5

// A mark spans at most a quarter of the most compact pose, of the leap's own and these frames'.
pub fn Mark.new(outcome: Outcome, view: View, frames: [Frame]) -> Mark {
  body = outcome.routine.body
  var poses = outcome.routine.holds.map(hold => hold.pose) + frames.map(frame => frame.pose)
  poses.dedup()
  stroke_per_meter = view.scale / 4.0 / 5.0
  var stroke = max_mark_stroke
  for pose in poses {
    shape = body.shape(pose)

    // The span is at least the reach, which is much quicker to find.
    if body.reach(shape) * stroke_per_meter < stroke {
      stroke = min(stroke, body.span(shape) * stroke_per_meter)
    }
  }

  Mark { stroke: (stroke / precision).floor() * precision }
}

pub fn Mark.at(self, center: Point) -> Html {
  "<circle cx='{px(center.x)}' cy='{px(center.y)}' r='{px(2.0 * @stroke)}' fill='#fff' stroke='#26323d' stroke-width='{px(@stroke)}'/>"
}

pub fn dashed_path(points: [Point]) -> Html {
  line = points.map(point => pair(point)).join(" ")
  "<polyline points='{line}' fill='none' stroke='#8794a1' stroke-width='1.5' stroke-dasharray='2 5' stroke-linecap='round'/>"
}

pub fn surface(outcome: Outcome, view: View) -> Html {
  (fill, edge) = match outcome.leap.surface {
    :water => ("#bfe1f0", "#4a9cc4")
    :ground => ("#e2d9c3", "#94835c")
  }

  y = px(view.origin.y)
  "<rect y='{y}' width='100%' height='{surface_depth}' fill='{fill}'/><rect y='{y}' width='100%' height='2' fill='{edge}'/>"
}

// Draws the board from its end, back for `length` pixels. It's thin, since a limb may pass just
// below it.
pub fn board(outcome: Outcome, view: View, length: F64) -> Html {
  solid = outcome.routine.board else return ""
  end = view.place(solid.end)
  left = if solid.ahead > 0.0 { end.x - length } else { end.x }
  "<rect x='{px(left)}' y='{px(end.y)}' width='{px(length)}' height='2' fill='#7d8b96'/>"
}

// Draws the requested angle through the center of mass at the landing, with its tolerance.
pub fn target(outcome: Outcome, center: Point, length: F64) -> Html {
  // A wedge of a quarter turn or more to each side is a whole disk.
  spread = figure.direction(min(verdict.to_float(outcome.leap.request.tolerance), 90.0)) * length
  wedge = "M0 0L{pair(vec2(-spread.x, -spread.y))}{arc(length, false, vec2(spread.x, -spread.y))}"
    + "L{pair(vec2(-spread.x, spread.y))}A{px(length)} {px(length)} 0 0 0 {pair(spread)}Z"
  """
    <g transform="translate({pair(center)}) rotate({outcome.leap.request.angle.text()})">
    <path d="{wedge}" fill="#1b7a4b" opacity="0.18"/>
    <path d="M0 {px(length)}V{px(-length)}m-4 8l4 -8l4 8" fill="none" stroke="#1b7a4b" stroke-width="1.2"/>
    </g>
    """
}

// Draws a bar of the flight's stages, with the takeoff at `from` and the landing at `to`.
pub fn timeline(outcome: Outcome, from: F64, to: F64, y: F64) -> Html {
  last_frame = report.last_frame(outcome.routine, outcome.attempt.flight)
  last_time = last_frame else "{outcome.seconds().to_fixed(2)} s"

  // A frame's label is wider than a time's, and the last may be too wide for the margin.
  label_width = if last_frame is some(name) { 7.0 * F64(name.size) } else { 48.0 }
  inward = max(label_width / 2.0 - margin, 0.0)
  last_x = if to > from { to - inward } else { to + inward }

  var parts = List<Html>(), labeled_x = F64.infinity()
  for stage in outcome.attempt.flight.stages {
    start = from + (to - from) * stage.start / outcome.seconds()
    end = from + (to - from) * stage.end / outcome.seconds()
    (fill, name) = match stage.action {
      :hold(i) => (
        "#cfd8df",
        "{outcome.leap.pose_names[i]} {outcome.routine.holds[i].rate.abs().to_fixed(0)}°/s",
      )
      :change(i) => ("#f6dfae", "to {outcome.leap.pose_names[i + 1]}")
    }

    width = (end - start).abs()
    parts.push(
      "<rect x='{px(min(start, end))}' y='{px(y)}' width='{px(width)}' height='24' fill='{fill}'/>"
    )
    if width > 6.5 * F64(name.char_count()) {
      parts.push(note((start + end) / 2.0, y + 16.0, name))
    }

    if (start - labeled_x).abs() > label_width and (start - last_x).abs() > label_width {
      time = report.first_frame(stage) else "{stage.start.to_fixed(2)} s"
      parts.push(note(start, y + 41.0, time))
      labeled_x = start
    }
  }

  parts.push(note(last_x, y + 41.0, last_time))
  Html.join(parts)
}

fn note(x: F64, y: F64, text: Str) -> Html {
  "<text x='{px(x)}' y='{px(y)}' font-size='12' text-anchor='middle'>{text}</text>\n"
}
