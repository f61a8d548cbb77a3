// The page that both pictures are drawn on, with its caption.
import markup
import ../figure { Point }
import ../outcome { Outcome }
import ../report
import ./pixels { margin, pair, px }
import ./title

// The room that a flight needs, in meters. `reach` is the figure's, from its center of mass.
pub data Room { top: F64, reach: F64 }

pub fn room_for(outcome: Outcome) -> Room {
  body = outcome.routine.body
  var room = Room { top: 0.0, reach: 0.0 }
  for frame in outcome.even_frames(200) {
    shape = body.shape(frame.pose)
    room.top = max(room.top, frame.center.y + body.extent(shape, -frame.angle))
    room.reach = max(room.reach, body.reach(shape))
  }

  // A flight can end near its top, where the target would reach into the caption.
  room.top = max(room.top, outcome.landing().center.y + room.reach)
  room
}

const title_size = 22.0
const title_spacing = 27.0
const spin_note_spacing = 20.0

fn title_lines(outcome: Outcome, page_width: F64) -> List<Text> {
  title.lines(outcome.leap.title, (page_width - 2.0 * margin) / title_size)
}

// Returns the room above the flight, which grows with the title and with a note on the spin.
pub fn caption_height(outcome: Outcome, page_width: F64) -> F64 {
  note_height = if report.spin_note(outcome.routine) is none { 0.0 } else { spin_note_spacing }
  89.0 + title_spacing * F64(title_lines(outcome, page_width).size) + note_height
}

// Wraps a picture in its caption, so that none is ever shown without its verdict.
pub fn svg(outcome: Outcome, size: Point, picture: Html) -> Text {
  (label, measures) =
    (report.label(outcome.attempt.verdict), report.measures(outcome.attempt.verdict))
  color = if outcome.attempt.verdict.is_accepted() { "#1b7a4b" } else { "#c62828" }
  var heading = List<Html>(), y = 15.0
  for line in title_lines(outcome, size.x) {
    y += title_spacing
    heading.push(
      "<text x=\"{margin}\" y=\"{y}\" font-size=\"{title_size}\" font-weight=\"bold\">{line}</text>"
    )
  }

  spin_note: Html = match report.spin_note(outcome.routine) {
    some(text) => "\n<text x=\"{margin}\" y=\"{y + 49.0 + spin_note_spacing}\" font-size=\"14\" fill=\"#66727d\">{text}</text>"
    none => ""
  }

  svg: Html = """
    <svg xmlns="http://www.w3.org/2000/svg" width="{px(size.x)}" height="{px(size.y)}" viewBox="0 0 {pair(size)}" font-family="Helvetica, Arial, sans-serif" fill="#26323d">
    <title>{outcome.leap.title}</title>
    <rect width="100%" height="100%" fill="#fbf8f1"/>
    {picture}
    {heading}
    <text x="{margin}" y="{y + 27.0}" font-size="16" fill="{color}"><tspan font-weight="bold">{label}:</tspan> {measures}</text>
    <text x="{margin}" y="{y + 49.0}" font-size="14" fill="#66727d">{report.explanation(outcome.attempt, outcome.routine)}</text>{spin_note}
    </svg>

    """
  svg.xml()
}
