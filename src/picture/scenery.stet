// Draws what's around the figure: its path, the surface, the board and the requested angle.
import markup
import vectors { vec2 }
import ../figure { Point }
import ../outcome { Outcome }
import ../verdict
import ./pixels { View, arc, pair, px }

pub const surface_depth = 36.0

pub fn dashed_path(points: [Point]) -> Html {
  line = points.map(point => pair(point)).join(" ")
  "<polyline points='{line}' fill='none' stroke='#8794a1' stroke-width='1.5' stroke-dasharray='2 5' stroke-linecap='round'/>"
}

pub fn surface(outcome: Outcome, view: View) -> Html {
  (fill, edge) = match outcome.leap.surface {
    :water => ("#bfe1f0", "#4a9cc4")
    :ground => ("#e2d9c3", "#94835c")
  }

  y = px(view.origin.y)
  "<rect y='{y}' width='100%' height='{surface_depth}' fill='{fill}'/><rect y='{y}' width='100%' height='2' fill='{edge}'/>"
}

// Draws the board from its end, back for `length` pixels. It's thin, since a limb may pass just
// below it.
pub fn board(outcome: Outcome, view: View, length: F64) -> Html {
  solid = outcome.routine.board else return ""
  end = view.place(solid.end)
  left = if solid.ahead > 0.0 { end.x - length } else { end.x }
  "<rect x='{px(left)}' y='{px(end.y)}' width='{px(length)}' height='2' fill='#7d8b96'/>"
}

// Draws the requested angle through the center of mass at the landing, with its tolerance.
pub fn target(outcome: Outcome, center: Point, length: F64) -> Html {
  // A wedge of a quarter turn or more to each side is a whole disk.
  spread = figure.direction(min(verdict.to_float(outcome.leap.request.tolerance), 90.0)) * length
  wedge = "M0 0L{pair(vec2(-spread.x, -spread.y))}{arc(length, false, vec2(spread.x, -spread.y))}"
    + "L{pair(vec2(-spread.x, spread.y))}A{px(length)} {px(length)} 0 0 0 {pair(spread)}Z"
  """
    <g transform="translate({pair(center)}) rotate({outcome.leap.request.angle.text()})">
    <path d="{wedge}" fill="#1b7a4b" opacity="0.18"/>
    <path d="M0 {px(length)}V{px(-length)}m-4 8l4 -8l4 8" fill="none" stroke="#1b7a4b" stroke-width="1.2"/>
    </g>
    """
}
