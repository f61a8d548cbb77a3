// The layout that both pictures share. From the top, a page has its caption, the flight, the
// surface and the timeline.
import markup
import vectors { vec2 }
import ../outcome { Outcome }
import ./caption { Caption }
import ./pixels { View, pair, px }
import ./scenery
import ./timeline { Timeline }

const max_flight_height = 560.0
const target_overhang = 14.0  // How far the target's arrow sticks out beyond the figure.

// The room that a flight needs, in meters. `reach` is the figure's, from its center of mass.
pub data Room { top: F64, reach: F64 }

pub fn Room.new(outcome: Outcome) -> Room {
  body = outcome.routine.body
  var room = Room { top: 0.0, reach: 0.0 }
  for frame in outcome.even_frames(200) {
    shape = body.shape(frame.pose)
    room.top = max(room.top, frame.center.y + body.extent(shape, -frame.angle))
    room.reach = max(room.reach, body.reach(shape))
  }

  // A flight can end near its top, where the target would reach into the caption.
  room.top = max(room.top, outcome.landing().center.y + room.reach)
  room
}

// Returns the most pixels a meter at which the flight fits on a page, and the figure reaches no
// further than `max_reach` pixels.
pub fn Room.max_scale(self, max_reach: F64) -> F64 {
  min(max_flight_height / @top, max_reach / @reach)
}

pub type Page {
  pub readonly view: View,
  pub readonly target_length: F64,  // From the center of mass to each end of the arrow.
  width: F64,
  title: Text,
  caption: Caption,
}

pub fn Page.new(outcome: Outcome, room: Room, scale: F64, width: F64, takeoff_x: F64) -> Page {
  heading = Caption.new(outcome, width)
  Page {
    view: View { origin: vec2(takeoff_x, heading.height + room.top * scale), scale },
    target_length: room.reach * scale + target_overhang,
    width,
    title: outcome.leap.title,
    caption: heading,
  }
}

fn Page.surface_bottom(self) -> F64 { @view.origin.y + scenery.surface_depth }

// Places a timeline with the takeoff at `from` and the landing at `to`.
pub fn Page.timeline(self, outcome: Outcome, from: F64, to: F64) -> Timeline {
  Timeline.new(outcome, from, to, @surface_bottom())
}

// Wraps a picture in its caption, so that none is ever shown without its verdict.
pub fn Page.svg(self, picture: Html) -> Text {
  size = vec2(@width, @surface_bottom() + timeline.height)
  svg: Html = """
    <svg xmlns="http://www.w3.org/2000/svg" width="{px(size.x)}" height="{px(size.y)}" viewBox="0 0 {pair(size)}" font-family="Helvetica, Arial, sans-serif" fill="#26323d">
    <title>{@title}</title>
    <rect width="100%" height="100%" fill="#fbf8f1"/>
    {picture}
    {@caption.html}
    </svg>

    """
  svg.xml()
}
