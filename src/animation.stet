// Draws a flight as an SVG that plays in a loop, with the figure in its true place.
//
// The viewer fills in between key frames. They give each limb's angle, and not its ends, so a limb
// keeps its length and a joint stays between two bends that it really has, however fast the spin.
import markup
import vectors { vec2 }
import ./figure { Point }
import ./motion { Frame }
import ./outcome { Outcome }
import ./picture/limbs
import ./picture/mark { Mark }
import ./picture/page { Page, Room }
import ./picture/pixels { View, margin, pair, px }
import ./picture/scenery
import ./picture/timeline

// How many times slower than life to play.
pub type Slowdown = F64 where 0.01 <= it <= 1000.0

// The explanation has to fit on one line, and it can be longer if there are holds.
fn min_width(outcome: Outcome) -> F64 {
  if outcome.routine.has_holds() { 880.0 } else { 720.0 }
}

const max_flight_width = 1216.0
const max_reach = 130.0

const pause_before = 0.5
const pause_after = 1.0

const keys_per_flight = 120
const keys_per_change = 48

pub fn svg(outcome: Outcome, slowdown: Slowdown) -> Text {
  (room, landing) = (Room.new(outcome), outcome.landing())
  span = landing.center.x.abs() + 2.0 * room.reach
  scale = min(room.max_scale(max_reach), max_flight_width / span)
  width = max(span * scale + 2.0 * margin, min_width(outcome))
  layout =
    Page.new(outcome, room, scale, width, takeoff_x: (width - landing.center.x * scale) / 2.0)
  view = layout.view

  frames = key_frames(outcome)
  track = Track.new(frames, slowdown)
  stages = layout.timeline(outcome, margin, width - margin)
  picture = Html.join([
    scenery.surface(outcome, view),
    scenery.board(outcome, view, width),
    scenery.dashed_path(frames.map(frame => view.place(frame.center))),
    scenery.target(outcome, view.place(landing.center), layout.target_length),
    moving_figure(outcome, view, frames, track),
    stages.bar(),
    track.slide(frames.map(frame => stages.place(frame.time)), timeline.playhead()),
  ])
  layout.svg(picture)
}

// The parabola needs frames all along it, and each change needs more of its own. Each of the
// sheet's rows has one too, so that the viewer doesn't have to guess at those.
fn key_frames(outcome: Outcome) -> List<Frame> {
  var frames = outcome.even_frames(keys_per_flight)
  if outcome.routine.frame_rate is some(rate) {
    frames.append(outcome.attempt.flight.whole_frames(outcome.routine, rate))
  }

  for stage in outcome.attempt.flight.stages {
    :change(change) = stage.action else continue
    keys = keys_per_change * outcome.routine.changes[change].sharpness()
    for i in 0..keys {
      time = stage.start + (stage.end - stage.start) * F64(i) / F64(keys)
      frames.push(outcome.frame_at(time))
    }

    frames.push(outcome.frame_at(stage.end))
  }

  frames.sort_by(frame => frame.time)
  frames
}

fn moving_figure(outcome: Outcome, view: View, frames: [Frame], track: Track) -> Html {
  body = outcome.routine.body
  shapes = frames.map(frame => body.shape(frame.pose))
  var parts = List<Html>()
  for i in limbs.back_to_front(outcome.leap) {
    limb: Html =
      "<path d='{limbs.outline(body.limbs[i], view.scale)}' fill='{outcome.leap.paints[i].color}'/>"
    turning = track.turn(shapes.map(shape => shape.bones[i].angle), limb)
    parts.push(track.slide(shapes.map(shape => view.offset(shape.bones[i].base)), turning))
  }

  parts.push(Mark.new(outcome, view, frames).at(vec2(0.0, 0.0)))
  spinning = track.turn(frames.map(frame => frame.angle), Html.join(parts))
  track.slide(frames.map(frame => view.place(frame.center)), spinning)
}

// When each key frame comes, as a fraction of the loop. The loop rests at the takeoff and landing.
data Track { fractions: List<F64>, seconds: F64 }

fn Track.new(frames: [Frame], slowdown: Slowdown) -> Track {
  seconds = pause_before + frames[frames.size - 1].time * slowdown + pause_after
  Track {
    fractions: frames.map(frame => (pause_before + frame.time * slowdown) / seconds),
    seconds,
  }
}

fn Track.slide(self, places: [Point], content: Html) -> Html {
  @animate(:translate, places.map(place => pair(place)), content)
}

fn Track.turn(self, angles: [F64], content: Html) -> Html {
  @animate(:rotate, angles.map(angle => px(angle)), content)
}

type Motion = translate | rotate

// A viewer that can't animate shows the first value.
fn Track.animate(self, motion: Motion, values: [Text], content: Html) -> Html {
  times = @fractions.map(fraction => fraction.to_fixed(8)).join(";")
  padded = "{values[0]};{values.join(";")};{values[values.size - 1]}"

  // A template won't put data in an animation's values. These hold only numbers that we formatted.
  element = markup.any_html(
    "<animateTransform attributeName='transform' type='{motion.name}' dur='{@seconds.to_fixed(6)}s' "
      + "repeatCount='indefinite' keyTimes='0;{times};1' values='{padded}'/>"
  )
  "<g transform='{motion.name}({values[0]})'>{element}\n{content}</g>\n"
}
