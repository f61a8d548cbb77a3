// Small figures and routines that several modules' tests share.
import ./figure { Bend, Figure, Joint, Length, Limb, Mass, Overshoot, Pose }
import ./film { FrameRate }
import ./routine { Routine, Step, Takeoff }
import ./verdict { Degrees, Direction, Heading, Request, Tolerance, Turn }

pub fn rod(length: Length, mass: Mass, joint: Joint?) -> Limb {
  Limb { length, mass, base_width: 0.1, tip_width: 0.1, joint }
}

// Two equal rods, hinged like a pocket knife. Open, they make one rod of 2 m and 12 kg.
pub fn jackknife() -> Figure {
  hinge = Joint { parent: 0, along: 1.0, rest: 0.0, low: -180.0, high: 180.0 }
  Figure { limbs: [rod(1.0, 6.0, none), rod(1.0, 6.0, hinge)] }
}

pub fn folded(bend: Bend) -> Pose { Pose { bends: [0.0, bend] } }

// A lopsided figure, with a branch partway along its trunk and a chain of two limbs.
pub fn creature() -> Figure {
  Figure {
    limbs: [
      rod(0.6, 30.0, none),
      rod(0.6, 7.0, Joint { parent: 0, along: 0.9, rest: 20.0, low: -150.0, high: 150.0 }),
      rod(0.45, 15.0, Joint { parent: 0, along: 0.0, rest: 180.0, low: -150.0, high: 150.0 }),
      rod(0.5, 9.0, Joint { parent: 2, along: 1.0, rest: 0.0, low: -150.0, high: 150.0 }),
    ],
  }
}

pub type CreatureBend = Int where -150 <= it <= 150
pub data CreaturePose { arm: CreatureBend, hip: CreatureBend, knee: CreatureBend }

pub fn CreaturePose.pose(self) -> Pose { Pose { bends: [0.0, F64(@arm), F64(@hip), F64(@knee)] } }

// A leap of the creature through three poses, from the ground or from thin air, spinning either
// way.
pub data CreatureLeap {
  first: CreaturePose,
  middle: CreaturePose,
  last: CreaturePose,
  height: Small,
  up: Small,
  angle: CreatureBend,
  spin: CreatureBend,
  overshoots: [Overshoot; 2]?,
}

pub type Small = Int where 0 <= it <= 8

pub fn CreatureLeap.routine(self) -> Routine {
  takeoff = Takeoff {
    height: F64(@height),
    forward: 1.5,
    up: F64(@up),
    angle: F64(@angle),
    spin: 3.0 * F64(@spin),
    has_board: false,
  }

  overshoots = @overshoots else [0, 0]
  steps = [
    Step { pose: @middle.pose(), seconds: 0.2, overshoot: overshoots[0] },
    Step { pose: @last.pose(), seconds: 0.3, overshoot: overshoots[1] },
  ]
  build(creature(), takeoff, @first.pose(), steps)
}

// Makes a routine that a test knows to be within the limit of 100 turns a second.
pub fn build(
  body: Figure,
  takeoff: Takeoff,
  first: Pose,
  steps: [Step],
  frame_rate: FrameRate? = none,
) -> Routine {
  Routine.new(body, takeoff, first, steps, frame_rate) catch _ { panic("it spins too fast") }
}

// Returns the steps that would make a routine's changes and holds again.
pub fn steps_of(routine: Routine) -> List<Step> {
  List.filled_by(routine.changes.size, i => Step {
    pose: routine.changes[i].to,
    seconds: routine.changes[i].seconds,
    overshoot: routine.changes[i].overshoot,
    hold: routine.least_frames[i + 1],
  })
}

// The same routine, apart from what's given.
pub fn remade(
  routine: Routine,
  takeoff: Takeoff? = none,
  steps: [Step]? = none,
  frame_rate: FrameRate? = none,
) -> Routine {
  own_steps = steps_of(routine)
  build(
    routine.body,
    takeoff else routine.takeoff,
    routine.holds[0].pose,
    steps else own_steps[..],
    frame_rate else routine.frame_rate,
  )
}

// Forward speeds that leave the figure near the board, in fifths of a meter a second.
pub type Drift = Int where -8 <= it <= 8

// The same leap from a board, which is a meter higher.
pub fn CreatureLeap.from_board(self, drift: Drift) -> Routine {
  plain = @routine()
  (height, forward) = (F64(@height + 1), F64(drift) / 5.0)
  remade(plain, takeoff: Takeoff { ..plain.takeoff, height, forward, has_board: true })
}

// The same routine, timed in frames. The poses after those in `holds` have none.
pub fn on_frames(plain: Routine, rate: FrameRate, holds: [Int] = []) -> Routine {
  takeoff = Takeoff { ..plain.takeoff, hold: holds.get(0) else 0 }
  var steps = steps_of(plain)
  for i, edit step in steps { step.hold = holds.get(i + 1) else 0 }

  remade(plain, takeoff, steps, rate)
}

// Asks for this much rotation from a routine's takeoff.
pub fn request_for(routine: Routine, turn: Turn, tolerance: Tolerance = 1) -> Request {
  direction: Direction = if routine.takeoff.spin < 0.0 { :counterclockwise } else { :clockwise }
  start = Degrees.from_float(routine.takeoff.angle, :half_even) else panic("it's finite")
  angle: Heading = Degrees.units((start.units + direction.sign * turn.units).floor_mod(36_000))
  Request.new(start, direction, verdict.count_half_turns(turn), angle, tolerance)
    else panic("the angle was worked out from the turn")
}

// The jackknife springs from a board, closes and opens again.
pub fn jackknife_dive(height: F64, spin: F64) -> Routine {
  takeoff = Takeoff { height, forward: 1.0, up: 4.0, angle: 0.0, spin }
  steps = [Step { pose: folded(180.0), seconds: 0.2 }, Step { pose: folded(0.0), seconds: 0.2 }]
  build(jackknife(), takeoff, folded(0.0), steps)
}
