// Reads a leap from its JSON file, and refuses one that doesn't make sense.
import json { Json }
import scan
import ./figure {
  Bend, Figure, Fraction, Joint, Length, Limb, Mass, Overshoot, Pose, is_within_limits,
}
import ./film { FrameRate, HoldFrames }
import ./flight { Flight }
import ./routine { Height, Rate, Routine, Speed, Step, Takeoff }
import ./spin { Change, Seconds }
import ./verdict { Direction, HalfTurns, Heading, Request, Tolerance }

pub type Color = Text where is_color(it), "must be a color such as #c8553d"
pub type Surface = ground | water

fn is_color(text: Str) -> Bool {
  digits = text.strip_prefix("#") else return false
  (digits.size == 3 or digits.size == 6)
    and digits.bytes.all(digit => digit.to_digit(16) is not none)
}

// How a limb is drawn. Higher layers are in front.
pub data Paint { color: Color, layer: Int }

// All that the file asks for.
pub data Leap {
  title: Text,
  // At each spin that the leeway allows, from the file's own to the last choice.
  spins: List<Routine>,
  request: Request,
  pose_names: List<Text>,  // One for each of a routine's holds.
  limb_names: List<Text>,
  paints: List<Paint>,  // One for each limb.
  surface: Surface,
}

pub data InvalidLeap { message: Text }

data LeapFile is Json {
  title: Text = "Leap",
  frame_rate: FrameRate?,
  limbs: List<LimbEntry>,
  poses: Map<Text, Map<Text, Bend>>,
  takeoff: TakeoffEntry,
  changes: List<ChangeEntry> = [],
  landing: LandingEntry,
}

data LimbEntry {
  name: Text,
  length: Length,
  mass: Mass,
  parent: Text?,
  along: Fraction?,
  rest: Bend?,
  limits: (Bend, Bend)?,
  widths: (Length, Length)?,
  color: Color = "#c8553d",
  layer: Int = 0,
}

data TakeoffEntry {
  pose: Text,
  height: Height = 0.0,
  forward: Speed = 0.0,
  up: Speed,
  angle: Heading = 0,
  spin: Rate,
  board: Bool = true,
  hold: HoldFrames?,
  spin_leeway: Leeway = 0,
}

type Leeway = Int where 0 <= it <= 100

data ChangeEntry {
  pose: Text,
  seconds: Seconds = 0.25,
  overshoot: Overshoot = 0,
  hold: HoldFrames?,
}

data LandingEntry {
  half_turns: HalfTurns,
  angle: Heading,
  tolerance: Tolerance = 5,
  surface: Surface = :ground,
}

// The joints are the file's. Only the trunk has none, and one with no limits can't bend.
spec fn LeapFile.has_limits_of(self, body: Figure) -> Bool {
  body.limbs.size == @limbs.size and every i, entry in @limbs {
    match body.limbs[i].joint {
      some(joint) => i > 0 and identical((joint.low, joint.high), entry.limits else (0.0, 0.0))
      none => i == 0
    }
  }
}

// Each joint is bent within the limits that are written beside its limb.
spec fn LeapFile.allows(self, pose: Pose) -> Bool {
  pose.bends.size == @limbs.size and every i in 1..@limbs.size {
    if @limbs[i].limits is some((low, high)) {
      low <= pose.bends[i] <= high
    } else {
      pose.bends[i] == 0.0
    }
  }
}

// The request is the file's landing, counted from its takeoff angle in the direction of its spin.
spec fn LeapFile.asks_for(self, request: Request) -> Bool {
  request.half_turns == @landing.half_turns
    and request.angle == @landing.angle
    and request.tolerance == @landing.tolerance
    and (request.direction == :counterclockwise) == (@takeoff.spin < 0.0)
    and verdict.ends_at(
      @takeoff.angle.units, request.direction, request.turn.units, @landing.angle.units,
    )
}

// The routine takes off at the file's angle and spin, from a board if the file has one, and holds
// each pose that the file names, for the frames that it gives. Its changes are the file's too.
spec fn LeapFile.describes(self, routine: Routine) -> Bool {
  identical(routine.takeoff.angle, verdict.to_float(@takeoff.angle))
    and identical(routine.takeoff.spin, @takeoff.spin)
    and routine.frame_rate == @frame_rate
    and (routine.board is not none) == (@takeoff.board and @takeoff.height > 0.0)
    and routine.changes.size == @changes.size
    and routine.holds.size == @changes.size + 1
    and @names(@takeoff.pose, routine.holds[0].pose)
    and (every i, change in @changes { @names(change.pose, routine.holds[i + 1].pose) })
    and (every i, change in @changes { change.describes(routine.changes[i], @frame_rate) })
    and routine.least_frames[0] == (@takeoff.hold else 0)
    and (every i, change in @changes { routine.least_frames[i + 1] == (change.hold else 0) })
    and if @frame_rate is none {
      every frames in routine.least_frames { frames == 0 }
    }
}

// The change has the file's overshoot, and takes the file's time whatever that overshoot is.
spec fn ChangeEntry.describes(self, change: Change, frame_rate: FrameRate?) -> Bool {
  change.overshoot == @overshoot
    and identical(change.seconds, routine.rounded_seconds(@seconds, frame_rate))
}

// The routines are at the file's own spin, then 1°/s slower, 1°/s faster and so on, up to the
// leeway.
spec fn LeapFile.offers(self, spins: [Routine]) -> Bool {
  spins.size == 2 * @takeoff.spin_leeway + 1 and every i, routine in spins {
    @describes(routine)
      and @has_limits_of(routine.body)
      and (if i % 2 == 0 {
        2 * routine.takeoff.spin_change == i
      } else {
        -2 * routine.takeoff.spin_change == i + 1
      })
  }
}

spec fn LeapFile.names(self, name: Str, pose: Pose) -> Bool {
  @poses.get(name) is some(bends) and @bends_match(bends, pose)
}

spec fn LeapFile.bends_match(self, bends: Map<Text, Bend>, pose: Pose) -> Bool {
  pose.bends.size == @limbs.size
    and every i, limb in @limbs { identical(pose.bends[i], bends.get(limb.name) else 0.0) }
}

// At no instant of any flight is a joint past the limit that the leap's file gives it.
pub proof fn keeps_the_files_limits(source: [u8], spin: Size, flight: Flight, time: F64) {
  require 0.0 <= time <= flight.seconds()
  claim if parse(source) returns leap
      and spin < leap.spins.size
      and flight.frame_at(leap.spins[spin], time) returns frame {
    decode(source) returns file and file.allows(frame.pose)
  }
}

// No spin on offer is further from the file's than its leeway.
pub proof fn keeps_within_the_leeway(source: [u8]) {
  claim if parse(source) returns leap {
    decode(source) returns file and every routine in leap.spins {
      identical(routine.takeoff.spin, file.takeoff.spin)
        and -file.takeoff.spin_leeway <= routine.takeoff.spin_change <= file.takeoff.spin_leeway
    }
  }
}

fn decode(source: [u8]) -> LeapFile {
  json.decode_strict<LeapFile>(source, accepts_non_finite: false) catch e {
    offset = e.offset else fail InvalidLeap { message: "{e}" }
    line = scan.position(source.utf8_lossy(), offset).line
    fail InvalidLeap { message: "line {line}: {without_line("{e}")}" }
  }
}

const decimal_digits = ascii_set("0123456789")

// Some of the JSON library's messages name a line themselves, as in `line 8: forwad`,
// `at line 8, column 3` and `"poses.*, line 8"`.
fn without_line(message: Str) -> Text {
  (before, some(numbered)) = message.cut_text("line ") else return message
  after = numbered[numbered.skip(0, decimal_digits)..]
  if after.starts_with(": ") or after.starts_with(", ") { return before + after[2..] }
  before.trim_suffix(", ") + after
}

pub fn parse(source: [u8]) -> Leap {
  claim if succeeds { decode(source) returns file and file.offers(result.spins) }

  claim if succeeds {
    decode(source) returns file and file.asks_for(result.request)
  }

  file = decode(source)
  body = file.figure()
  var poses = Map<Text, Pose>()
  for name, bends in file.poses { poses[name] = file.pose(body, name, bends) }

  Leap {
    title: file.title,
    spins: file.spins(body, poses),
    request: file.request(),
    pose_names: [file.takeoff.pose] + file.changes.map(change => change.pose),
    limb_names: file.limbs.map(limb => limb.name),
    paints: file.limbs.map(limb => Paint { color: limb.color, layer: limb.layer }),
    surface: file.landing.surface,
  }
}

fn LeapFile.figure(self) -> Figure {
  claim if succeeds { @has_limits_of(result) }

  var limbs = List<Limb>()
  for i, entry in @limbs {
    if @limbs[..i].any(earlier => earlier.name == entry.name) {
      fail InvalidLeap { message: "there are two limbs named \"{entry.name}\"" }
    }

    usual_width = max(entry.length / 5.0, 0.001)
    (base_width, tip_width) = entry.widths else (usual_width, usual_width)
    joint = entry.joint(@limbs[..i])
    limbs.push(Limb { length: entry.length, mass: entry.mass, base_width, tip_width, joint })
  }

  if limbs.is_empty() { fail InvalidLeap { message: "the figure has no limbs" } }
  Figure { limbs }
}

fn LimbEntry.joint(self, earlier: [LimbEntry]) -> Joint? {
  if earlier.is_empty() {
    if @parent is none and @along is none and @rest is none and @limits is none { return none }
    fail InvalidLeap {
      message: "the first limb is the trunk, so it can't have a parent, along, rest or limits",
    }
  }

  parent = earlier.find_where(limb => @parent == limb.name)
    else fail InvalidLeap { message: "limb \"{@name}\" needs a parent that's listed before it" }
  (low, high) = @limits else (0.0, 0.0)
  if low > high {
    fail InvalidLeap { message: "limb \"{@name}\" has its higher limit first" }
  }

  Joint { parent, along: @along else 1.0, rest: @rest else 0.0, low, high }
}

// A joint that the pose leaves out isn't bent.
fn LeapFile.pose(self, body: Figure, name: Str, bends: Map<Text, Bend>) -> Pose {
  require body.limbs.size == @limbs.size
  claim if succeeds {
    is_within_limits(body, result) and @bends_match(bends, result)
  }

  for limb_name, _ in bends {
    if not @limbs.any(limb => limb.name == limb_name) {
      fail InvalidLeap { message: "pose \"{name}\" bends \"{limb_name}\", which isn't a limb" }
    }
  }

  pose = Pose { bends: @limbs.map(limb => bends.get(limb.name) else 0.0) }
  for i, limb in body.limbs {
    if limb.allows(pose.bends[i]) { continue }
    limits = if limb.joint is some(joint) {
      "its limits are {joint.low} to {joint.high}"
    } else {
      "the trunk has no joint"
    }

    fail InvalidLeap {
      message: "pose \"{name}\" bends \"{@limbs[i].name}\" by {pose.bends[i]}, but {limits}",
    }
  }

  pose
}

fn find_pose(poses: Map<Text, Pose>, name: Str) -> Pose {
  poses.get(name) else fail InvalidLeap { message: "there's no pose named \"{name}\"" }
}

fn LeapFile.spins(self, body: Figure, poses: Map<Text, Pose>) -> List<Routine> {
  proved require @has_limits_of(body)
  proved require every _, pose in poses { is_within_limits(body, pose) }
  proved require every name, pose in poses { @names(name, pose) }
  claim if succeeds { @offers(result) }

  leeway = @takeoff.spin_leeway
  if leeway > 0 and F64(leeway) >= @takeoff.spin.abs() {
    fail InvalidLeap {
      message: "a spin_leeway of {leeway} could stop or reverse a spin of {@takeoff.spin}",
    }
  }

  var spins: List<Routine> = [@routine(body, poses, 0)]
  for step in 1..leeway + 1 {
    invariant spins.size == 2 * step - 1
    invariant every routine in spins { @describes(routine) and @has_limits_of(routine.body) }
    invariant every i, routine in spins {
      if i % 2 == 0 {
        2 * routine.takeoff.spin_change == i
      } else {
        -2 * routine.takeoff.spin_change == i + 1
      }
    }

    spins.push(@routine(body, poses, -step))
    spins.push(@routine(body, poses, step))
  }

  spins
}

fn LeapFile.routine(self, body: Figure, poses: Map<Text, Pose>, spin_change: Int) -> Routine {
  proved require every _, pose in poses { is_within_limits(body, pose) }
  proved require every name, pose in poses { @names(name, pose) }
  claim if succeeds {
    identical(result.body, body)
      and @describes(result)
      and result.takeoff.spin_change == spin_change
  }

  TakeoffEntry { pose, height, forward, up, angle, spin, board, hold, .. } = @takeoff
  takeoff = Takeoff {
    height,
    forward,
    up,
    angle: verdict.to_float(angle),
    spin,
    has_board: board,
    hold: @least_frames(hold),
    spin_change,
  }

  first = find_pose(poses, pose)
  var steps = List<Step>()
  for change in @changes {
    steps.push(Step {
      pose: find_pose(poses, change.pose),
      seconds: change.seconds,
      overshoot: change.overshoot,
      hold: @least_frames(change.hold),
    })
  }

  Routine.new(body, takeoff, first, steps, @frame_rate) catch _ {
    fault = if spin_change == 0 {
      "the figure would"
    } else {
      "the spin_leeway could make the figure"
    }

    fail InvalidLeap { message: "{fault} spin at over 100 turns a second" }
  }
}

fn LeapFile.least_frames(self, hold: HoldFrames?) -> HoldFrames {
  frames = hold else return 0
  if @frame_rate is none {
    fail InvalidLeap { message: "a hold is counted in frames, so it needs a frame_rate" }
  }

  frames
}

fn LeapFile.request(self) -> Request {
  direction: Direction = if @takeoff.spin < 0.0 { :counterclockwise } else { :clockwise }
  LandingEntry { half_turns, angle, tolerance, .. } = @landing
  Request.new(@takeoff.angle, direction, half_turns, angle, tolerance) else {
    turns = verdict.half_turns_text(half_turns)
    fail InvalidLeap {
      message: "{turns} from {@takeoff.angle}° can't end at {angle}°: ask for one more or one fewer",
    }
  }
}
