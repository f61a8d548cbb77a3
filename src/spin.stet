// How a figure turns in the air, where its angular momentum can't change.
//
// That momentum is the whole body's inertia times the trunk's rate, plus what the limbs carry as
// they swing against the trunk. So curling up speeds the trunk, and swinging a limb one way turns
// the trunk the other. Rates are in degrees a second, and momentum is in kg·m² times that.
import vectors { vec2 }
import ./figure { Figure, Overshoot, Point, Pose, Shape, is_between, is_within_limits }

pub type Seconds = F64 where 0.001 <= it <= 60.0

// The work of following a flight grows with its rotation, so a hundred turns a second is the most.
pub const max_rate = 36_000.0

pub data TooFast {}

fn checked_rate(rate: F64) -> F64 {
  if rate.abs() > max_rate { fail TooFast {} }
  rate
}

// A pose that's held still, so that the figure turns at a steady rate.
pub data Hold { pose: Pose, shape: Shape, reach: F64, rate: F64 }

pub fn Hold.new(body: Figure, momentum: F64, pose: Pose) -> Hold {
  claim if succeeds { identical(result.pose, pose) }

  shape = body.shape(pose)
  Hold { pose, shape, reach: body.reach(shape), rate: checked_rate(momentum / body.inertia(shape)) }
}

// How far the trunk has turned at some time into a change, and how fast it's turning then.
pub data Sample { time: F64, turn: F64, rate: F64 }

// A move from one pose to another, in which all the joints start and stop smoothly together. With
// an overshoot they do so twice: on the way out to the peak, and on the way back from it.
pub type Change {
  pub readonly from: Pose,
  pub readonly to: Pose,
  pub readonly seconds: Seconds,
  pub readonly overshoot: Overshoot,
  pub readonly peak: Pose,
  // These are close enough together that a cubic between two of them follows the true turn.
  pub readonly samples: List<Sample>,
  // No limb moves faster than this around the center of mass, or gets further from it.
  pub readonly max_speed: F64 = 0.0,
  pub readonly max_reach: F64 = 0.0,
}
  claim if @overshoot == 0 { identical(@peak, @to) }

const min_intervals = 32  // One of them ends at the peak, where the easing has a corner.
const max_halvings = 16
const turn_tolerance = 1e-5

// A quick change's steps are so short that its turn hides an uneven rate.
const rate_tolerance = 0.002

pub fn Change.new(
  body: Figure,
  momentum: F64,
  from: Pose,
  to: Pose,
  seconds: Seconds,
  overshoot: Overshoot = 0,
) -> Change {
  claim if succeeds { identical(result.from, from) and identical(result.to, to) }

  // The overshoot has no say in how long it takes.
  claim if succeeds {
    identical(result.seconds, seconds) and result.overshoot == overshoot
  }

  claim if succeeds { identical(result.peak, body.peak(from, to, overshoot)) }
  claim if succeeds and is_within_limits(body, to) { is_within_limits(body, result.peak) }

  // The joints start from rest, so the trunk is still turning as it did in the hold.
  start = Sample { time: 0.0, turn: 0.0, rate: Hold.new(body, momentum, from).rate }
  peak = body.peak(from, to, overshoot)
  var change = Change { from, to, seconds, overshoot, peak, samples: [start] }
  for i in 1..=min_intervals {
    change.integrate(body, momentum, seconds * F64(i) / F64(min_intervals), max_halvings)
  }

  change.max_speed = change.speed_bound(body)
  change.max_reach = change.reach_bound(body)
  change
}

// Any two points of a figure are joined by some of its limbs, so they can't part faster than if
// every limb swung them apart at once.
fn Change.speed_bound(self, body: Figure) -> F64 {
  (first, peak, last) = (body.shape(@from).bones, body.shape(@peak).bones, body.shape(@to).bones)
  var fastest = 0.0
  for sample in @samples {
    var speed = 0.0
    for i, limb in body.limbs {
      rate = sample.rate + @angle_rate(first[i].angle, peak[i].angle, last[i].angle, sample.time)
      speed += rate.abs().to_radians() * limb.length
    }

    fastest = max(fastest, speed)
  }

  fastest
}

// Between two samples, a limb only has time to get so much further than at the nearer one.
fn Change.reach_bound(self, body: Figure) -> F64 {
  reaches = @samples.map(sample => body.reach(body.shape(@pose_at(sample.time))))
  var farthest = 0.0
  for i in 1..@samples.size {
    travel = @max_speed * (@samples[i].time - @samples[i - 1].time)
    farthest = max(farthest, (reaches[i - 1] + reaches[i] + travel) / 2.0)
  }

  farthest
}

// Extends the samples to `end` by Simpson's rule, halving the step wherever the rate is uneven.
fn Change.integrate(edit self, body: Figure, momentum: F64, end: F64, halvings: Size) {
  claim identical(self, Change { ..old self, samples: @samples })

  start = @last_sample()
  step = end - start.time
  middle = start.time + step / 2.0
  middle_rate = @trunk_rate(body, momentum, middle)
  rate = @trunk_rate(body, momentum, end)
  turn = start.turn + step * (start.rate + 4.0 * middle_rate + rate) / 6.0
  sample = Sample { time: end, turn, rate }

  mismatch = (
    between(start, sample, start.time + step / 4.0).rate
      - @trunk_rate(body, momentum, start.time + step / 4.0)
  ).abs()
  if halvings > 0 and (mismatch * step > turn_tolerance or mismatch > rate_tolerance) {
    @integrate(body, momentum, middle, halvings - 1)
    @integrate(body, momentum, end, halvings - 1)
  } else {
    @samples.push(sample)
  }
}

fn Change.last_sample(self) -> Sample {
  @samples.last() else panic("a change starts with a sample")
}

// Returns how far the trunk turns during the whole change.
pub fn Change.turn(self) -> F64 { @last_sample().turn }

pub fn Change.sample_at(self, time: F64) -> Sample {
  next = @samples.partition_point(sample => sample.time <= time)
  if next == @samples.size { return @last_sample() }
  between(@samples[next - 1], @samples[next], time)
}

// Follows the cubic that has both samples' turns and rates.
fn between(start: Sample, end: Sample, time: F64) -> Sample {
  step = end.time - start.time
  u = (time - start.time) / step
  mean_rate = (end.turn - start.turn) / step
  square = 3.0 * mean_rate - 2.0 * start.rate - end.rate
  cube = start.rate + end.rate - 2.0 * mean_rate
  Sample {
    time,
    turn: start.turn + step * u * (start.rate + u * (square + u * cube)),
    rate: start.rate + u * (2.0 * square + 3.0 * u * cube),
  }
}

// Returns how many times as many steps it takes to follow this change as closely as a plain one. An
// overshoot's joints gather speed up to 8 times as quickly, and an error goes with its step
// squared.
pub fn Change.sharpness(self) -> Int {
  if @overshoot == 0 { 1 } else { 3 }
}

fn Change.peak_time(self) -> F64 {
  if @overshoot == 0 { @seconds } else { 0.75 * @seconds }
}

pub fn Change.pose_at(self, time: F64) -> Pose {
  require @from.bends.size == @peak.bends.size == @to.bends.size
  claim is_between(result, @from, @peak) or is_between(result, @peak, @to)
  claim if @overshoot == 0 { is_between(result, @from, @to) }

  // However far it swung, it ends exactly in its pose.
  claim if time >= @seconds { identical(result, @to) }

  if time <= 0.0 { return @from }
  if time >= @seconds { return @to }
  out = @peak_time()
  if time <= out { return @from.toward(@peak, ease(time, out)) }
  @peak.toward(@to, ease(time - out, @seconds - out))
}

// Returns how fast an angle is changing, if it goes through these three as `pose_at` does.
fn Change.angle_rate(self, from: F64, peak: F64, to: F64, time: F64) -> F64 {
  out = @peak_time()
  if time <= out { return (peak - from) * pace(time, out) }
  (to - peak) * pace(time - out, @seconds - out)
}

// Returns the progress of a move that takes `seconds`, and eases in and out.
fn ease(time: F64, seconds: F64) -> F64 {
  u = time / seconds
  min(u * u * (3.0 - 2.0 * u), 1.0)
}

// Returns the slope of `ease`.
fn pace(time: F64, seconds: F64) -> F64 {
  u = time / seconds
  6.0 * u * (1.0 - u) / seconds
}

// Returns the rate at which the trunk has to turn, for the whole figure to have this momentum.
fn Change.trunk_rate(self, body: Figure, momentum: F64, time: F64) -> F64 {
  bend_rates = List.filled_by(
    @from.bends.size,
    i => @angle_rate(@from.bends[i], @peak.bends[i], @to.bends[i], time),
  )
  shape = body.shape(@pose_at(time))
  checked_rate((momentum - swing_momentum(body, shape, bend_rates)) / body.inertia(shape))
}

// How a limb moves as seen from the trunk.
data Swing { base_velocity: Point, rate: F64 }

fn Swing.velocity_at(self, offset: Point) -> Point {
  @base_velocity + vec2(offset.y, -offset.x) * @rate
}

// Returns the momentum that the figure would have if its joints moved and its trunk didn't turn.
fn swing_momentum(body: Figure, shape: Shape, bend_rates: [F64]) -> F64 {
  var swings = List<Swing>(), total = 0.0
  for i, limb in body.limbs {
    bone = shape.bones[i]
    var swing = Swing { base_velocity: vec2(0.0, 0.0), rate: 0.0 }
    if limb.joint is some(joint) {
      parent = swings[joint.parent]
      base_velocity = parent.velocity_at(bone.base - shape.bones[joint.parent].base)
      swing = Swing { base_velocity, rate: parent.rate + bend_rates[i] }
    }

    velocity = swing.velocity_at(bone.middle() - bone.base)
    total += limb.own_inertia() * swing.rate + limb.mass * velocity.cross(bone.middle())
    swings.push(swing)
  }

  total
}
