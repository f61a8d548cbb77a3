// A jointed figure, seen from the side, and the shapes that it can take.
//
// Lengths are in meters, with x to the right and y up. Angles are in degrees, clockwise from
// straight up, so a figure that faces right somersaults forward as its angle grows.
import vectors { Vec2, vec2 }

pub type Point = Vec2<F64>

// The ranges are far wider than any creature needs. They keep the arithmetic finite.
pub type Length = F64 where 0.001 <= it <= 100.0
pub type Mass = F64 where 0.0001 <= it <= 1_000_000.0
pub type Fraction = F64 where 0.0 <= it <= 1.0
pub type Bend = F64 where -360.0 <= it <= 360.0

// How far a joint swings past its goal, as a percentage of its move.
pub type Overshoot = Int where 0 <= it <= 50

// Where a limb is attached, and how far it may bend there.
pub data Joint {
  parent: Size,
  along: Fraction,  // 0 is the parent's base, and 1 is its tip.
  rest: Bend,       // The angle from the parent's direction to the limb's, before it bends.
  low: Bend,
  high: Bend,
}

// A limb weighs as a thin, even rod. Its widths give the outline that's drawn, and that lands.
pub data Limb {
  length: Length,
  mass: Mass,
  base_width: Length,
  tip_width: Length,
  joint: Joint?,  // Only the trunk has none.
}

// The first limb is the trunk, and every other limb comes after its parent.
pub data Figure { limbs: List<Limb> } where limbs.size > 0

// How far each limb's joint is bent, in the order of the figure's limbs.
pub data Pose { bends: List<Bend> }

pub spec fn is_within_limits(body: Figure, pose: Pose) -> Bool {
  pose.bends.size == body.limbs.size and every i, limb in body.limbs {
    if limb.joint is some(joint) { joint.low <= pose.bends[i] <= joint.high }
  }
}

pub spec fn is_between(pose: Pose, from: Pose, to: Pose) -> Bool {
  pose.bends.size == from.bends.size == to.bends.size and every i, bend in pose.bends {
    from.bends[i] <= bend <= to.bends[i] or to.bends[i] <= bend <= from.bends[i]
  }
}

pub fn Limb.allows(self, bend: F64) -> Bool {
  if @joint is some(joint) { joint.low <= bend <= joint.high } else { bend == 0.0 }
}

// Returns the pose that's `progress` of the way from this one to `goal`.
pub fn Pose.toward(self, goal: Pose, progress: F64) -> Pose {
  require goal.bends.size == @bends.size, 0.0 <= progress <= 1.0
  claim is_between(result, self, goal)

  var bends = List<Bend>()
  for i, from in @bends { bends.push(bend_between(from, goal.bends[i], progress)) }
  Pose { bends }
}

fn bend_between(from: Bend, to: Bend, progress: F64) -> Bend {
  require 0.0 <= progress <= 1.0
  claim from <= result <= to or to <= result <= from

  // Rounding could carry the sum just past `to`, which may be the joint's limit.
  (from + (to - from) * progress).clamp(min(from, to), max(from, to))
}

// Returns the pose at which a move turns back, after it has swung past `to`.
pub fn Figure.peak(self, from: Pose, to: Pose, overshoot: Overshoot) -> Pose {
  claim if is_within_limits(self, to) { is_within_limits(self, result) }
  claim if overshoot == 0 { identical(result, to) }

  // Each joint swings in full, unless that would pass its limit. Then it swings to the limit.
  claim if overshoot > 0 and is_within_limits(self, to) {
    every i, limb in @limbs {
      if limb.joint is some(joint) {
        full = to.bends[i] + (to.bends[i] - from.bends[i]) * F64(overshoot) / 100.0
        result.bends[i]
          == if full < joint.low {
            joint.low
          } else if full > joint.high {
            joint.high
          } else {
            full
          }
      }
    }
  }

  if overshoot == 0 { return to }

  var bends = List<Bend>()
  for i, limb in @limbs { bends.push(limb.peak(from.bends[i], to.bends[i], overshoot)) }
  Pose { bends }
}

// A joint swings no further than its limit, whatever the overshoot asks for.
fn Limb.peak(self, from: Bend, to: Bend, overshoot: Overshoot) -> Bend {
  joint = @joint else return to
  (to + (to - from) * F64(overshoot) / 100.0).clamp(joint.low, joint.high)
}

// One limb of a posed figure.
pub data Bone { base: Point, tip: Point, angle: F64 }

// A posed figure with its trunk upright and its center of mass at the origin.
pub data Shape { bones: List<Bone> }

pub fn direction(angle: F64) -> Point { vec2(angle.to_radians().sin(), angle.to_radians().cos()) }

pub fn Bone.middle(self) -> Point { (@base + @tip) / 2 }

pub fn Figure.mass(self) -> F64 { @limbs.sum(limb => F64(limb.mass)) }

pub fn Figure.shape(self, pose: Pose) -> Shape {
  var bones = List<Bone>(), moment = vec2(0.0, 0.0)
  for i, limb in @limbs {
    var base = vec2(0.0, 0.0), angle = 0.0
    if limb.joint is some(joint) {
      parent = bones[joint.parent]
      base = parent.base.mix(parent.tip, joint.along)
      angle = parent.angle + joint.rest + pose.bends[i]
    }

    bone = Bone { base, tip: base + direction(angle) * limb.length, angle }
    moment += bone.middle() * limb.mass
    bones.push(bone)
  }

  center = moment / @mass()
  for edit bone in bones {
    bone.base -= center
    bone.tip -= center
  }

  Shape { bones }
}

// Returns the moment of inertia about the center of mass, in kg·m².
pub fn Figure.inertia(self, shape: Shape) -> F64 {
  var total = 0.0
  for i, limb in @limbs {
    total += limb.own_inertia() + limb.mass * shape.bones[i].middle().length_squared()
  }

  total
}

pub fn Limb.own_inertia(self) -> F64 { @mass * @length * @length / 12.0 }

// Returns how far the outline extends from the center of mass toward `heading`. The heading is
// measured from the trunk's direction.
pub fn Figure.extent(self, shape: Shape, heading: F64) -> F64 {
  toward = direction(heading)
  @farthest(shape, point => point.dot(toward))
}

// Returns how far the outline extends from the center of mass in any direction.
pub fn Figure.reach(self, shape: Shape) -> F64 { @farthest(shape, point => point.length()) }

// Returns the outline's longest dimension.
pub fn Figure.span(self, shape: Shape) -> F64 {
  @farthest(shape, end => @farthest(shape, other => (other - end).length()))
}

// Returns a distance from the center of mass that the outline can't pass in any pose.
pub fn Figure.max_reach(self) -> F64 {
  @limbs.sum(limb => limb.length + max(limb.base_width, limb.tip_width) / 2.0)
}

fn Figure.farthest(self, shape: Shape, distance: fn(Point) -> F64) -> F64 {
  var farthest = 0.0
  for i, limb in @limbs {
    bone = shape.bones[i]
    farthest = max(farthest, distance(bone.base) + limb.base_width / 2.0)
    farthest = max(farthest, distance(bone.tip) + limb.tip_width / 2.0)
  }

  farthest
}
