// The board that a figure takes off from: a level line with one end, that runs back without limit.
import vectors { vec2 }
import ./figure { Figure, Limb, Point, Shape }

// `ahead` is 1 if the end points to the right, and -1 if it points to the left.
pub data Board { end: Point, ahead: F64 }

// Heights that differ by less than this are level, and the rest is rounding.
pub const rounding = 1e-9

// Returns the board that ends under the outline's lowest point, or the foremost of several. The
// center of mass is at x = 0.
pub fn Board.under(body: Figure, shape: Shape, angle: F64, height: F64, ahead: F64) -> Board {
  axes = Axes.new(angle, ahead)
  var soles = List<Point>()
  for i, limb in body.limbs {
    soles.push(axes.turn(shape.bones[i].base) - vec2(0.0, limb.base_width / 2.0))
    soles.push(axes.turn(shape.bones[i].tip) - vec2(0.0, limb.tip_width / 2.0))
  }

  lowest = soles.min_by(sole => sole.y) else panic("a figure has a limb")
  foremost = soles.filter(sole => sole.y < lowest.y + rounding).max_by(sole => sole.x) else lowest
  Board { end: vec2(foremost.x * ahead, height), ahead }
}

// The directions ahead of the board and up from it, as a trunk at some angle sees them.
data Axes { ahead: Point, up: Point }

fn Axes.new(angle: F64, ahead: F64) -> Axes {
  up = figure.direction(-angle)
  Axes { ahead: vec2(up.y, -up.x) * ahead, up }
}

fn Axes.turn(self, point: Point) -> Point { vec2(point.dot(@ahead), point.dot(@up)) }

// Returns how far a point is ahead of the board's end, and above it.
fn Board.offset(self, point: Point) -> Point { vec2((point.x - @end.x) * @ahead, point.y - @end.y) }

pub fn Board.distance(self, point: Point) -> F64 {
  offset = @offset(point)
  vec2(max(offset.x, 0.0), offset.y).length()
}

// Returns how far the outline is from the board. If it's in the board, this is negative, and says
// how far the deepest limb would have to move to get out.
pub fn Board.gap(self, body: Figure, shape: Shape, center: Point, angle: F64) -> F64 {
  (axes, offset) = (Axes.new(angle, @ahead), @offset(center))
  var least = F64.infinity()
  for i, limb in body.limbs {
    bone = shape.bones[i]
    placed = Placed { limb, base: offset + axes.turn(bone.base), tip: offset + axes.turn(bone.tip) }

    // Most limbs are plainly further off than one that has been measured.
    if placed.square_gap() < least { least = min(least, placed.gap()) }
  }

  least
}

// A limb, with its ends measured from the board's end.
data Placed { limb: read Limb, base: Point, tip: Point }

// Returns how far the whole limb lies beyond the board in a direction.
fn Placed.gap_toward(self, toward: Point) -> F64 {
  if toward.x < 0.0 { return -F64.infinity() }  // Nothing is behind the board.
  min(@base.dot(toward) - @limb.base_width / 2.0, @tip.dot(toward) - @limb.tip_width / 2.0)
}

// Returns how far the limb is above the board, below it or ahead of it.
fn Placed.square_gap(self) -> F64 {
  max(max(@gap_toward(vec2(0.0, 1.0)), @gap_toward(vec2(0.0, -1.0))), @gap_toward(vec2(1.0, 0.0)))
}

// The gap between two convex shapes is the widest that any direction shows. Here that direction is
// up or down, or toward one of the limb's round ends, or square to one of its sides.
fn Placed.gap(self) -> F64 {
  var widest = @square_gap()
  for end in [@base, @tip] {
    if end.normalize() is some(toward) { widest = max(widest, @gap_toward(toward)) }
  }

  taper = (@limb.tip_width - @limb.base_width) / 2.0 / @limb.length
  if taper.abs() >= 1.0 { return widest }  // One end is inside the other, so there are no sides.

  along = (@tip - @base) / @limb.length
  across = along.perpendicular() * (1.0 - taper * taper).sqrt()
  max(widest, max(@gap_toward(along * taper + across), @gap_toward(along * taper - across)))
}
