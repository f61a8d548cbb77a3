import ./figure { Pose }
import ./samples { CreatureBend, folded, jackknife }

test "the board ends under the lowest point, or the foremost of several" {
  (knife, ahead) = (jackknife(), each(1.0, -1.0))
  shape = knife.shape(folded(0.0))
  expect Board.under(knife, shape, 30.0, 3.0, ahead).end.x.is_near(-0.5, 1e-12)
  expect Board.under(knife, shape, each(90.0, -90.0, 270.0), 3.0, ahead).end.x.is_near(ahead, 1e-12)
}

test "a wide end can be the lowest point, though the limb's other end is lower" {
  club = Figure {
    limbs: [Limb { length: 2.0, mass: 1.0, base_width: 0.1, tip_width: 1.0, joint: none }],
  }

  end = Board.under(club, club.shape(Pose { bends: [0.0] }), 80.0, 3.0, 1.0).end
  expect end.x.is_near(80.0.to_radians().sin(), 1e-12) and end.y == 3.0
}

type Width = Int where 1 <= it <= 30
type Place = Int where -12 <= it <= 12

test "a limb's gap is that of the nearest disk along it" (
  base: Width,
  tip: Width,
  x: Place,
  y: Place,
  angle: CreatureBend,
) {
  (base_width, tip_width) = (F64(base) / 10.0, F64(tip) / 10.0)
  body = Figure { limbs: [Limb { length: 1.0, mass: 1.0, base_width, tip_width, joint: none }] }
  (center, ahead) = (vec2(F64(x), F64(y)) / 5.0, each(1.0, -1.0))
  var nearest = F64.infinity()
  for step in 0..=1000 {
    share = F64(step) / 1000.0
    disk = center + figure.direction(F64(angle)) * (share - 0.5)
    radius = (base_width + (tip_width - base_width) * share) / 2.0
    nearest = min(nearest, vec2(max(disk.x * ahead, 0.0), disk.y).length() - radius)
  }

  gap = Board { end: vec2(0.0, 0.0), ahead }.gap(
    body,
    body.shape(Pose { bends: [0.0] }),
    center,
    F64(angle),
  )
  if nearest > 0.0 { expect gap.is_near(nearest, 1e-5) } else { expect gap <= nearest + 1e-9 }
}
