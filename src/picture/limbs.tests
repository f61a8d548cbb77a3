import ../figure { Point }

fn limb(base_width: F64, tip_width: F64) -> Limb {
  Limb { length: 1.0, mass: 1.0, base_width, tip_width, joint: none }
}

test "an even limb has straight sides and round ends" {
  expect outline(limb(0.2, 0.2), 10.0) == "M-1 0L-1 -10A1 1 0 0 1 1 -10L1 0A1 1 0 0 1 -1 0Z"
}

test "a limb with one end inside the other is a circle" {
  expect outline(limb(3.0, 0.2), 10.0) == "M-15 0A15 15 0 0 1 15 0A15 15 0 0 1 -15 0Z"
  expect outline(limb(0.2, 3.0), 10.0) == "M-15 -10A15 15 0 0 1 15 -10A15 15 0 0 1 -15 -10Z"
}

test "a limb whose small end only just fits inside its large one is still drawn" {
  cap = Limb { length: 0.05, mass: 1.0, base_width: 0.15, tip_width: 0.05, joint: none }
  expect outline(cap, 97.7) == "M-7.33 0A7.33 7.33 0 0 1 7.33 0A7.33 7.33 0 0 1 -7.33 0Z"
}

// Returns how far a path extends in a direction, as a viewer would draw it.
fn drawn_extent(path: Str, toward: Point) -> F64 {
  var pen = vec2(0.0, 0.0), farthest = -F64.infinity()
  for command in path.trim_chars(ascii_set("MZ")).split_in(ascii_set("LA")) {
    numbers = command.words().map(word => word.to_float() else panic("it's a number"))
    to = vec2(numbers[numbers.size - 2], numbers[numbers.size - 1])
    farthest = max(farthest, to.dot(toward))

    // SVG leaves out an arc that ends where it starts, and widens one that's too tight to get
    // there.
    if numbers is [stated_radius, _, _, large, clockwise, _, _] and to != pen {
      (middle, half) = ((pen + to) / 2, (to - pen) / 2)
      radius = max(stated_radius, half.length())
      bulge = vec2(half.y, -half.x) / half.length() * (if clockwise == 1.0 { 1.0 } else { -1.0 })
      offset = (radius.powi(2) - half.length().powi(2)).sqrt()
      point = middle + bulge * (if large == 1.0 { offset } else { -offset }) + toward * radius
      if (point - middle).dot(bulge) >= 0.0 { farthest = max(farthest, point.dot(toward)) }
    }

    pen = to
  }

  farthest
}

type Scale = Int where 1 <= it <= 300

// People write round numbers, so this tries every size in whole centimeters, with all their ties.
test "a limb is drawn within a pixel of the outline that lands" (pixels_per_meter: Scale) {
  scale = F64(pixels_per_meter)
  for length in 1..=8 {
    for base in 1..=18 {
      for tip in 1..=18 {
        drawn = Limb { ..limb(F64(base) / 100.0, F64(tip) / 100.0), length: F64(length) / 100.0 }
        path = outline(drawn, scale)
        for heading in 0..360 by 45 {
          toward = figure.direction(F64(heading))
          extent = max(drawn.base_width / 2.0, drawn.tip_width / 2.0 - toward.y * drawn.length)
          expect drawn_extent(path, toward).is_near(extent * scale, 1.0)
        }
      }
    }
  }
}
