// A slow, plain model of the board, which treats each limb as a row of disks.
import vectors { vec2 }
import ./figure { Point }
import ./flight { Flight }
import ./motion { Frame }
import ./routine { Routine }

data Disk { center: Point, radius: F64 }

fn disks(routine: Routine, frame: Frame, steps: Int) -> List<Disk> {
  (sin, cos) = (frame.angle.to_radians().sin(), frame.angle.to_radians().cos())
  var all = List<Disk>()
  for i, bone in routine.body.shape(frame.pose).bones {
    limb = routine.body.limbs[i]
    for step in 0..=steps {
      share = F64(step) / F64(steps)
      p = bone.base + (bone.tip - bone.base) * share
      all.push(Disk {
        center: frame.center + vec2(p.x * cos + p.y * sin, p.y * cos - p.x * sin),
        radius: (limb.base_width + (limb.tip_width - limb.base_width) * share) / 2.0,
      })
    }
  }

  all
}

// Returns how far the outline is from the board, which is negative if it's in it.
pub fn gap_at(routine: Routine, flight: Flight, time: F64) -> F64 {
  ahead = if routine.takeoff.forward < 0.0 { -1.0 } else { 1.0 }
  foot = disks(routine, flight.frame_at(routine, 0.0), 1)
      .min_by(disk => ((disk.center.y - disk.radius) * 1e6 - disk.center.x * ahead))
    else panic("a figure has a limb")
  gaps = disks(routine, flight.frame_at(routine, time), 100).map(disk => {
    beyond = max((disk.center.x - foot.center.x) * ahead, 0.0)
    vec2(beyond, disk.center.y - routine.takeoff.height).length() - disk.radius
  })

  gaps.min() else panic("a figure has a limb")
}

// Returns the least gap in the whole flight.
pub fn least_gap(routine: Routine, flight: Flight) -> F64 {
  gaps = List.filled_by(1001, i => gap_at(routine, flight, flight.seconds() * (F64(i) / 1000.0)))
  gaps.min() else panic("there are 1,001")
}
