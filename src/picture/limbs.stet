// Draws the figure's limbs.
import vectors { vec2 }
import ../figure { Bone, Limb }
import ../leap { Leap }
import ./pixels { View, arc, pair, precision, px }

// Returns the limbs' positions in the figure, from the back layer to the front.
pub fn back_to_front(leap: Leap) -> List<Int> {
  List.filled_by(leap.paints.size, i => i).sorted_by(i => leap.paints[i].layer)
}

// Returns the path around a limb whose base is at the origin, and that points up.
pub fn outline(limb: Limb, scale: F64) -> Text {
  length = limb.length * scale
  (base, tip) = (limb.base_width * scale / 2.0, limb.tip_width * scale / 2.0)

  // If one end barely sticks out of the other, the arc around the larger would be rounded to end
  // where it starts, and a viewer would leave it out.
  if length + tip < base + precision { return circle(0.0, base) }
  if length + base < tip + precision { return circle(-length, tip) }

  // The sides touch both ends' circles, in these directions from their centers.
  taper = (base - tip) / length
  right = vec2((1.0 - taper * taper).sqrt(), -taper)
  left = vec2(-right.x, right.y)
  end = vec2(0.0, -length)
  "M{pair(left * base)}L{pair(end + left * tip)}"
    + arc(tip, taper < 0.0, end + right * tip)
    + "L{pair(right * base)}"
    + arc(base, taper > 0.0, left * base)
    + "Z"
}

fn circle(y: F64, radius: F64) -> Text {
  (left, right) = (vec2(-radius, y), vec2(radius, y))
  "M{pair(left)}{arc(radius, false, right)}{arc(radius, false, left)}Z"
}

pub fn bone_transform(view: View, bone: Bone) -> Text {
  "translate({pair(view.offset(bone.base))}) rotate({px(bone.angle)})"
}
