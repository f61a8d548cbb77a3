// Positions on a picture's page, which are in pixels with y down, and how SVG writes them.
import vectors { vec2 }
import ../figure { Point }

pub const margin = 32.0

// Places the world on the page. `origin` is the point on the surface below the takeoff.
pub data View { origin: Point, scale: F64 }

pub fn View.place(self, point: Point) -> Point { @origin + @offset(point) }

pub fn View.offset(self, distance: Point) -> Point { vec2(distance.x, -distance.y) * @scale }

pub const precision = 0.01  // Of the numbers that `px` writes.

pub fn px(value: F64) -> Text { value.to_fixed(2).without_trailing_zeros() }

pub fn pair(point: Point) -> Text { "{px(point.x)} {px(point.y)}" }

pub fn arc(radius: F64, is_large: Bool, to: Point) -> Text {
  "A{px(radius)} {px(radius)} 0 {if is_large { 1 } else { 0 }} 1 {pair(to)}"
}
