// Where a mouse or a finger is.
import ./aim { Point }

// `x` and `y` are in pixels, and `point` is the same in the room's squares, even beyond its walls.
// `scale` is how many pixels wide a square is.
pub data Pointer {
  id: Int,
  x: F64,
  y: F64,
  point: Point,
  scale: F64,
  is_over_room: Bool,
  is_touch: Bool,
}

// A finger wobbles by a few pixels even when it means to tap.
const wobble = 7.0

pub fn Pointer.is_near(self, other: Pointer) -> Bool {
  (@x - other.x).hypot(@y - other.y) <= wobble
}
