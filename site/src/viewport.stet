// Relates the screen's pixels to the room's squares.
import page
import ./aim { Point }
import ./floor { frame }
import ./relief { thickness }
import ./room { Room }
import ./shapes { unit }

// Where the room's drawing is on the screen. It's centered in its element, as large as will fit.
data Viewport { left: F64, top: F64, width: F64, height: F64, scale: F64 }

fn viewport(room: Room) -> Viewport? {
  rect = try page.rect("#floor")
  outer = frame(room)
  scale = min(rect.width / F64(outer.width), rect.height / F64(outer.height))
  (width, height) = (F64(outer.width) * scale, F64(outer.height) * scale)
  left = rect.x + (rect.width - width) / 2.0
  Viewport { left, top: rect.y + (rect.height - height) / 2.0, width, height, scale }
}

// The place in the room that's under a pointer, taken at the height of the finished top.
pub fn place_under(room: Room, event: PointerEvent) -> Point? {
  port = try viewport(room)
  (x, y) = (event.client_x - port.left, event.client_y - port.top)
  if not (0.0 <= x < port.width and 0.0 <= y < port.height) { return none }
  outer = frame(room)
  Point {
    x: (x / port.scale + F64(outer.x)) / F64(unit) - 0.5,
    y: (y / port.scale + F64(outer.y + room.depth() * thickness)) / F64(unit) - 0.5,
  }
}

pub fn square_pixels(room: Room) -> F64 { (viewport(room)?.scale else 1.0) * F64(unit) }
