// Relates the screen's pixels to the room's squares.
import page
import ./aim { Point }
import ./floor { frame }
import ./pointer { Pointer }
import ./relief { finished_top }
import ./room { Room }
import ./shapes { unit }

// Where the room's drawing is on the screen. It's centered in its element, as large as will fit.
data Viewport { left: F64, top: F64, width: F64, height: F64, scale: F64 }

fn viewport(room: Room) -> Viewport {
  rect = page.rect("#floor") else panic("no floor is drawn")
  outer = frame(room)
  scale = min(rect.width / F64(outer.width), rect.height / F64(outer.height))
  (width, height) = (F64(outer.width) * scale, F64(outer.height) * scale)
  left = rect.x + (rect.width - width) / 2.0
  Viewport { left, top: rect.y + (rect.height - height) / 2.0, width, height, scale }
}

// The pointer's point in the room is taken at the height of the finished top.
pub fn pointer_in(room: Room, event: PointerEvent) -> Pointer {
  port = viewport(room)
  (x, y) = (event.client_x - port.left, event.client_y - port.top)
  outer = frame(room)
  point = Point {
    x: (x / port.scale + F64(outer.x)) / F64(unit) - 0.5,
    y: (y / port.scale + F64(outer.y + finished_top(room))) / F64(unit) - 0.5,
  }

  Pointer {
    id: event.id,
    x: event.client_x,
    y: event.client_y,
    point,
    scale: port.scale * F64(unit),
    is_over_room: 0.0 <= x < port.width and 0.0 <= y < port.height,
    is_touch: event.touch,
  }
}
