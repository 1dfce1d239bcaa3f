// Turns the presses of a mouse or a finger into moves. A carpet can be dragged, or it can be picked
// up by one tap and put down by another.
import page { Rect }
import ./aim { Point, origin }
import ./carpet { Cell }
import ./relief { square_under }
import ./session { Session }

// `x` and `y` are in pixels, and `point` is the same in the room's squares, even beyond its walls.
// `scale` is how many pixels wide a square is.
pub data Pointer {
  id: Int,
  x: F64,
  y: F64,
  point: Point,
  scale: F64,
  is_over_room: Bool,
  is_touch: Bool,
}

// What a press will do if it ends without having become a drag.
type Tap = keep | turn | put_down

type Press {
  start: Pointer,
  tap: Tap,
  // The carpet's box in the stock, if that's what was pressed.
  box: Rect? = none,
  is_drag: Bool = false,
  // The pointer, while it has dragged the carpet out of the room.
  outside: Pointer? = none,
}

// A finger wobbles by a few pixels even when it means to tap.
const wobble = 7.0

fn Pointer.is_near(self, other: Pointer) -> Bool { (@x - other.x).hypot(@y - other.y) <= wobble }

// In the stock, a press may also slide anywhere in its own box.
fn Press.is_tap_at(self, pointer: Pointer) -> Bool {
  if pointer.is_near(@start) { return true }
  box = @box else return false
  0.0 <= pointer.x - box.x <= box.width and 0.0 <= pointer.y - box.y <= box.height
}

pub type Gesture {
  press: Press? = none,
  // Where the held carpet was taken off the floor, until the pointer has let go and left that spot.
  lift: Pointer? = none,
}

pub fn Gesture.new() -> Gesture { Gesture {} }

pub fn Gesture.is_touching(self) -> Bool { @press is some(press) and press.start.is_touch }

// The pointer, while it's dragging something that isn't over the room.
pub fn Gesture.carrying(self) -> Pointer? { @press?.outside }

pub fn Gesture.press_stock(
  edit self,
  edit session: Session,
  pointer: Pointer,
  carpet: Int,
  spot: Point,
  box: Rect,
) {
  if @is_second_finger(pointer.id) { return session.turn() }
  tap: Tap = match session.choice(carpet) {
    :tack => return session.toggle_tack(carpet)

    // This press mustn't go on to drag another carpet that's in the hand.
    :refuse => return session.pick_up(carpet)
    :pick_up => :keep
    :turn => :turn
  }

  // A carpet that already hovers over the floor stays there until it's dragged.
  if tap == :keep or session.landing() is none { session.pick_up(carpet, spot: spot) }
  @press = Press { start: pointer, tap, box }
  @lift = none
}

pub fn Gesture.press_floor(edit self, edit session: Session, pointer: Pointer) {
  if @is_second_finger(pointer.id) { return session.turn() }
  if not pointer.is_over_room { return }
  was_holding = session.held is not none
  point = if was_holding { @steady_point(pointer) } else { pointer.point }
  if session.is_tacking {
    cell = cell_under(session, point) else return
    return session.toggle_tack(session.game.pile(cell).last() else return)
  }

  if was_holding {
    session.regrip(point)
    session.point(:near(session.aimed_from(point)))
  } else if cell_under(session, point) is some(cell) {
    session.pick_up_from(cell)
    if session.held is not none {
      session.set_slack(point.minus(Point.of(cell)))
      @lift = pointer
    }
  }

  @press = Press { start: pointer, tap: if was_holding { :put_down } else { :keep } }
}

// Picking a carpet up changes the words around the floor, which can shift it under the pointer. So
// from a lift, the pointer's point goes by how far it has moved on the screen.
fn Gesture.steady_point(edit self, pointer: Pointer) -> Point {
  if @press is none and @lift is some(lift) and not pointer.is_near(lift) { @lift = none }
  from = @lift else return pointer.point
  Point {
    x: from.point.x + (pointer.x - from.x) / pointer.scale,
    y: from.point.y + (pointer.y - from.y) / pointer.scale,
  }
}

fn cell_under(session: Session, point: Point) -> Cell? {
  if session.is_looking_under { point.cell() } else { square_under(session.game, point) }
}

fn Gesture.is_second_finger(self, id: Int) -> Bool {
  @press is some(press) and press.start.id != id
}

pub fn Gesture.move(edit self, edit session: Session, pointer: Pointer) {
  if session.held is none or @is_second_finger(pointer.id) { return }
  if edit @press is some(press) {
    if not press.is_tap_at(pointer) { press.is_drag = true }
    if not press.is_drag { return }
    if press.box is not none { session.set_slack(origin) }
  }

  // A pointer that holds a square by its edge can cross the wall before that square has moved.
  aimed = session.aimed_from(@steady_point(pointer))
  is_in_room = pointer.is_over_room or session.game.room.plan.is_floor(aimed.cell())
  if is_in_room { session.point(:near(aimed)) }
  if edit @press is some(press) {
    press.outside = if is_in_room { none } else { pointer }
    if not is_in_room { session.point(:away) }
  }
}

pub fn Gesture.release(edit self, edit session: Session, id: Int) {
  if @is_second_finger(id) { return }
  press = @press.take() else return
  if press.outside is not none {
    session.return_to_stock()
  } else if press.is_drag or press.tap == :put_down {
    _ = session.put_down()
  } else if press.tap == :turn {
    session.turn()
  }

  if session.held is none { @lift = none }
}

// The browser has taken a pointer away. It also does that to a finger that scrolls the page, which
// is no reason to drop anything.
pub fn Gesture.cancel(edit self, edit session: Session, id: Int) {
  if @press?.start.id != id { return }
  self = Gesture()
  session.settle()
}
