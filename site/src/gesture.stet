// Turns the presses of a mouse or a finger into moves. A carpet can be dragged, or it can be picked
// up by one tap and put down by another.
import page { Rect }
import ./aim { Point }
import ./carpet { Cell }
import ./carry { Carry }
import ./commands { Action }
import ./pointer { Pointer }
import ./relief { square_under }
import ./session { Session }

// What was pressed. In the stock, that's one carpet's box.
type Source = floor | stock(box: Rect)

// What a press will do if it ends without having become a drag.
type Tap = keep | turn | put_down

type Press {
  start: Pointer,
  source: Source,
  tap: Tap,
  is_drag: Bool = false,
  // The pointer, while it has dragged the carpet out of the room.
  outside: Pointer? = none,
}

// In the stock, a press may also slide anywhere in its own box.
fn Press.is_tap_at(self, pointer: Pointer) -> Bool {
  if pointer.is_near(@start) { return true }
  :stock(box) = @source else return false
  0.0 <= pointer.x - box.x <= box.width and 0.0 <= pointer.y - box.y <= box.height
}

pub type Gesture { press: Press? = none, carry: Carry = Carry() }

pub fn Gesture.new() -> Gesture { Gesture {} }

pub fn Gesture.is_touching(self) -> Bool { @press is some(press) and press.start.is_touch }

// The pointer, while it's dragging something that isn't over the room.
pub fn Gesture.carrying(self) -> Pointer? { @press?.outside }

fn Gesture.is_second_finger(self, id: Int) -> Bool {
  @press is some(press) and press.start.id != id
}

pub fn Gesture.press_stock(
  edit self,
  edit session: Session,
  pointer: Pointer,
  carpet: Int,
  spot: Point,
  box: Rect,
) {
  if @is_second_finger(pointer.id) { return session.turn() }
  tap: Tap = match session.choice(carpet) {
    :tack => return session.toggle_tack(carpet)

    // This press mustn't go on to drag another carpet that's in the hand.
    :refuse => return session.pick_up(carpet)
    :pick_up => :keep
    :turn => :turn
  }

  // A carpet that already hovers over the floor stays there until it's dragged.
  if tap == :turn and session.landing() is not none {
    @carry.drop_anchor()
  } else {
    session.pick_up(carpet, spot: spot)
    @carry = Carry()
  }

  @press = Press { start: pointer, source: :stock(box), tap }
}

pub fn Gesture.press_floor(edit self, edit session: Session, pointer: Pointer) {
  if @is_second_finger(pointer.id) { return session.turn() }
  if not pointer.is_over_room { return }
  if session.is_tacking {
    tack_under(edit session, pointer)
  } else if session.held is none {
    @press_to_pick_up(edit session, pointer)
  } else {
    @press_to_put_down(edit session, pointer)
  }
}

fn tack_under(edit session: Session, pointer: Pointer) {
  cell = cell_under(session, pointer) else return
  session.toggle_tack(session.game.pile(cell).last() else return)
}

fn Gesture.press_to_pick_up(edit self, edit session: Session, pointer: Pointer) {
  @press = Press { start: pointer, source: :floor, tap: :keep }
  cell = cell_under(session, pointer) else return
  session.pick_up_from(cell)
  if session.held is not none { @carry = Carry.from_floor(pointer, cell) }
}

fn Gesture.press_to_put_down(edit self, edit session: Session, pointer: Pointer) {
  // A finger comes to a spot without any move.
  if @press is none { @carry.hover(pointer) }
  @press = Press { start: pointer, source: :floor, tap: :put_down }
  @carry.regrip(edit session, pointer)
  session.point(:near(@carry.aim(pointer)))
}

fn cell_under(session: Session, pointer: Pointer) -> Cell? {
  if session.is_looking_under { return pointer.point.cell() }
  square_under(session.game, pointer.point)
}

pub fn Gesture.move(edit self, edit session: Session, pointer: Pointer) {
  if session.held is none or @is_second_finger(pointer.id) { return }
  if @press is none { @carry.hover(pointer) }
  if edit @press is some(press) and not press.is_drag {
    if press.is_tap_at(pointer) { return }
    press.is_drag = true
    if press.source is :stock(_) { @carry.drop_slack() }
  }

  // A pointer that holds a square by its edge can cross the wall before that square has moved.
  aimed = @carry.aim(pointer)
  is_in_room = pointer.is_over_room or session.game.room.plan.is_floor(aimed.cell())
  if is_in_room { session.point(:near(aimed)) }
  if edit @press is some(press) {
    press.outside = if is_in_room { none } else { pointer }
    if not is_in_room { session.point(:away) }
  }
}

pub fn Gesture.release(edit self, edit session: Session, id: Int) {
  if @is_second_finger(id) { return }
  press = @press.take() else return
  if press.outside is not none {
    session.return_to_stock()
  } else if press.is_drag or press.tap == :put_down {
    _ = session.put_down()
  } else if press.tap == :turn {
    session.turn()
  }

  if session.held is none { self = Gesture() }
}

// The browser has taken a pointer away. It also does that to a finger that scrolls the page, which
// is no reason to drop anything.
pub fn Gesture.cancel(edit self, edit session: Session, id: Int) {
  if @press?.start.id != id { return }
  self = Gesture()
  session.settle()
}

// A key or a tool may be pressed in the middle of a gesture, and may empty or change the hand.
pub fn Gesture.perform(edit self, edit session: Session, action: Action) {
  before = copy session.held?.carpet
  commands.perform(edit session, action)
  if session.held is none {
    self = Gesture()
  } else if session.held?.carpet != before {
    @carry.drop_slack()
  }
}
