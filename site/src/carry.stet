// Keeps one rule: a carpet that's taken off the floor moves only as far as the pointer does.
import ./aim { Point, grip_at, origin }
import ./carpet { Cell, Offset, Pose }
import ./pointer { Pointer }
import ./session { Held, Session }

// How a pointer is carrying the carpet that's in the hand. In a new one, it aims at just where it
// is.
pub type Carry {
  // How far the pointer is from the point that it aims at. A press is seldom on a square's middle,
  // and the carpet mustn't jump to make it so.
  slack: Point = origin,
  // The press that took the carpet off the floor. That changes the words around the floor, which
  // can shift it under the pointer. So while this lasts, moves are measured from it, on the screen.
  anchor: Pointer? = none,
}

pub fn Carry.new() -> Carry { Carry {} }

// The pointer has taken a carpet off the floor by this square, and aims at the square's middle.
pub fn Carry.from_floor(pointer: Pointer, cell: Cell) -> Carry {
  Carry { slack: pointer.point.minus(Point.of(cell)), anchor: pointer }
}

// Where the pointer aims the square that the carpet is held by.
pub fn Carry.aim(self, pointer: Pointer) -> Point { @point_of(pointer).minus(@slack) }

// Where the pointer would be in the room, if the floor hadn't shifted.
fn Carry.point_of(self, pointer: Pointer) -> Point {
  anchor = @anchor else return pointer.point
  Point {
    x: anchor.point.x + (pointer.x - anchor.x) / pointer.scale,
    y: anchor.point.y + (pointer.y - anchor.y) / pointer.scale,
  }
}

// The anchor outlasts its press, for a second tap on the same spot. It goes once a pointer that
// isn't pressed is anywhere else, since the player is then aiming at the floor as it now lies.
pub fn Carry.hover(edit self, pointer: Pointer) {
  if @anchor is some(anchor) and not pointer.is_near(anchor) { @anchor = none }
}

// A press in the stock has left the anchor's spot too.
pub fn Carry.drop_anchor(edit self) { @anchor = none }

// The slack is only for the hold that was taken on the floor. A carpet that's since been picked up
// by a key or brought from the stock goes to the square under the pointer.
pub fn Carry.drop_slack(edit self) { @slack = origin }

// A press on the carpet as it hovers takes it by that square, so that it doesn't jump.
pub fn Carry.regrip(edit self, edit session: Session, pointer: Pointer) {
  held = session.held else return
  pose = session.landing() else return
  (carpet, point) = (session.carpet(held.carpet), @point_of(pointer))
  if not carpet.covers(pose, point.cell()) { return }
  grip = grip_at(carpet, pose, point)
  @slack = slack_for(session, held, pose, grip, point)
  session.regrip(grip)
}

// The slack once a carpet that hovers in `pose` has been pressed at `point`, on its square `grip`.
fn slack_for(session: Session, held: Held, pose: Pose, grip: Offset, point: Point) -> Point {
  // One from the stock has never lain anywhere, and goes to the square under the pointer.
  if session.game.layout[held.carpet] is none { return origin }

  // One from the floor stays where it hovers, if the pointer aims at the middle of that square.
  off_middle = point.minus(Point.of(pose.place(grip)))
  if session.game.room.plan.fits(session.carpet(held.carpet), pose) { return off_middle }

  // But on a wall that could be enough to slide it clear, so the aim stays as far off as it was.
  :near(aimed) = held.aim else return off_middle
  off_middle.minus(aimed.minus(Point.of(pose.place(held.grip))))
}
