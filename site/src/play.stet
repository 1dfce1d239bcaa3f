// The screen on which a room is played.
import page
import widgets/shortcuts
import ./aim { Point }
import ./commands { Action }
import ./floor { Floor, frame, thickness }
import ./game { Game }
import ./gesture { Gesture, Pointer }
import ./hand { Carried, Hovering }
import ./room { Room }
import ./rug { Textures }
import ./session { Session }
import ./shapes { unit }
import ./stock { Stock }
import ./toolbar { Toolbar }

// Where the room's drawing is on the screen. It's centered in its element, as large as will fit.
data Viewport { left: F64, top: F64, width: F64, height: F64, scale: F64 }

fn viewport(room: Room) -> Viewport? {
  rect = try page.rect("#floor")
  outer = frame(room)
  scale = min(rect.width / F64(outer.width), rect.height / F64(outer.height))
  (width, height) = (F64(outer.width) * scale, F64(outer.height) * scale)
  left = rect.x + (rect.width - width) / 2.0
  Viewport { left, top: rect.y + (rect.height - height) / 2.0, width, height, scale }
}

// The place in the room that's under a pointer, taken at the height of the finished top.
fn place_under(room: Room, event: PointerEvent) -> Point? {
  port = try viewport(room)
  (x, y) = (event.client_x - port.left, event.client_y - port.top)
  if not (0.0 <= x < port.width and 0.0 <= y < port.height) { return none }
  outer = frame(room)
  Point {
    x: (x / port.scale + F64(outer.x)) / F64(unit) - 0.5,
    y: (y / port.scale + F64(outer.y + room.depth() * thickness)) / F64(unit) - 0.5,
  }
}

pub view Play(room: Room, name: Str) {
  var session = Session(Game(room))
  var gesture = Gesture()
  var listener = shortcuts.Listener()
  var square_pixels = 0.0
  live shown = @session.shown()

  fn pointer(event: PointerEvent) -> Pointer {
    @square_pixels = (viewport(room)?.scale else 1.0) * F64(unit)
    over = place_under(room, event)
    Pointer { id: event.id, x: event.client_x, y: event.client_y, over, is_touch: event.touch }
  }

  fn press_floor(event: PointerEvent) {
    if event.button != 0 { return }
    at = pointer(event)
    @gesture.press_floor(edit @session, at)
  }

  fn press_stock(grab: stock.Grab) {
    if grab.event.button != 0 { return }
    at = pointer(grab.event)
    @gesture.press_stock(edit @session, at, grab.carpet, grab.spot)
  }

  fn move(event: PointerEvent) {
    if @session.held is none { return }
    at = pointer(event)
    @gesture.move(edit @session, at)
  }

  fn release(event: PointerEvent) {
    at = pointer(event)
    @gesture.release(edit @session, at)
  }

  // A finger that rests on the screen asks for the menu too, and doesn't mean to turn anything.
  fn right_click(event: PointerEvent) {
    if @session.held is none { return }
    event.prevent_default()
    if not @gesture.is_touching() { @session.turn() }
  }

  fn act(action: Action) {
    commands.perform(edit @session, action)
    if @session.held is none { @gesture = Gesture() }
  }

  <main
    class="play dark"
    class.holding={@session.held is not none}
    on.keydown={
      if @listener.press(event, commands.available(@session)) is some(action) { act(action) }
    }
    on.pointermove={move(event)}
    on.pointerup={release(event)}
    on.pointercancel={@gesture.cancel(edit @session)}
    on.contextmenu={right_click(event)}
  >
    <Textures/>
    <h1>{name}</h1>
    <svg
      id="floor"
      viewBox={frame(room).view_box()}
      role="img"
      aria-label="The floor"
      on.pointerdown={press_floor(event)}
      on.pointermove={}
    >
      <Floor game={@shown}><Hovering session={@session}/></Floor>
    </svg>
    <Stock session={@session} on.grab={press_stock(value)} on.choose={act(:pick(value))}/>
    <Toolbar session={@session} on.act={act(value)}/>
    if @gesture.carrying() is some(at) {
      <Carried session={@session} pointer={at} scale={@square_pixels}/>
    }
  </main>
}
