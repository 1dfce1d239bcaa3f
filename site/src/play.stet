// The screen on which a room is played.
import browser
import page
import widgets/shortcuts
import ./commands { Action }
import ./game { Game }
import ./gesture { Gesture }
import ./hand { Carried }
import ./offers { Offer }
import ./pointer { Pointer }
import ./rug { Textures }
import ./seller { Seller }
import ./session { Session }
import ./speech { goal, speech }
import ./stage { Stage, focus_floor }
import ./stock { Stock }
import ./tally { Tally }
import ./toolbar { Toolbar }
import ./viewport { pointer_in }

// `saved` is the room as the browser has it, which another tab may change. `bar` goes along the
// top, and `onward` is shown after a win.
pub view Play(offer: Offer, saved: Game, bar: view(), onward: view(), on.change: Game) {
  var session = Session(saved)
  var gesture = Gesture()
  var listener = shortcuts.Listener()
  var is_pointing = false  // Whether the latest press was a pointer's, and not a key's.
  live shown = @session.shown()

  // Even before a move, this becomes the room that the page reopens.
  task report_opening { on.change(@session.game) }

  task follow_save {
    restart on saved

    @session.catch_up(saved.laid())
  }

  // Another tab's move isn't saved again here, since that could race with its next one.
  task report_move {
    restart on @session.game

    if @session.game.laid() != saved.laid() { on.change(@session.game) }
  }

  fn pointer(event: PointerEvent) -> Pointer { pointer_in(offer.room, event) }

  fn press_floor(event: PointerEvent) {
    @is_pointing = true
    if event.button != 0 { return }
    at = pointer(event)
    focus_floor()
    @gesture.press_floor(edit @session, at)
  }

  fn press_stock(grab: stock.Grab) {
    @is_pointing = true
    if grab.event.button != 0 { return }
    at = pointer(grab.event)
    focus_for(grab.carpet)
    @gesture.press_stock(edit @session, at, grab.carpet, grab.spot, grab.box)
  }

  // Choosing the carpet that's in the hand is like Turn, and so keeps the focus, as tacking does.
  fn focus_for(carpet: Int) {
    if @session.choice(carpet) == :pick_up { focus_floor() }
  }

  fn choose(carpet: Int) {
    focus_for(carpet)
    act(:pick(carpet))
  }

  fn move(event: PointerEvent) {
    if @session.held is none { return }
    at = pointer(event)
    @gesture.move(edit @session, at)
  }

  // The browser's menu is asked for by a right-click, and also by a finger that rests.
  fn ask_for_menu(event: PointerEvent) {
    // The menu would take a resting finger's press away.
    if event.touch and is_on_floor_or_stock(event) { event.prevent_default() }
    if @session.held is none { return }
    event.prevent_default()

    // Only a right-click turns the carpet. Not every browser says that it was a finger.
    if not (event.touch or @gesture.is_touching()) { @session.turn() }
  }

  fn act(action: Action) { @gesture.perform(edit @session, action) }

  fn press_key(event: KeyEvent) {
    @is_pointing = false

    // Enter belongs to the focused control. If it's held down on a carpet in the stock, it mustn't
    // go on to lay that.
    if event.key == "Enter" and (event.repeat or page.exists("button:focus, a:focus")) { return }
    action = @listener.press(event, commands.available(@session)) else return

    // A key that's held down would switch these on and off.
    if event.repeat and action is :tack | :look_under { return }
    act(action)
    if action is :pick(_) | :nudge(_, _) | :turn and @session.held is not none { focus_floor() }
  }

  <main
    class="play dark"
    on.keydown={press_key(event)}
    on.pointermove={move(event)}
    on.pointerup={@gesture.release(edit @session, event.id)}
    on.pointercancel={@gesture.cancel(edit @session, event.id)}
    on.contextmenu={ask_for_menu(event)}
  >
    <Textures/>
    <div class="bar">bar()</div>
    <hgroup><p>"{offer.heading} · {goal(offer.room)}"</p><h1>{offer.name}</h1></hgroup>
    <div class="speaker">
      <Seller speech={speech(@session, offer.remark)}>
        if @shown.is_won() { onward() }
      </Seller>
    </div>
    <Stage session={@session} shows_focus={not @is_pointing} on.press={press_floor(value)}/>
    <div class="count"><Tally game={@shown}/></div>
    <div class="shelf">
      <Stock session={@session} on.grab={press_stock(value)} on.choose={choose(value)}/>
    </div>
    <div class="tools"><Toolbar session={@session} on.act={act(value)}/></div>
    if @gesture.carrying() is some(at) {
      <Carried session={@session} pointer={at}/>
    }
  </main>
}

fn is_on_floor_or_stock(event: PointerEvent) -> Bool {
  target = browser.event_of(event.handle)?.target?.as<Element>() else return false
  target.closest("#floor, .stock-box") is not none
}
