import browser
import ./cat { Cat }
import ./floor { Floor, frame }
import ./hand { Chalk, Hovering }
import ./session { Session }
import ./speech { describe, describe_marks }
import ./tacks { Tacks }
import ./unroll { Unroll }
import ./weave { Weave }

// `Window.focus` would scroll the page, and so move the stock from under a pointer.
pub fn focus_floor() {
  floor = document.get_element_by_id("floor") else panic("no floor is drawn")
  floor.focus(prevent_scroll: true)
}

// The room, with everything that's in it or held above it.
pub view Stage(session: Session, shows_focus: Bool, on.press: PointerEvent) {
  live shown = session.shown()
  live outer = frame(@shown.room)

  <div class="stage" class.holding={session.held is not none} class.tacking={session.is_tacking}>
    <svg
      id="floor"
      class.won={@shown.is_won()}
      class.see-through={session.is_looking_under}
      class.shows-focus={shows_focus}
      viewBox={@outer.view_box()}
      style.max-width="{@outer.width * 8 / 5}px"
      role="img"
      tabindex="0"
      aria-label={describe(@shown, is_looking_under: session.is_looking_under)}
      on.pointerdown={on.press(event)}
      on.pointermove={}
    >
      if session.is_looking_under {
        <Weave game={@shown}>
          <Hovering session={session}/>
          <Chalk session={session}/>
        </Weave>
      } else {
        <Floor game={@shown} unrolling={session.just_laid}>
          // Next place can lay one carpet twice running, and it unrolls each time.
          if session.just_laid is some(carpet) {
            <Unroll key={@shown.layout[carpet]} game={@shown} carpet={carpet}/>
          }
          <Hovering session={session}/>
          <Chalk session={session}/>
        </Floor>
        if @shown.is_won() { <Cat room={@shown.room}/> }
        <Tacks game={@shown}/>
      }
    </svg>
    <p class="sr-only" aria-live="polite">{describe_marks(session)}</p>
  </div>
}
