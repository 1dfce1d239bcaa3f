import ./cat { Cat }
import ./floor { Floor, frame }
import ./hand { Chalk, Hovering }
import ./session { Session }
import ./speech { describe, describe_marks }
import ./unroll { Unroll }

// The room, with everything that's in it or held above it.
pub view Stage(session: Session, on.press: PointerEvent) {
  live shown = session.shown()
  live outer = frame(@shown.room)

  <div class="stage" class.holding={session.held is not none}>
    <svg
      id="floor"
      class.won={@shown.is_won()}
      viewBox={@outer.view_box()}
      style.max-width="{@outer.width * 8 / 5}px"
      role="img"
      aria-label={describe(@shown)}
      on.pointerdown={on.press(event)}
      on.pointermove={}
    >
      <Floor game={@shown} unrolling={session.just_laid}>
        if session.just_laid is some(carpet) { <Unroll game={@shown} carpet={carpet}/> }
        <Hovering session={session}/>
        <Chalk session={session}/>
      </Floor>
      if @shown.is_won() { <Cat room={@shown.room}/> }
    </svg>
    <p class="sr-only" aria-live="polite">{describe_marks(session)}</p>
  </div>
}
