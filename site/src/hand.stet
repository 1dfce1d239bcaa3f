// Draws the carpet that's in the player's hand, and the chalk line that guides it.
import ./carpet { Pose }
import ./dye { dye_of }
import ./pointer { Pointer }
import ./relief { faces, finished_top, flat_faces }
import ./rug { Rug }
import ./session { Held, Session }
import ./shapes { edges, face_edges, filled, filled_faces, unit }

// The carpet, with the middle of the square that it's held by at the origin.
view Gripped(session: Session, held: Held) {
  pose = Pose { turn: :north, x: i16(-held.grip.x), y: i16(-held.grip.y) }
  cells = session.carpet(held.carpet).cells(pose)

  <g class="spin" style.rotate="{90 * session.quarters[held.carpet]}deg">
    <g transform="translate({-unit / 2} {-unit / 2})">
      <Rug carpet={held.carpet} cells={cells} whole={cells}/>
      <path class="rim" d={edges(cells)}/>
    </g>
  </g>
}

// Shows where the carpet would land, and hatches the squares where it would be in trouble.
pub view Hovering(session: Session) {
  held = session.held else return
  pose = session.landing() else return
  at = pose.place(held.grip)
  shown = session.shown()
  plan = shown.room.plan
  needy = plan.squares.filter(square => shown.excess(square) < 0).map(square => square.cell)
  trouble = session.carpet(held.carpet).cells(pose).filter(cell => not needy.has(cell))

  <g class="hovering" transform="translate(0 {-finished_top(shown.room)})">
    <g
      class="slide"
      key={held.carpet}
      style.translate="{at.x * unit + unit / 2}px {at.y * unit + unit / 2}px"
    >
      <Gripped session={session} held={held}/>
    </g>
    <path class="trouble" d={filled(trouble)} fill="url(#hatch)"/>
  </g>
}

// The carpet under a pointer that's outside the room. It's drawn at half the room's scale, so as
// not to hide the stock.
pub view Carried(session: Session, pointer: Pointer) {
  held = session.held else return

  <svg class="carried" aria-hidden="true" style.translate="{pointer.x}px {pointer.y}px">
    <g transform="scale({pointer.scale / F64(2 * unit)})">
      <Gripped session={session} held={held}/>
    </g>
  </svg>
}

pub view Chalk(session: Session) {
  hint = session.hint else return
  (shown, cells) = (session.shown(), session.chalked())
  hinted = if session.is_looking_under {
    flat_faces(shown.room, cells)
  } else {
    faces(shown, cells)
  }

  <g class="chalk dye-{dye_of(hint.carpet()).name}">
    <path class="tint" d={filled_faces(hinted)}/>
    <path class="line" d={face_edges(hinted)}/>
  </g>
}
