// The seller's stock, with a box for each carpet. One that's on the floor leaves its outline.
import icons { Icon }
import page { Rect }
import ./aim { Point, middle }
import ./carpet { bounds }
import ./dye { dye_of }
import ./places
import ./rug { Rug }
import ./session { Session }
import ./shapes { edges, unit }
import ./speech { describe_tacks }

// `spot` is where the carpet was pressed, in squares from its middle. `box` is on the screen.
pub data Grab { carpet: Int, spot: Point, box: Rect, event: PointerEvent }

// `on.choose` is for a carpet that was picked by the keyboard or a screen reader.
pub view Stock(session: Session, on.grab: Grab, on.choose: Int) {
  live shown = session.shown()
  live counts = places.counts(@shown)

  carpets = session.game.room.plan.carpets
  boxes = carpets.map(carpet => bounds(carpet.outline(:north)))
  span = boxes.map(box => max(box.width, box.height)).max() else 1

  <div class="stock count-{carpets.size}" role="group" aria-label="Stock">
    for carpet in 0..carpets.size {
      <StockBox
        session={session}
        carpet={carpet}
        count={@counts[carpet]}
        span={span}
        on.grab={on.grab(value)}
        on.choose={on.choose(carpet)}
      />
    }
    <p class="sr-only" aria-live="polite">{describe_tacks(@shown)}</p>
  </div>
}

view StockBox(session: Session, carpet: Int, count: Int?, span: Int, on.grab: Grab, on.choose) {
  fn grab(event: PointerEvent) {
    drawing =
      page.rect(".stock-box.dye-{dye_of(carpet).name} > svg") else panic("no carpet is drawn")
    x = ((event.client_x - drawing.x) / drawing.width - 0.5) * F64(span)
    y = ((event.client_y - drawing.y) / drawing.height - 0.5) * F64(span)
    (left, top) = (event.client_x - event.x, event.client_y - event.y)
    box = Rect { x: left, y: top, width: event.width, height: event.height }
    on.grab(Grab { carpet, spot: Point { x, y }, box, event })
  }

  side = span * unit
  dye = dye_of(carpet)
  is_down = session.game.layout[carpet] is not none
  cells = session.carpet(carpet).outline(:north)
  center = middle(cells)
  is_tacked = session.game.tacks[carpet]
  whereabouts = if is_tacked {
    "tacked down"
  } else if is_down {
    "on the floor"
  } else {
    "in stock"
  }

  choices = if count is some(number) { ", {number.with_noun("place", "places")}" } else { "" }

  // Left to itself, a mouse's press would take the focus back from the floor.
  <button
    type="button"
    class="stock-box plain dye-{dye.name}"
    class.down={is_down}
    class.tackable={is_down and session.is_tacking}
    class.hinted={session.hint?.carpet() == carpet}
    aria-label="{dye.label} carpet"
    aria-description="{cells.size} squares, {whereabouts}{choices}"
    aria-pressed={session.is_holding(carpet)}
    on.pointerdown={grab(event)}
    on.pointermove={}
    on.mousedown.prevent={}
    on.click={if event.click_count == 0 { on.choose() }}
  >
    <svg viewBox="{-side / 2} {-side / 2} {side} {side}" aria-hidden="true">
      <g class="spin" style.rotate="{90 * session.quarters[carpet]}deg">
        <g transform="translate({-(center.x + 0.5) * F64(unit)} {-(center.y + 0.5) * F64(unit)})">
          <g class="cloth"><Rug carpet={carpet} cells={cells} whole={cells}/></g>
          if is_down { <path class="outline" d={edges(cells)}/> }
        </g>
      </g>
    </svg>
    <span class="labels" aria-hidden="true">
      <span class="digit">"{carpet + 1}"</span>
      if count is some(number) {
        <span class="badge places" class.nowhere={number == 0}>
          <Icon name={icons.locate}/>"{number}"
        </span>
      } else if is_tacked {
        <span class="badge tacked"><Icon name={icons.pin}/></span>
      }
    </span>
  </button>
}
