import icons { Icon }
import widgets/dialog { Dialog }
import widgets/shortcuts
import ./carpet { Pose }
import ./commands
import ./floor { Floor, frame }
import ./game { Game, Laid }
import ./room { Room }

const keys = commands.with_a_carpet + commands.at_any_time

// `first` is the house's first room, which is used for the picture.
pub view Help(first: Room, on.close) {
  <Dialog class="help dark" aria-label="How to play" on.close={on.close()}>
    <header>
      <h2>"How to play"</h2>
      <button class="ghost icon" aria-label="Close" on.click={on.close()}>
        <Icon name={icons.x}/>
      </button>
    </header>
    <div class="lesson">
      <div>
        <p>
          "Spread out the whole stock so that the floor is level. Each square has a dot for every layer that it needs, and no carpet may climb a wall."
        </p>
        <p>
          <b>"You can't do it a layer at a time."</b>
          " No selection of the carpets covers the floor just once, so the layers have to weave into each other."
        </p>
        <p>
          "Drag a carpet, or tap it and then tap the floor. To turn it, tap it again in the stock, right-click, or press R. To reach a buried carpet, tap its outline in the stock."
        </p>
      </div>
      <Legend first={first}/>
    </div>
    <Tools/>
    <details>
      <summary>"Keys"</summary>
      <p>"Press a carpet's number to pick it up, or after T to tack or free it."</p>
      <shortcuts.Sheet commands={keys}/>
    </details>
  </Dialog>
}

view Tools() {
  <dl class="helpers">
    <dt><Icon name={icons.locate}/>"Next place (N)"</dt>
    <dd>
      "The badge on a carpet in the stock counts its places: where it would fit now, in any turn, without a bump. A place needn't lead to a win. Next place lays the carpet in your hand in its next one, or else moves the latest loose carpet."
    </dd>
    <dt><Icon name={icons.pin}/>"Tack (T)"</dt>
    <dd>
      "Press Tack and then a carpet, on the floor or in the stock, to tack it down or to free it. A tacked carpet can't be picked up, Clear leaves it, and hints spare it unless the tacks can't all be right."
    </dd>
    <dt><Icon name={icons.layers}/>"Look under (L)"</dt>
    <dd>
      "Makes the floor see-through. Each carpet becomes a braid, with a knot on every square that it covers. A square's knots run from the bottom carpet, at the lower left, up to the top one."
    </dd>
  </dl>
}

// With every carpet pushed into the corner, the three columns are too thick, level and too thin.
view Legend(first: Room) {
  corner = Pose { turn: :north, x: 0, y: 0 }
  heaped = Game.resume(first, List.filled_by(3, carpet => Laid { carpet, pose: corner }))

  <figure>
    <svg
      viewBox={frame(first).view_box()}
      role="img"
      aria-label="A floor with a bump, a level part and a thin part"
    >
      <Floor game={heaped} unrolling={none}></Floor>
    </svg>
    <figcaption><span>"Too thick"</span><span>"Level"</span><span>"Too thin"</span></figcaption>
  </figure>
}
