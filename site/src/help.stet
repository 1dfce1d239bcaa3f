import icons { Icon }
import widgets/dialog { Dialog }
import widgets/shortcuts
import ./carpet { Pose }
import ./commands
import ./floor { Floor, frame }
import ./game { Game, Laid }
import ./room { Room }

const keys = commands.with_a_carpet + commands.at_any_time

// `first` is the house's first room, which is used for the picture.
pub view Help(first: Room, on.close) {
  <Dialog class="help dark" aria-label="How to play" on.close={on.close()}>
    <header>
      <h2>"How to play"</h2>
      <button class="ghost icon" aria-label="Close" on.click={on.close()}>
        <Icon name={icons.x}/>
      </button>
    </header>
    <div class="lesson">
      <div>
        <p>
          "Spread out the whole stock so that the floor is level. Each square has a dot for every layer that it needs, and no carpet may climb a wall."
        </p>
        <p>
          <b>"You can't do it a layer at a time."</b>
          " No selection of the carpets covers the floor just once, so the layers have to weave into each other."
        </p>
        <p>
          "Drag a carpet, or tap it and then tap the floor. To turn it, tap it again in the stock, right-click, or press R. To reach a buried carpet, tap its outline in the stock."
        </p>
      </div>
      <Legend first={first}/>
    </div>
    <details>
      <summary>"Keys"</summary>
      <p>"Press a carpet's number to pick it up."</p>
      <shortcuts.Sheet commands={keys}/>
    </details>
  </Dialog>
}

// With every carpet pushed into the corner, the three columns are too thick, level and too thin.
view Legend(first: Room) {
  corner = Pose { turn: :north, x: 0, y: 0 }
  heaped = Game.resume(first, List.filled_by(3, carpet => Laid { carpet, pose: corner }))

  <figure>
    <svg
      viewBox={frame(first).view_box()}
      role="img"
      aria-label="A floor with a bump, a level part and a thin part"
    >
      <Floor game={heaped} unrolling={none}></Floor>
    </svg>
    <figcaption><span>"Too thick"</span><span>"Level"</span><span>"Too thin"</span></figcaption>
  </figure>
}
