// Draws the tacks. They go above everything, so that a buried carpet's still shows.
import ./aim { middle }
import ./carpet { Cell }
import ./dye { dye_of }
import ./game { Game }
import ./relief { far_edge }
import ./shapes { unit }

// The square that a carpet's tack goes through, which is the one nearest its middle.
pub fn tacked_square(game: Game, carpet: Int) -> Cell? {
  if not game.tacks[carpet] { return none }
  cells = game.cells_of(carpet)
  center = middle(cells)
  cells.min_by(cell => center.distance(cell))
}

// Tacks that share a square stand in a row, with the lowest carpet's on the left.
pub view Tacks(game: Game) {
  for index, square in game.room.plan.squares key index {
    here = game.pile(square.cell).filter(carpet => tacked_square(game, carpet) == square.cell)
    gap = min(32, 56 / max(here.size - 1, 1))
    for at, carpet in here key carpet {
      <g transform="translate({square.cell.x * unit + 40 + at * gap} {far_edge(game, square) + 50})">
        <Tack carpet={carpet}/>
      </g>
    }
  }
}

// Its point is at the origin, and its head has the carpet's color and motif.
pub view Tack(carpet: Int) {
  dye = dye_of(carpet)

  <g class="tack dye-{dye.name}">
    <g transform="rotate(-35)">
      <path class="shank" d="M0 0l-2.5-15h5z"/>
      <path class="brass" d="M-14-13q0-8 8-10v-14h12v14q8 2 8 10z"/>
      <g transform="translate(0 -41) scale(1 0.72)">
        <circle class="brass" r="16"/>
        <circle class="enamel" r="12.5"/>
        <path class="motif" d="M0 0{dye.motif}" transform="scale(0.42)"/>
      </g>
    </g>
  </g>
}
