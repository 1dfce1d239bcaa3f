// Draws the see-through floor. Each carpet is a braid that's knotted on every square that it
// covers, and a square's knots climb from the bottom left to the top right as its pile does.
import ./carpet { Cell }
import ./dye { dye_of }
import ./floor { Walls }
import ./game { Game }
import ./plan { Square }
import ./relief { finished_top }
import ./shapes { filled, inset, unit }
import ./tacks { Tack, tacked_square }

// One layer of one square. It has no carpet if the square still needs that layer.
data Knot { cell: Cell, carpet: Int?, x: Int, y: Int, radius: Int }

// A bump can have every carpet in the room, so the knots shrink as a pile grows.
table knot_radius(layers: Int) -> Int {
  0..=2 => 20
  3     => 17
  4     => 14
  5     => 12
  6     => 10
  else  => 9
}

// From the bottom up.
fn knots_on(game: Game, square: Square) -> List<Knot> {
  pile = game.pile(square.cell)
  layers = max(pile.size, Int(square.depth))
  radius = knot_radius(layers)
  step = min(36, (unit - 2 * radius - 10) / max(layers - 1, 1))
  List.filled_by(layers, layer => {
    along = (2 * layer + 1 - layers) * step / 2
    (x, y) = (square.cell.x * unit + unit / 2, square.cell.y * unit + unit / 2)
    Knot { cell: square.cell, carpet: pile.get(layer), x: x + along, y: y - along, radius }
  })
}

// Joins each of one carpet's knots to those on the squares beside it.
fn braid(knots: [Knot]) -> Text {
  var path = ""
  for from in knots {
    for to in knots {
      (x, y) = ((from.x + to.x) / 2, (from.y + to.y) / 2)
      if to.cell == from.cell.plus(1, 0) {
        path.add("M{from.x} {from.y}C{x} {from.y} {x} {to.y} {to.x} {to.y}")
      } else if to.cell == from.cell.plus(0, 1) {
        path.add("M{from.x} {from.y}C{from.x} {y} {to.x} {y} {to.x} {to.y}")
      }
    }
  }

  path
}

// It's flat, at the height of the finished top. `children` go above the braids and below the knots.
pub view Weave(game: Game, children: view()) {
  squares = game.room.plan.squares
  knots = squares.flat_map(square => knots_on(game, square))
  raised = "translate(0 {-finished_top(game.room)})"

  <Walls room={game.room}/>
  <g class="weave" transform={raised}>
    <path class="frame" d={filled(game.room.plan.cells())}/>
    for index, square in squares key index {
      <path
        class="pane"
        class.level={game.excess(square) == 0}
        class.bump={game.excess(square) > 0}
        d={inset([square.cell], [square.cell], 3)}
      />
    }
    for laid in game.laid() key laid.carpet {
      path = braid(knots.filter(knot => knot.carpet == laid.carpet))
      <g class="braid dye-{dye_of(laid.carpet).name}">
        <path class="shadow" d={path}/>
        <path class="edging" d={path}/>
        <path class="cord" d={path}/>
        <path class="stitch" d={path}/>
      </g>
    }
  </g>
  children()
  <g class="knots" transform={raised}>
    for index, square in squares key index { <Pile game={game} square={square}/> }
  </g>
  <g transform={raised}>
    for index, knot in knots key index {
      carpet = knot.carpet else continue
      if tacked_square(game, carpet) != knot.cell { continue }
      <g transform="translate({knot.x - knot.radius / 2} {knot.y - knot.radius / 2}) scale(0.7)">
        <Tack carpet={carpet}/>
      </g>
    }
  </g>
}

view Pile(game: Game, square: Square) {
  excess = game.excess(square)

  <g class="pile">
    for layer, knot in knots_on(game, square) key layer {
      fitted = "translate({knot.x} {knot.y}) scale({F64(knot.radius) / 32.0})"
      if knot.carpet is some(carpet) {
        dye = dye_of(carpet)
        <g class="knot dye-{dye.name}" transform={fitted}>
          <circle r="31"/>
          <path d="M0 0{dye.motif}"/>
        </g>
      } else {
        <circle class="needed" r="24" transform={fitted}/>
      }
    }
    if excess > 0 {
      <g
        class="excess"
        transform="translate({square.cell.x * unit + 79} {square.cell.y * unit + 85})"
      >
        <rect x="-17" y="-11" width="34" height="22" rx="11"/>
        <text y="6">"+{excess}"</text>
      </g>
    }
  </g>
}
