// Works out how high everything in a room lies, for drawing it from above and a little in front.
import ./aim { Point }
import ./carpet { Cell }
import ./game { Game }
import ./plan { Square }
import ./room { Room }
import ./shapes { Face, unit }

// How far one layer raises whatever is on it.
pub const thickness = 9

// The part of a carpet, or of the bare floor, that lies at one height. Heights are in layers above
// the ordinary floor. `whole` is all of the carpet.
pub data Patch { carpet: Int?, height: Int, cells: List<Cell>, whole: List<Cell> }

pub fn floor_height(room: Room, square: Square) -> Int { room.depth() - square.depth }

pub fn top_height(game: Game, square: Square) -> Int { game.room.depth() + game.excess(square) }

// How far up the drawing the finished top lies, above the ordinary floor.
pub fn finished_top(room: Room) -> Int { room.depth() * thickness }

// How far down the drawing the top of a square's floor or pile begins.
pub fn far_edge(game: Game, square: Square) -> Int {
  square.cell.y * unit - top_height(game, square) * thickness
}

// What shows of the tops of these squares. A higher one in front hides the near part of each.
pub fn faces(game: Game, cells: [Cell]) -> List<Face> {
  squares = game.room.plan.squares
  squares.filter(square => cells.has(square.cell)).map(square => {
    far = far_edge(game, square)
    in_front = squares.first_where(other => other.cell == square.cell.plus(0, 1))
    near = if in_front is some(other) { min(far + unit, far_edge(game, other)) } else { far + unit }
    Face { cell: square.cell, far, near }
  })
}

// The same on the see-through floor, where every square lies at the finished top.
pub fn flat_faces(room: Room, cells: [Cell]) -> List<Face> {
  cells.map(cell => {
    far = cell.y * unit - finished_top(room)
    Face { cell, far, near: far + unit }
  })
}

// The square whose floor or pile is drawn at a point. A pile hides whatever is behind it.
pub fn square_under(game: Game, point: Point) -> Cell? {
  layer = F64(thickness) / F64(unit)
  in_line = game.room.plan.squares.filter(square => {
    // A point is measured at the finished top, from which a pile reaches down by the square's
    // depth.
    far = F64(square.cell.y) - 0.5 - F64(game.excess(square)) * layer
    near = F64(square.cell.y) + 0.5 + F64(square.depth) * layer
    square.cell.x == point.cell().x and far <= point.y < near
  })

  in_line.max_by(square => square.cell.y)?.cell
}

// Lowest first, which is the order to paint them in.
pub fn patches(game: Game) -> List<Patch> {
  var found = Map<(Int, Int?), List<Cell>>()
  for square in game.room.plan.squares {
    ground = floor_height(game.room, square)
    found.get_or_insert((ground, none), []).push(square.cell)
    for below, carpet in game.pile(square.cell) {
      found.get_or_insert((ground + below + 1, carpet), []).push(square.cell)
    }
  }

  all = found.map((layer, cells) => Patch {
    carpet: layer.1,
    height: layer.0,
    cells,
    whole: if layer.1 is some(carpet) { game.cells_of(carpet) } else { cells },
  })

  all.sorted_by(patch => (patch.height, patch.carpet else -1))
}
