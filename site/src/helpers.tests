import ./carpet { Cell, Pose, Turn, bounds }
import ./game { Game }
import ./plan { Plan }
import ./relief { patches, thickness }
import ./room { Room }
import ./shapes { unit }
import ./sketch { Sketch }

// A square and two Ls, each of which overlaps both of the others.
pub const three_ring = """
  222 .## #.. ###
  222 .## ### #..
  """

// The middle square is sunken.
pub const well = """
  222 #.. ##. ..# .##
  232 ##. #.. .## .##
  222 #.. ### .## ...
  """

pub fn sketched(drawing: Str) -> Sketch { sketch.read(drawing) else panic("a bad drawing") }

pub fn game_of(drawing: Str) -> Game { Game(Room.check(sketched(drawing))) }

pub fn pose(x: i16, y: i16, turn: Turn = :north) -> Pose { Pose { turn, x, y } }

// The floor and then each carpet where it lies, drawn as sketch.stet reads them.
pub fn drawing_of(plan: Plan, layout: [Pose?]) -> Text {
  box = bounds(plan.cells())
  rows = List.filled_by(box.top + box.height, y => {
    row = List.filled_by(box.left + box.width, x => Cell { x, y })
    var panels: List<Text> = [row.map(cell => depth_mark(plan, cell)).join("")]
    for carpet in 0..layout.size {
      panels.push(
        row.map(cell => if plan.lies_on(layout, carpet, cell) { "#" } else { "." }).join("")
      )
    }

    panels.join("  ")
  })

  rows.join("\n")
}

fn depth_mark(plan: Plan, cell: Cell) -> Text {
  square = plan.squares.first_where(square => square.cell == cell) else return "."
  "{square.depth}"
}

// A square shows the top of its floor or pile, or else the side of a carpet.
pub data Paint { cell: Cell, is_top: Bool }

// Paints one column of the drawing as floor.stet does, and gives the square that shows at each
// unit from `top` down. A layer's sides go on first, and then its tops.
pub fn painted(game: Game, column: Int, top: Int, length: Int) -> List<Paint?> {
  var strip: List<Paint?> = List.filled(length, none)
  all = patches(game)
  for height in Set.of(all.map(patch => patch.height)) {
    for drop in [thickness, 0] {
      for patch in all.filter(it => it.height == height and (drop == 0 or it.carpet is not none)) {
        for cell in patch.cells.filter(it => it.x == column) {
          from = cell.y * unit - height * thickness + drop - top
          for at in from..from + unit { strip[at] = Paint { cell, is_top: drop == 0 } }
        }
      }
    }
  }

  strip
}
