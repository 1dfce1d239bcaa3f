import ./carpet { Cell, Pose, Turn, bounds }
import ./game { Game }
import ./plan { Plan }
import ./room { Room }
import ./sketch { Sketch }

// A square and two Ls, each of which overlaps both of the others.
pub const three_ring = """
  222 .## #.. ###
  222 .## ### #..
  """

// The middle square is sunken.
pub const well = """
  222 #.. ##. ..# .##
  232 ##. #.. .## .##
  222 #.. ### .## ...
  """

pub fn sketched(drawing: Str) -> Sketch { sketch.read(drawing) else panic("a bad drawing") }

pub fn game_of(drawing: Str) -> Game { Game(Room.check(sketched(drawing))) }

pub fn pose(x: i16, y: i16, turn: Turn = :north) -> Pose { Pose { turn, x, y } }

// The floor and then each carpet where it lies, drawn as sketch.stet reads them.
pub fn drawing_of(plan: Plan, layout: [Pose?]) -> Text {
  box = bounds(plan.cells())
  rows = List.filled_by(box.top + box.height, y => {
    row = List.filled_by(box.left + box.width, x => Cell { x, y })
    var panels: List<Text> = [row.map(cell => depth_mark(plan, cell)).join("")]
    for carpet in 0..layout.size {
      panels.push(
        row.map(cell => if plan.lies_on(layout, carpet, cell) { "#" } else { "." }).join("")
      )
    }

    panels.join("  ")
  })

  rows.join("\n")
}

fn depth_mark(plan: Plan, cell: Cell) -> Text {
  square = plan.squares.first_where(square => square.cell == cell) else return "."
  "{square.depth}"
}
