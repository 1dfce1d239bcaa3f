// Reads a room from a drawing, in which the floor comes first and then each carpet where it lies:
//
//     222 .## #.. ###
//     222 .## ### #..
//
// A digit is a square and the depth that it needs, "#" is carpet, and "." is neither.
import ./carpet { Carpet, Cell, Pose }
import ./plan { Plan, Square }

// A plan, with one way to lay it out. Nothing about it has been checked yet.
pub data Sketch { plan: Plan, solution: List<Pose?> }

// `pieces` has the cells that each carpet covers.
pub fn Sketch.of(squares: [Square], pieces: [List<Cell>]) -> Sketch? {
  var carpets = List<Carpet>(), solution = List<Pose?>()
  for cells in pieces {
    carpets.push(try Carpet.cut(cells))
    solution.push(Pose.on(cells[0], :north))
  }

  Sketch { plan: Plan { squares, carpets }, solution }
}

pub fn read(drawing: Str) -> Sketch? {
  var squares = List<Square>(), pieces = List<List<Cell>>()
  for y, line in drawing.lines() {
    panels = line.words().list()
    for x, mark in (try panels.first()).bytes {
      if mark.to_digit(10) is some(depth) {
        squares.push(Square { cell: Cell { x, y }, depth: u8(depth) })
      }
    }

    for index, panel in panels[1..] {
      if index == pieces.size { pieces.push([]) }
      for x, mark in panel.bytes {
        if mark == '#' { pieces[index].push(Cell { x, y }) }
      }
    }
  }

  Sketch.of(squares, pieces)
}
