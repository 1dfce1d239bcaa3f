// Carpets, and the squares that one covers when it's turned and put down.
import json { Json }

// No room is wider or longer than this, and so no carpet is either.
pub const max_span = 7

// A square of the grid. `x` grows to the right, and `y` grows toward the viewer.
pub data Cell { x: Int, y: Int }

pub fn Cell.plus(self, x: Int, y: Int) -> Cell { Cell { x: @x + x, y: @y + y } }

pub fn Cell.neighbors(self) -> List<Cell> { [@plus(0, -1), @plus(1, 0), @plus(0, 1), @plus(-1, 0)] }

// The smallest rectangle that holds some cells.
pub data Bounds { left: Int, top: Int, width: Int, height: Int }

pub fn bounds(cells: [Cell]) -> Bounds {
  (xs, ys) = (cells.map(cell => cell.x), cells.map(cell => cell.y))
  left = xs.min() else return Bounds { left: 0, top: 0, width: 0, height: 0 }
  top = ys.min() else 0
  Bounds { left, top, width: (xs.max() else 0) - left + 1, height: (ys.max() else 0) - top + 1 }
}

// A carpet can be turned but never flipped, since that would leave it face down.
pub type Turn = north | east | south | west
Turn is Json

pub table Turn.clockwise(self) -> Turn {
  :north => :east
  :east  => :south
  :south => :west
  :west  => :north
}

type Reach = Int where -max_span < it < max_span

// Where one of a carpet's squares is, measured from the carpet's first square.
pub data Offset { x: Reach, y: Reach }

fn Offset.turned(self, turn: Turn) -> Offset {
  match turn {
    :north => self
    :east => Offset { x: -@y, y: @x }
    :south => Offset { x: -@x, y: -@y }
    :west => Offset { x: @y, y: -@x }
  }
}

// How a carpet lies: which way it's turned, and which square its first square is on.
pub data Pose { turn: Turn, x: i16, y: i16 }
Pose is Json

pub fn Pose.on(cell: Cell, turn: Turn) -> Pose { Pose { turn, x: i16(cell.x), y: i16(cell.y) } }

pub fn Pose.place(self, offset: Offset) -> Cell {
  turned = offset.turned(@turn)
  Cell { x: Int(@x) + turned.x, y: Int(@y) + turned.y }
}

pub type Carpet { pub readonly offsets: List<Offset> }
  claim @offsets.has(Offset { x: 0, y: 0 })
  claim every later in 0..@offsets.size {
    every earlier in 0..later { @offsets[earlier] != @offsets[later] }
  }

// Returns none unless the cells make one piece that's small enough for a room.
pub fn Carpet.cut(cells: [Cell]) -> Carpet? {
  first = try cells.first()
  var offsets: List<Offset> = [Offset { x: 0, y: 0 }]
  for cell in cells[1..] {
    offset = Offset { x: try Reach.of(cell.x - first.x), y: try Reach.of(cell.y - first.y) }
    if offsets.has(offset) { return none }
    offsets.push(offset)
  }

  if is_one_piece(cells) { Carpet { offsets } } else { none }
}

pub fn is_one_piece(cells: [Cell]) -> Bool {
  var reached: List<Cell> = [cells.first() else return false]
  var next = 0
  while next < reached.size {
    for neighbor in reached[next].neighbors() {
      if cells.has(neighbor) and not reached.has(neighbor) { reached.push(neighbor) }
    }

    next += 1
  }

  reached.size == cells.size
}

pub fn Carpet.area(self) -> Int { @offsets.size }

// These are the squares that get drawn, and `covers` gives those that the rules count.
pub fn Carpet.cells(self, pose: Pose) -> List<Cell> {
  claim every cell: Cell { result.has(cell) == @covers(pose, cell) }

  @offsets.map(offset => pose.place(offset))
}

pub fn Carpet.covers(self, pose: Pose, cell: Cell) -> Bool {
  @offsets.any(offset => pose.place(offset) == cell)
}

// The carpet's squares when it's turned and pushed into the top left corner, in reading order.
// Two turns look alike exactly when their outlines are equal.
pub fn Carpet.outline(self, turn: Turn) -> List<Cell> {
  cells = @cells(Pose { turn, x: 0, y: 0 })
  box = bounds(cells)
  cells.map(cell => cell.plus(-box.left, -box.top)).sorted_by(cell => (cell.y, cell.x))
}

// No turn or move folds a carpet onto itself or stretches it, and none mirrors it.
pub proof fn carpets_are_rigid(pose: Pose, a: Offset, b: Offset) {
  spec p = pose.place(a)
  spec q = pose.place(b)
  claim (p.x - q.x).abs() + (p.y - q.y).abs() == (a.x - b.x).abs() + (a.y - b.y).abs()
  claim (p.x - pose.x) * (q.y - pose.y) - (p.y - pose.y) * (q.x - pose.x) == a.x * b.y - a.y * b.x
}

// Each turn is a quarter clockwise from the one before, so a search that tries all four has tried
// every way that a carpet can face.
pub proof fn turns_are_quarters(pose: Pose, offset: Offset) {
  spec before = pose.place(offset)
  spec after = Pose { ..pose, turn: pose.turn.clockwise() }.place(offset)
  claim after.x - pose.x == -(before.y - pose.y) and after.y - pose.y == before.x - pose.x
  claim if pose.turn == :north {
    before.x == pose.x + offset.x and before.y == pose.y + offset.y
  }
}
