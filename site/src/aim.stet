// Works out where a carpet that's in the hand would land.
import ./carpet { Carpet, Cell, Offset, Pose, Turn, bounds }
import ./plan { Plan }

// A position on the floor, measured in squares. The middle of Cell { x: 2, y: 0 } is at 2.0 and
// 0.0.
pub data Point { x: F64, y: F64 }

pub const origin = Point { x: 0.0, y: 0.0 }

pub fn Point.of(cell: Cell) -> Point { Point { x: F64(cell.x), y: F64(cell.y) } }

pub fn Point.cell(self) -> Cell {
  Cell { x: @x.round().to_int_clamped(-99, 99), y: @y.round().to_int_clamped(-99, 99) }
}

pub fn Point.minus(self, other: Point) -> Point { Point { x: @x - other.x, y: @y - other.y } }

pub fn Point.distance(self, cell: Cell) -> F64 { (@x - F64(cell.x)).hypot(@y - F64(cell.y)) }

// Where the hand is. A pointer is only `near` a point, but the arrows are exactly `on` a cell.
pub type Aim = away | near(Point) | on(Cell)

// A carpet that's pointed at a wall slides up to this many squares to get clear of it.
const pull = 1.2

// `grip` is the square of the carpet that's being held.
pub fn landing(plan: Plan, carpet: Carpet, grip: Offset, turn: Turn, aim: Aim) -> Pose? {
  match aim {
    :away => none
    :on(cell) => gripped_at(cell, grip, turn)
    :near(point) => {
      fitting = plan.poses_for(carpet).filter(pose => pose.turn == turn)
      nearest = fitting.min_by(pose => point.distance(pose.place(grip)))
      if nearest is some(pose) and point.distance(pose.place(grip)) <= pull { return pose }
      gripped_at(point.cell(), grip, turn)
    }
  }
}

fn gripped_at(cell: Cell, grip: Offset, turn: Turn) -> Pose {
  claim result.turn == turn and result.place(grip) == cell

  reach = Pose { turn, x: 0, y: 0 }.place(grip)
  Pose.on(cell.plus(-reach.x, -reach.y), turn)
}

// The carpet's square that's nearest to a point, when it lies in this pose.
pub fn grip_at(carpet: Carpet, pose: Pose, point: Point) -> Offset {
  carpet.offsets.min_by(offset => point.distance(pose.place(offset))) else panic("an empty carpet")
}

// The middle of the rectangle round some cells.
pub fn middle(cells: [Cell]) -> Point {
  box = bounds(cells)
  Point { x: F64(2 * box.left + box.width - 1) / 2.0, y: F64(2 * box.top + box.height - 1) / 2.0 }
}
