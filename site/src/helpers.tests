// Rooms, floors and models that tests of any kind can use.
import random { Rng }
import ./carpet { Cell, Pose, Turn, bounds }
import ./game { Game }
import ./plan { Plan }
import ./relief { patches, thickness }
import ./room { Room }
import ./session { Session }
import ./shapes { unit }
import ./sketch { Sketch }

// A square and two Ls, each of which overlaps both of the others.
pub const three_ring = """
  222 .## #.. ###
  222 .## ### #..
  """

// The middle square is sunken.
pub const well = """
  222 #.. ##. ..# .##
  232 ##. #.. .## .##
  222 #.. ### .## ...
  """

// It has every carpet down, in each room of the house and in an order of each kind.
pub const old_save: Str = embed "golden/save.json"

pub fn sketched(drawing: Str) -> Sketch { sketch.read(drawing) else panic("a bad drawing") }

pub fn game_of(drawing: Str) -> Game { Game(Room.check(sketched(drawing))) }

pub fn pose(x: i16, y: i16, turn: Turn = :north) -> Pose { Pose { turn, x, y } }

// One of the poses in which a carpet fits. Any choice gives one.
pub fn fitting_pose(game: Game, carpet: Int, choice: Int) -> Pose {
  poses = game.room.plan.poses_for(game.room.plan.carpets[carpet])
  poses[choice % poses.size]
}

// Lays a carpet on top of whatever is there, so it may make a bump.
pub fn lay_drawn(edit game: Game, carpet: Int, choice: Int) {
  expect game.lay(carpet, fitting_pose(game, carpet, choice))
}

pub fn lay_at_random(edit game: Game, carpet: Int, edit rng: Rng) {
  count = game.room.plan.poses_for(game.room.plan.carpets[carpet]).size
  lay_drawn(edit game, carpet, rng.below(count))
}

// Any carpets anywhere. Each move draws a carpet, and then its pose.
pub fn heap(take game: Game, moves: [(u8, u8)]) -> Game {
  for (which, choice) in moves { lay_drawn(edit game, Int(which) % game.layout.size, choice) }
  game
}

pub fn lay_as_seller(edit game: Game, carpet: Int) {
  expect game.lay(carpet, game.room.solution[carpet] else panic("the seller left a carpet out"))
}

// The room with the seller's solution laid in it.
pub fn solved(room: Room) -> Game {
  var game = Game(room)
  for carpet in 0..game.layout.size { lay_as_seller(edit game, carpet) }
  game
}

// Holds a carpet over one of the poses in which it fits, and gives that pose.
pub fn hold_over(edit session: Session, carpet: Int, choice: Int) -> Pose {
  target = fitting_pose(session.game, carpet, choice)
  session.pick_up(carpet)
  while session.turn_of(carpet) != target.turn { session.turn() }
  session.point(:on(target.place(session.held?.grip else panic("it wasn't picked up"))))
  target
}

// The floor and then each carpet where it lies, drawn as sketch.stet reads them.
pub fn drawing_of(plan: Plan, layout: [Pose?]) -> Text {
  box = bounds(plan.cells())
  rows = List.filled_by(box.top + box.height, y => {
    row = List.filled_by(box.left + box.width, x => Cell { x, y })
    var panels: List<Text> = [row.map(cell => depth_mark(plan, cell)).join("")]
    for carpet in 0..layout.size {
      panels.push(
        row.map(cell => if plan.lies_on(layout, carpet, cell) { "#" } else { "." }).join("")
      )
    }

    panels.join("  ")
  })

  rows.join("\n")
}

fn depth_mark(plan: Plan, cell: Cell) -> Text {
  square = plan.squares.first_where(square => square.cell == cell) else return "."
  "{square.depth}"
}

// A square shows the top of its floor or pile, or else the side of a carpet.
pub data Paint { cell: Cell, is_top: Bool }

// Paints one column of the drawing as floor.stet does, and gives the square that shows at each
// unit from `top` down. A layer's sides go on first, and then its tops.
pub fn painted(game: Game, column: Int, top: Int, length: Int) -> List<Paint?> {
  var strip: List<Paint?> = List.filled(length, none)
  all = patches(game)
  for height in Set.of(all.map(patch => patch.height)) {
    for drop in [thickness, 0] {
      for patch in all.filter(it => it.height == height and (drop == 0 or it.carpet is not none)) {
        for cell in patch.cells.filter(it => it.x == column) {
          from = cell.y * unit - height * thickness + drop - top
          for at in from..from + unit { strip[at] = Paint { cell, is_top: drop == 0 } }
        }
      }
    }
  }

  strip
}
