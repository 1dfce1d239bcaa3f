import ./helpers { game_of, three_ring }

fn ring() -> Session { Session(game_of(three_ring)) }

fn near(x: F64, y: F64) -> Aim { :near(Point { x, y }) }

fn lay_square(edit session: Session, x: F64) {
  session.pick_up(0)
  session.point(near(x, 0.5))
  expect session.put_down()
}

fn square_cells(session: Session) -> List<(Int, Int)> {
  session.game.cells_of(0).map(cell => (cell.x, cell.y)).sorted()
}

test "a carpet that's pointed just over a wall slides clear of it" {
  var session = ring()
  lay_square(edit session, 2.6)
  expect square_cells(session) == [(1, 0), (1, 1), (2, 0), (2, 1)]
}

test "a carpet that can't get clear of a wall stays in the hand" {
  var session = ring()
  session.pick_up(1)
  expect session.turn_of(1) == :east
  session.point(near(1.0, 0.5))
  expect not session.put_down() and session.was_refused and session.is_holding(1)
  session.turn()
  expect not session.was_refused and session.put_down() and session.held is none
}

test "a move that's given up leaves the carpet as it lay" {
  var session = ring()
  lay_square(edit session, 2.0)
  before = copy session
  session.pick_up_from(Cell { x: 2, y: 1 })
  expect session.shown().in_stock() == 3 and session.landing() == before.game.layout[0]
  session.turn()
  session.nudge(-1, 0)
  session.settle()
  expect session.game == before.game and session.turn_of(0) == before.turn_of(0)
}

test "the arrow keys can't carry a carpet out of the room" {
  var session = ring()
  session.pick_up(0)
  for _ in 0..9 { session.nudge(1, 1) }
  for _ in 0..9 { session.nudge(-1, 0) }
  landed = session.landing() else panic("it's not over the floor")
  expect session.carpet(0).cells(landed).any(cell => cell.x == 0)
}

test "each change is one step to undo, and putting a carpet back where it was is none" {
  var session = ring()
  lay_square(edit session, 2.0)
  session.pick_up(0)
  expect session.put_down()
  lay_square(edit session, 0.0)
  session.clear()
  session.clear()
  session.undo()
  expect square_cells(session) == [(0, 0), (0, 1), (1, 0), (1, 1)]
  session.undo()
  expect square_cells(session) == [(1, 0), (1, 1), (2, 0), (2, 1)]
  session.undo()
  expect session.game.in_stock() == 3 and not session.history.can_undo()
  session.redo()
  expect session.game.in_stock() == 2
}
