import ./game { Laid }
import ./helpers { game_of, hold_over, pose, three_ring }

fn ring() -> Session { Session(game_of(three_ring)) }

fn near(x: F64, y: F64) -> Aim { :near(Point { x, y }) }

fn lay_square(edit session: Session, x: F64) {
  session.pick_up(0)
  session.point(near(x, 0.5))
  expect session.put_down()
}

fn square_cells(session: Session) -> List<(Int, Int)> {
  session.game.cells_of(0).map(cell => (cell.x, cell.y)).sorted()
}

test "a carpet that's pointed just over a wall slides clear of it" {
  var session = ring()
  lay_square(edit session, 2.6)
  expect square_cells(session) == [(1, 0), (1, 1), (2, 0), (2, 1)]
}

test "a carpet that can't get clear of a wall stays in the hand" {
  var session = ring()
  session.pick_up(1)
  expect session.turn_of(1) == :east
  session.point(near(1.0, 0.5))
  expect not session.put_down() and session.news == :hit_a_wall and session.is_holding(1)
  session.turn()
  expect session.news is none and session.put_down() and session.held is none
}

test "a move that's given up leaves the carpet as it lay" {
  var session = ring()
  lay_square(edit session, 2.0)
  before = copy session
  session.pick_up_from(Cell { x: 2, y: 1 })
  expect session.shown().in_stock() == 3 and session.landing() == before.game.layout[0]
  session.turn()
  session.nudge(-1, 0)
  session.settle()
  expect session.game == before.game and session.turn_of(0) == before.turn_of(0)
}

test "the arrow keys can't carry a carpet out of the room" {
  var session = ring()
  session.pick_up(0)
  for _ in 0..9 { session.nudge(1, 1) }
  for _ in 0..9 { session.nudge(-1, 0) }
  landed = session.landing() else panic("it's not over the floor")
  expect session.carpet(0).cells(landed).any(cell => cell.x == 0)
}

test "each change is one step to undo, and putting a carpet back where it was is none" {
  var session = ring()
  lay_square(edit session, 2.0)
  session.pick_up(0)
  expect session.put_down()
  lay_square(edit session, 0.0)
  session.clear()
  session.clear()
  session.undo()
  expect square_cells(session) == [(0, 0), (0, 1), (1, 0), (1, 1)]
  session.undo()
  expect square_cells(session) == [(1, 0), (1, 1), (2, 0), (2, 1)]
  session.undo()
  expect session.game.in_stock() == 3 and not session.history.can_undo()
  session.redo()
  expect session.game.in_stock() == 2
}

test "Undo goes back to the room's opening, however long the game has been" {
  var session = ring()
  for move in 0..2500 { lay_square(edit session, F64(move % 2) * 2.0) }
  for _ in 0..2500 { session.undo() }
  expect session.game.in_stock() == 3 and not session.history.can_undo()
}

type Index = Int where 0 <= it < 3
type Step = lay(Index, u8) | put_back(Index) | fiddle(Index) | tack(Index) | clear | undo | redo

// The model is a list of every floor so far, with a finger on the one that's showing.
test "Undo and Redo walk along the floors that there have been" (steps: List<Step>) {
  var resumed = game_of(three_ring)
  expect resumed.lay(0, pose(1, 0))
  var floors: List<List<Laid>> = [resumed.laid()]
  var session = Session(resumed), at = 0
  for step in steps {
    var next = floors[at]
    match step {
      :lay(carpet, _) | :put_back(carpet) | :fiddle(carpet)
          if next.any(laid => laid.carpet == carpet and laid.is_tacked) => {
        held = copy session.held
        session.pick_up(carpet)
        expect session.held == held and session.news == :tacked_down(carpet)
      }
      :tack(carpet) => {
        for edit laid in next {
          if laid.carpet == carpet { laid.is_tacked = not laid.is_tacked }
        }

        session.toggle_tacking()
        session.toggle_tack(carpet)
      }
      :lay(carpet, choice) => {
        next.retain(laid => laid.carpet != carpet)
        next.push(Laid { carpet, pose: hold_over(edit session, carpet, choice) })
        expect session.put_down()
      }
      :put_back(carpet) => {
        next.retain(laid => laid.carpet != carpet)
        session.pick_up(carpet)
        session.return_to_stock()
      }
      :fiddle(carpet) => {
        session.ask_for_hint()
        _ = hold_over(edit session, carpet, 1)
      }
      :clear => {
        next.retain(laid => laid.is_tacked)
        session.clear()
      }
      :undo => {
        at = max(at - 1, 0)
        next = floors[at]
        session.undo()
      }
      :redo => {
        at = min(at + 1, floors.size - 1)
        next = floors[at]
        session.redo()
      }
    }

    if next != floors[at] {
      at += 1
      floors.truncate(at)
      floors.push(next)
    }

    expect session.game.laid() == floors[at]
    expect session.history.can_undo() == (at > 0)
    expect session.history.can_redo() == (at < floors.size - 1)
  }
}
