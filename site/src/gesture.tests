import ./helpers { game_of, painted, three_ring, well }
import ./relief { thickness }
import ./shapes { unit }

// Every square is three deep.
const nook = """
  333  ##.  ###  ..#  ###  ...
  333  ##.  ..#  ###  ..#  ##.
  .33  ...  ..#  .#.  .##  .##
  """

type Column = Int where -1 <= it <= 3

test "a press picks up the topmost loose carpet, or tacks the top one, of the square that's drawn under it" (
  moves: List<(u8, u8)>,
  tacks: List<u8>,
  column: Column,
) {
  var game = game_of(each(three_ring, well, nook))
  for (which, choice) in moves {
    carpet = Int(which) % game.layout.size
    poses = game.room.plan.poses_for(game.room.plan.carpets[carpet])
    expect game.lay(carpet, poses[Int(choice) % poses.size])
  }

  for which in tacks { game.toggle_tack(Int(which) % game.layout.size) }
  for at, shown in painted(game, column, -unit, 5 * unit) {
    // A Point is measured at the height of the finished top.
    y = (F64(at - unit + game.room.depth() * thickness) + 0.5) / F64(unit) - 0.5
    pointer = Pointer { id: 1, x: 0.0, y: 0.0, over: Point { x: F64(column), y }, is_touch: false }
    pile = if shown is some(paint) { game.pile(paint.cell) } else { [] }
    var gesture = Gesture(), session = Session(game)
    gesture.press_floor(edit session, pointer)
    expect session.held?.carpet == pile.filter(carpet => not game.tacks[carpet]).last()

    session.toggle_tacking()
    gesture.press_floor(edit session, pointer)
    for carpet, was_tacked in game.tacks {
      expect (session.game.tacks[carpet] != was_tacked) == (pile.last() == carpet)
    }

    expect session.is_tacking == pile.is_empty() and session.held is none
  }
}
