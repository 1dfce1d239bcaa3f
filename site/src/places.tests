import ./helpers { game_of, heap, pose, three_ring }
import ./house
import ./session { Session }

test "turns that cover the same squares are one place" {
  ring = game_of(three_ring)
  expect places(ring, 0).map(place => place.squares)
    == [[(0, 0), (0, 1), (1, 0), (1, 1)], [(0, 1), (0, 2), (1, 1), (1, 2)]]
  facing = each(Turn.all)
  expect places(ring, 0, facing: facing).all(place => place.pose.turn == facing)
}

test "a carpet isn't in its own way" {
  var ring = game_of(three_ring)
  expect ring.lay(0, pose(1, 0)) and ring.lay(1, pose(0, 0)) and ring.lay(2, pose(0, 0))
  expect places(ring, each(0..3)).size == 1 and counts(ring) == [none, none, none]
}

// The model has its own geometry, and writes a place as a word with a letter for each square.
pub fn plain_places(game: Game, carpet: Int) -> List<Text> {
  var shape = game.room.plan.carpets[carpet].offsets.map(it => (Int(it.y), Int(it.x)))
  var short = Set<(Int, Int)>(), words = Set<Text>()
  for square in game.room.plan.squares {
    if game.pile(square.cell).count(other => other != carpet) < square.depth {
      short.add((square.cell.y, square.cell.x))
    }
  }

  for _ in 0..4 {
    shape = shape.map(((row, column)) => (column, -row))
    for at in 0..49 {
      moved = shape.map(((row, column)) => (row + at / 7, column + at % 7))
      if moved.all(square => short.has(square)) { words.add(word_for(moved)) }
    }
  }

  words.map(word => copy word).sorted()
}

fn word_for(squares: [(Int, Int)]) -> Text {
  letters = squares.map(((row, column)) => u8(65 + 7 * row + column)).sorted()
  letters.map(letter => "{Char(letter)}").join("")
}

type Door = Int where 0 <= it < 20

// Checking a room is slow, so that's done once.
const bare_rooms: List<Game> = house.entries.map(entry => game_of(entry.drawing))

test "the places are those of a plain model, in its order" (door: Door, moves: List<(u8, u8)>) {
  game = heap(bare_rooms[door], moves)
  for carpet, count in counts(game) {
    words = plain_places(game, carpet)
    expect places(game, carpet).map(place => word_for(place.squares)) == words
    expect count == if game.layout[carpet] is none { words.size } else { none }
  }
}

fn word_of(game: Game, carpet: Int) -> Text {
  word_for(game.cells_of(carpet).map(cell => (cell.y, cell.x)))
}

test "Next place goes round every place in turn, from wherever the carpet lies" (
  door: Door,
  moves: List<(u8, u8)>,
  which: u8,
) {
  game = heap(bare_rooms[door], moves)
  carpet = Int(which) % game.layout.size
  (words, start) = (plain_places(game, carpet), word_of(game, carpet))
  var session = Session(game)
  session.pick_up(carpet)
  session.nudge(0, 0)
  session.turn()
  if words.all(word => word == start) {
    before = copy session
    session.lay_in_next_place()
    expect session.news == :nowhere_else(carpet)
    expect (session.game, session.held, session.quarters)
      == (before.game, before.held, before.quarters)
    return
  }

  for word in words.filter(it => it > start) + words {
    session.lay_in_next_place()
    expect word_of(session.game, carpet) == word and session.held is none
    expect session.game.without(carpet).laid() == game.without(carpet).laid()
    expect session.game.laid().last()?.carpet == carpet
    expect session.game.bumps() == game.without(carpet).bumps()
    if words.size == 1 { break }
    expect session.news == :placed(carpet, words.count(it => it <= word), words.size)
  }
}
