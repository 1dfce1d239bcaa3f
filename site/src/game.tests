import ./helpers { game_of, pose, three_ring, well }

test "the last carpet in the right place wins, and lifting any undoes that" {
  var ring = game_of(three_ring)
  expect ring.lay(0, pose(1, 0)) and ring.lay(1, pose(0, 0))
  expect (ring.level_squares(), ring.bumps(), ring.in_stock(), ring.is_won()) == (2, 0, 1, false)
  expect ring.lay(2, pose(0, 0))
  expect (ring.level_squares(), ring.bumps(), ring.in_stock(), ring.is_won()) == (6, 0, 0, true)
  expect not ring.without(each(0..3)).is_won()
}

test "a bump is allowed, and counted" {
  var ring = game_of(three_ring)
  expect ring.lay(0, pose(0, 0)) and ring.lay(1, pose(0, 0)) and ring.lay(2, pose(0, 0))
  expect ring.room.plan.squares.map(square => ring.excess(square)) == [1, 0, -1, 1, 0, -1]
  expect (ring.level_squares(), ring.bumps(), ring.is_won()) == (2, 2, false)
}

test "a square that's two layers too thick is one bump" {
  var pile = game_of(well)
  expect pile.lay(0, pose(0, 0)) and pile.lay(1, pose(0, 0))
  expect pile.lay(2, pose(0, 0, turn: :west)) and pile.lay(3, pose(0, 0))
  expect pile.room.plan.squares.map(square => pile.excess(square))
    == [2, 1, -1, 1, 0, -1, 0, -1, -1]
  expect pile.bumps() == 3
}

test "a carpet that would climb a wall stays where it was" {
  var ring = game_of(three_ring)
  expect ring.lay(0, pose(1, 0)) and not ring.lay(0, pose(2, 0))
  expect ring.layout == [pose(1, 0), none, none]
}

test "the carpet that was laid last is on top, even after a save" {
  var ring = game_of(three_ring)
  expect ring.lay(1, pose(0, 0)) and ring.lay(2, pose(0, 0)) and ring.lay(0, pose(0, 0))
  expect ring.lay(2, pose(0, 0))
  corner = Cell { x: 0, y: 0 }
  expect ring.pile(corner) == [1, 0, 2]
  expect Game.resume(ring.room, ring.laid()).pile(corner) == [1, 0, 2]
}

test "any saved game can be resumed" (saved: List<Laid>) {
  resumed = Game.resume(game_of(three_ring).room, saved)
  expect resumed.laid().all(laid => saved.has(laid))
}

test "a tack changes neither the piles nor the win, and only a carpet that's down takes one" {
  var ring = game_of(three_ring)
  expect ring.lay(2, pose(0, 0)) and ring.lay(1, pose(0, 0))
  ring.toggle_tack(0)
  expect ring.lay(0, pose(1, 0))
  ring.toggle_tack(2)
  expect ring.tacks == [false, false, true] and ring.is_won()
  expect ring.pile(Cell { x: 0, y: 0 }) == [2, 1]
  ring.toggle_tack(2)
  expect ring.tacks == [false, false, false] and ring.pile(Cell { x: 0, y: 0 }) == [2, 1]
}

test "clearing leaves the tacked carpets, in their order" {
  var ring = game_of(three_ring)
  expect ring.lay(2, pose(0, 0)) and ring.lay(0, pose(1, 0)) and ring.lay(1, pose(0, 0))
  for carpet in [1, 2] { ring.toggle_tack(carpet) }
  expect ring.latest_loose() == 0 and ring.cleared().latest_loose() is none
  expect ring.cleared().laid().map(laid => (laid.carpet, laid.is_tacked)) == [(2, true), (1, true)]
}
