import ./helpers { game_of, pose, three_ring, well }

test "the last carpet in the right place wins, and lifting any undoes that" {
  var ring = game_of(three_ring)
  expect ring.lay(0, pose(1, 0)) and ring.lay(1, pose(0, 0))
  expect (ring.level_squares(), ring.bumps(), ring.in_stock(), ring.is_won()) == (2, 0, 1, false)
  expect ring.lay(2, pose(0, 0))
  expect (ring.level_squares(), ring.bumps(), ring.in_stock(), ring.is_won()) == (6, 0, 0, true)
  expect not ring.without(each(0..3)).is_won()
}

test "a bump is allowed, and counted" {
  var ring = game_of(three_ring)
  expect ring.lay(0, pose(0, 0)) and ring.lay(1, pose(0, 0)) and ring.lay(2, pose(0, 0))
  expect ring.room.plan.squares.map(square => ring.excess(square)) == [1, 0, -1, 1, 0, -1]
  expect (ring.level_squares(), ring.bumps(), ring.is_won()) == (2, 2, false)
}

test "a square that's two layers too thick is one bump" {
  var pile = game_of(well)
  expect pile.lay(0, pose(0, 0)) and pile.lay(1, pose(0, 0))
  expect pile.lay(2, pose(0, 0, turn: :west)) and pile.lay(3, pose(0, 0))
  expect pile.room.plan.squares.map(square => pile.excess(square))
    == [2, 1, -1, 1, 0, -1, 0, -1, -1]
  expect pile.bumps() == 3
}

test "a carpet that would climb a wall stays where it was" {
  var ring = game_of(three_ring)
  expect ring.lay(0, pose(1, 0)) and not ring.lay(0, pose(2, 0))
  expect ring.layout == [pose(1, 0), none, none]
}

test "the carpet that was laid last is on top, even after a save" {
  var ring = game_of(three_ring)
  expect ring.lay(1, pose(0, 0)) and ring.lay(2, pose(0, 0)) and ring.lay(0, pose(0, 0))
  expect ring.lay(2, pose(0, 0))
  corner = Cell { x: 0, y: 0 }
  expect ring.pile(corner) == [1, 0, 2]
  expect Game.resume(ring.room, ring.laid()).pile(corner) == [1, 0, 2]
}

test "any saved game can be resumed" (saved: List<Laid>) {
  resumed = Game.resume(game_of(three_ring).room, saved)
  expect resumed.laid().all(laid => saved.has(laid))
}
