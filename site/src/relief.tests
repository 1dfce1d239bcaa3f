import ./helpers { game_of, pose, solved, three_ring, well }

test "a carpet drapes over the one below it" {
  var ring = game_of(three_ring)
  expect ring.lay(0, pose(1, 0)) and ring.lay(1, pose(0, 0))
  expect patches(ring).map(it => (it.carpet, it.height, it.cells.size))
    == [(none, 0, 6), (0, 1, 4), (1, 1, 2), (1, 2, 2)]
  expect ring.room.plan.squares.map(square => top_height(ring, square)) == [1, 1, 1, 1, 2, 2]
}

test "a sunken floor starts lower, and ends level" {
  bare = game_of(well)
  expect patches(bare).map(it => (it.height, it.cells.size)) == [(-1, 1), (0, 8)]
  sunken = solved(bare.room)
  expect sunken.room.plan.squares.all(square => top_height(sunken, square) == 2)
  expect patches(sunken).filter(it => it.height == 2).sum(it => it.cells.size) == 9
}
