fn cells_of(pairs: [(Int, Int)]) -> List<Cell> { pairs.map(((x, y)) => Cell { x, y }) }

fn ell() -> Carpet {
  Carpet.cut(cells_of([(3, 3), (3, 4), (3, 5), (4, 5)])) else panic("an L is a carpet")
}

test "a carpet turns clockwise about its first square" {
  expect ell().cells(Pose { turn: :north, x: 2, y: 2 })
    == cells_of([(2, 2), (2, 3), (2, 4), (3, 4)])
  expect ell().cells(Pose { turn: :east, x: 2, y: 2 }) == cells_of([(2, 2), (1, 2), (0, 2), (0, 3)])
  expect ell().cells(Pose { turn: :south, x: 2, y: 2 })
    == cells_of([(2, 2), (2, 1), (2, 0), (1, 0)])
  expect ell().cells(Pose { turn: :west, x: 2, y: 2 }) == cells_of([(2, 2), (3, 2), (4, 2), (4, 1)])
}

test "four turns go through every direction" {
  expect Turn.all.map(turn => turn.clockwise()) == [:east, :south, :west, :north]
}

test "an outline starts in the corner" {
  expect ell().outline(:east) == cells_of([(0, 0), (1, 0), (2, 0), (0, 1)])
  expect bounds(cells_of([(3, 5), (-1, 6)])) == Bounds { left: -1, top: 5, width: 5, height: 2 }
}

test "a carpet is one piece, with no square twice, that could fit in a room" {
  expect Carpet.cut([]) is none
  expect Carpet.cut(cells_of([(0, 0), (1, 1)])) is none
  expect Carpet.cut(cells_of([(0, 0), (1, 0), (1, 0)])) is none
  expect Carpet.cut(List.filled_by(7, x => Cell { x, y: 0 })) is not none
  expect Carpet.cut(List.filled_by(8, x => Cell { x, y: 0 })) is none
}
