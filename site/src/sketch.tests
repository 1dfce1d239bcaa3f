test "a drawing gives the floor, the carpets and where they lie" {
  drawn = read(".2 .# ..\n23 .# ##") else panic("unread")
  expect drawn.plan.squares.map(it => (it.cell.x, it.cell.y, Int(it.depth)))
    == [(1, 0, 2), (0, 1, 2), (1, 1, 3)]
  expect drawn.plan.carpets.map(carpet => carpet.outline(:north))
    == [[Cell { x: 0, y: 0 }, Cell { x: 0, y: 1 }], [Cell { x: 0, y: 0 }, Cell { x: 1, y: 0 }]]
  expect drawn.solution == [Pose { turn: :north, x: 1, y: 0 }, Pose { turn: :north, x: 0, y: 1 }]
}

test "a carpet that's drawn in two pieces, or not at all, is refused" {
  expect read("222 #.#") is none
  expect read("222 ...") is none
}
