import ./helpers { sketched, three_ring }

test "layers are counted square by square" {
  ring = sketched(three_ring)
  layout = [ring.solution[0], ring.solution[1], none]
  expect ring.plan.squares.map(it => ring.plan.layers(layout, it.cell)) == [1, 1, 1, 1, 2, 2]
  expect not ring.plan.is_level(layout)
  expect ring.plan.is_level(ring.solution)
}

test "a bump is no win, though every carpet is down" {
  ring = sketched(three_ring)
  expect not ring.plan.is_level([
    Pose { turn: :north, x: 0, y: 0 },
    ring.solution[1],
    ring.solution[2],
  ])
}

test "the right depth is no win if a carpet is left over, or climbs a wall" {
  spare = sketched("22 ## ## #.")
  expect not spare.plan.is_level([spare.solution[0], spare.solution[1], none])

  climbing = sketched("22. ##. ###")
  expect not climbing.plan.is_level(climbing.solution)
}

test "a sunken square needs its extra layer" {
  sunken = sketched("23 ## ## .#")
  expect sunken.plan.is_level(sunken.solution)
  expect not sunken.plan.is_level([
    sunken.solution[0],
    sunken.solution[1],
    Pose { turn: :north, x: 0, y: 0 },
  ])
}
