import ./carpet { Cell }
import ./helpers { sketched, three_ring }

fn once(plan: Plan) -> List<u8> { plan.squares.map(_ => u8(1)) }

fn in_full(plan: Plan) -> List<u8> { plan.squares.map(square => square.depth) }

test "three carpets in a ring make two layers, but never one" {
  ring = sketched(three_ring).plan
  expect complete(ring, once(ring), ring.empty_layout()) is none
  answer = complete(ring, in_full(ring), ring.empty_layout()) else panic("no answer")
  expect ring.is_level(answer)
}

test "a single layer is found even if it takes a turn that the solution doesn't" {
  // The two Ls overlap as they're drawn, but one of them can be turned to fit round the other.
  ells = sketched("222 ##. .## .#. #.#\n222 #.. ..# ### ###")
  answer = complete(ells.plan, once(ells.plan), ells.plan.empty_layout()) else panic("missed")
  expect ells.plan.squares.all(square => ells.plan.layers(answer, square.cell) == 1)
}

test "carpets that are down already stay where they are" {
  ring = sketched(three_ring)
  start = [none, ring.solution[1], none]
  answer = complete(ring.plan, in_full(ring.plan), start) else panic("no answer")
  expect answer[1] == start[1] and ring.plan.is_level(answer)

  // With the square on the left, this L's foot can't be matched.
  dead_end = [Pose.on(Cell { x: 0, y: 0 }, :north), ring.solution[1], none]
  expect complete(ring.plan, in_full(ring.plan), dead_end) is none
}
