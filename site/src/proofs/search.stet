// The definitions and lemmas behind the proof that the search misses nothing.
part of search

// The move keeps its carpet off the walls, and lists just the squares that it covers.
spec fn is_legal(plan: Plan, move: Move) -> Bool {
  0 <= move.carpet < plan.carpets.size
    and plan.fits(plan.carpets[move.carpet], move.pose)
    and (every square in move.squares { 0 <= square < plan.squares.size })
    and every index, square in plan.squares {
      move.squares.has(index) == plan.carpets[move.carpet].covers(move.pose, square.cell)
    }
}

spec fn offers(moves: [Move], carpet: Int, pose: Pose) -> Bool {
  any move in moves { move.carpet == carpet and move.pose == pose }
}

// `answer` completes `layout`, and takes only these moves to do so.
spec fn is_within_reach(
  plan: Plan,
  depths: [u8],
  layout: [Pose?],
  moves: [Move],
  answer: [Pose?],
) -> Bool {
  completes(plan, depths, layout, answer) and every carpet, entry in answer {
    if entry is some(pose) and layout[carpet] is none { offers(moves, carpet, pose) }
  }
}

// Whatever completes a layout adds a carpet to just those squares that need more.
proof fn answers_fill_the_needs(
  plan: Plan,
  depths: [u8],
  layout: [Pose?],
  needs: [Int],
  answer: [Pose?],
) {
  require needs.size == plan.squares.size and depths.size == plan.squares.size
  require every index, square in plan.squares {
    needs[index] == depths[index] - depth_at(plan, layout, square.cell)
  }

  claim if completes(plan, depths, layout, answer) {
    every index, square in plan.squares {
      needs[index] >= 0 and (needs[index] > 0) == adds_to(plan, layout, answer, square.cell)
    }
  } by {
    prove every index, square in plan.squares {
      needs[index] >= 0 and (needs[index] > 0) == adds_to(plan, layout, answer, square.cell)
    } by {
      more_carpets_lie_deeper(plan, layout, answer, square.cell, plan.carpets.size)
    }
  }
}

spec fn adds_to(plan: Plan, layout: [Pose?], answer: [Pose?], cell: Cell) -> Bool {
  any carpet in 0..plan.carpets.size {
    layout.get(carpet) == some(none) and plan.lies_on(answer, carpet, cell)
  }
}

proof fn more_carpets_lie_deeper(
  plan: Plan,
  layout: [Pose?],
  answer: [Pose?],
  cell: Cell,
  count: Int,
) {
  require extends(layout, answer) and 0 <= count <= layout.size

  spec before = range_list(0, count).count(carpet => plan.lies_on(layout, carpet, cell))
  spec after = range_list(0, count).count(carpet => plan.lies_on(answer, carpet, cell))
  claim before <= after
  claim (before < after) == any carpet in 0..count {
    layout[carpet] is none and plan.lies_on(answer, carpet, cell)
  }

  if count > 0 {
    more_carpets_lie_deeper(plan, layout, answer, cell, count - 1)
  }
}
