// An exhaustive search for a way to cover a floor to given depths.
//
// It's proved to miss nothing, which is what lets the page say that something can't be done. It
// serves both to rule out a single layer, and to tell whether a game can still be finished.
import ./carpet { Cell, Pose }
import ./plan { Plan, climbs_no_wall, depth_at }

part proofs/search

// One way to lay one carpet. `squares` has the indexes of the floor's squares that it would cover.
data Move { carpet: Int, pose: Pose, squares: Frozen<List<Int>> }

// `answer` leaves the carpets of `start` where they are, and gives each square its depth. It
// needn't use every carpet.
pub spec fn completes(plan: Plan, depths: [u8], start: [Pose?], answer: [Pose?]) -> Bool {
  climbs_no_wall(plan, answer)
    and extends(start, answer)
    and depths.size == plan.squares.size
    and every index, square in plan.squares { depth_at(plan, answer, square.cell) == depths[index] }
}

pub spec fn extends(start: [Pose?], answer: [Pose?]) -> Bool {
  start.size == answer.size
    and every index, entry in start { entry is none or answer[index] == entry }
}

// Adds carpets to `start` until each square has its entry in `depths`.
pub fn complete(plan: Plan, depths: [u8], start: [Pose?]) -> List<Pose?>? {
  require depths.size == plan.squares.size
  proved require climbs_no_wall(plan, start)
  claim if result is some(answer) { completes(plan, depths, start, answer) }
  claim if result is none {
    every answer: List<Pose?> { not completes(plan, depths, start, answer) }
  }

  search(plan, depths, start, all_moves(plan))
}

fn all_moves(plan: Plan) -> List<Move> {
  claim every move in result { is_legal(plan, move) }
  claim every index, carpet in plan.carpets {
    every pose: Pose {
      if plan.fits(carpet, pose) { offers(result, index, pose) }
    }
  }

  var moves = List<Move>()
  for carpet in 0..plan.carpets.size {
    poses = plan.poses_for(plan.carpets[carpet])
    moves += poses.map(pose => move_for(plan, carpet, pose))
  }

  moves
}

fn move_for(plan: Plan, carpet: Int, pose: Pose) -> Move {
  require 0 <= carpet < plan.carpets.size
  claim result.carpet == carpet and result.pose == pose
  claim if plan.fits(plan.carpets[carpet], pose) { is_legal(plan, result) }

  var squares = List<Int>()
  for index, square in plan.squares {
    if plan.carpets[carpet].covers(pose, square.cell) { squares.push(index) }
  }

  Move { carpet, pose, squares: Frozen.of(squares) }
}

// Tries each move that covers the hardest square. A move that has led nowhere is dropped, so the
// same carpets are never tried again in another order.
fn search(plan: Plan, depths: [u8], layout: [Pose?], moves: [Move]) -> List<Pose?>? {
  proved require depths.size == plan.squares.size and climbs_no_wall(plan, layout)
  proved require every move in moves { is_legal(plan, move) }
  decreases layout.count(entry => entry is none)
  claim if result is some(answer) { completes(plan, depths, layout, answer) }
  claim if result is none {
    every answer: List<Pose?> { not is_within_reach(plan, depths, layout, moves, answer) }
  }

  needs = needs_of(plan, depths, layout)
  if needs.any(need => need < 0) {
    prove every answer: List<Pose?> { not completes(plan, depths, layout, answer) } by {
      answers_fill_the_needs(plan, depths, layout, needs, answer)
    }

    return none
  }

  var open = moves.filter(move => layout[move.carpet] is none and has_room(move, needs))

  // No answer needs a move that was just left out, since it would make a bump.
  prove every answer: List<Pose?> {
    if is_within_reach(plan, depths, layout, moves, answer) {
      is_within_reach(plan, depths, layout, open, answer)
    }
  } by {
    answers_fill_the_needs(plan, depths, layout, needs, answer)
  }

  square = hardest_square(needs, open) else return layout
  loop {
    decreases open.size
    invariant every move in open { is_legal(plan, move) and layout[move.carpet] is none }
    invariant every answer: List<Pose?> {
      if is_within_reach(plan, depths, layout, moves, answer) {
        is_within_reach(plan, depths, layout, open, answer)
      }
    }

    move = open.first_where(move => move.squares.has(square)) else return none
    var next = layout.list()
    next[move.carpet] = move.pose
    if search(plan, depths, next, open) is some(answer) { return answer }
    open.retain(other => other.carpet != move.carpet or other.pose != move.pose)
  }
}

// How many more layers each square needs.
fn needs_of(plan: Plan, depths: [u8], layout: [Pose?]) -> List<Int> {
  require depths.size == plan.squares.size
  claim result.size == depths.size
  claim every index, square in plan.squares {
    result[index] == depths[index] - depth_at(plan, layout, square.cell)
  }

  List.filled_by(
    depths.size,
    index => Int(depths[index]) - plan.layers(layout, plan.squares[index].cell),
  )
}

fn has_room(move: Move, needs: [Int]) -> Bool { move.squares.all(square => needs[square] > 0) }

// Of the squares that need more, the one that the fewest moves cover.
fn hardest_square(needs: [Int], moves: [Move]) -> Int? {
  claim if result is some(square) { 0 <= square < needs.size and needs[square] > 0 }
  claim if result is none {
    every need in needs { need <= 0 }
  }

  var choices = List.filled(needs.size, 0)
  for move in moves {
    for square in move.squares { choices[square] += 1 }
  }

  var hardest: Int? = none
  for square, need in needs {
    if need <= 0 { continue }
    if hardest is some(other) and choices[other] <= choices[square] { continue }
    hardest = square
  }

  hardest
}
