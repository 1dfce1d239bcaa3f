// The proof that a dead end always has a carpet out of place. So with no tacks, or with only tacked
// carpets down, `culprit` never has to fall back on the latest of all.
part of hint

pub proof fn a_dead_end_has_a_carpet_out_of_place(game: Game) {
  claim can_be_won(game, game.layout) or any carpet: Int { is_out_of_place(game, carpet) }

  // If none is out of place, the rest can go where the seller had them.
  if every carpet: Int { not is_out_of_place(game, carpet) } {
    spec plan = game.room.plan
    spec solution = game.room.solution
    spec win = range_list(0, solution.size)
      .map(at => if game.layout[at] is none { solution[at] } else { game.layout[at] })
    prove every square in plan.squares {
      every carpet in 0..win.size {
        plan.lies_on(win, carpet, square.cell) == plan.lies_on(solution, carpet, square.cell)
      }
    }

    prove every square in plan.squares {
      depth_at(plan, win, square.cell) == depth_at(plan, solution, square.cell)
    }

    prove extends(game.layout, win) and is_win(plan, win)
  }
}
