// Advice that starts from the carpets as they lie. Any solution will do, not just the seller's.
import ./carpet { Pose }
import ./game { Game, Laid }
import ./plan { is_win }
import ./search { extends }

pub type Hint = lay(Laid) | lift(Int)

pub fn Hint.carpet(self) -> Int {
  match self {
    :lay(laid) => laid.carpet
    :lift(carpet) => carpet
  }
}

// Some win leaves the carpets of `layout` where they are.
pub spec fn can_be_won(game: Game, layout: [Pose?]) -> Bool {
  any win: List<Pose?> { extends(layout, win) and is_win(game.room.plan, win) }
}

pub fn hint_for(game: Game) -> Hint? {
  claim (result is none) == is_win(game.room.plan, game.layout)
  claim if result is some(:lift(_)) { not can_be_won(game, game.layout) }
  claim if result is some(:lay(laid)) {
    game.layout.get(laid.carpet) == some(none)
      and can_be_won(game, game.layout.with_item_at(laid.carpet, laid.pose))
  }

  if game.is_won() { return none }
  win = finish(game) else return :lift(culprit(game))
  for carpet, entry in win {
    if game.layout[carpet] is none and entry is some(pose) { return :lay(Laid { carpet, pose }) }
  }

  panic("a game that can be finished without laying a carpet has been won")
}

fn finish(game: Game) -> List<Pose?>? {
  claim if result is some(win) { extends(game.layout, win) and is_win(game.room.plan, win) }
  claim if result is none { not can_be_won(game, game.layout) }

  // A nearly empty room is the slowest to search, so the known solution gets the first try.
  if agrees(game.layout, game.room.solution) { return game.room.solution }
  depths = game.room.plan.squares.map(square => square.depth)
  win = try search.complete(game.room.plan, depths, game.layout)

  // The carpets have just the area that the floor needs, so the search can't leave one out.
  if not game.room.plan.is_level(win) { panic("a carpet was left over") }
  win
}

fn agrees(layout: [Pose?], solution: [Pose?]) -> Bool {
  require layout.size == solution.size
  claim result == extends(layout, solution)

  for carpet, entry in layout {
    if entry is not none and entry != solution[carpet] { return false }
  }

  true
}

// The latest carpet whose removal would save the game. If it would take more than one, this is the
// latest that isn't where the seller had it.
fn culprit(game: Game) -> Int {
  latest_first = game.laid().reversed().map(laid => laid.carpet)
  if latest_first.first_where(carpet => finish(game.without(carpet)) is not none) is some(carpet) {
    return carpet
  }

  latest_first.first_where(carpet => is_astray(game, carpet)) else panic("every carpet is right")
}

// This compares squares, since a carpet such as a rectangle can cover the same ones in two poses.
fn is_astray(game: Game, carpet: Int) -> Bool {
  not game.cells_of(carpet).all(cell => game.room.plan.lies_on(game.room.solution, carpet, cell))
}
