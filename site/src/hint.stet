// Advice that starts from the carpets as they lie. Any solution will do, not just the seller's.
import ./carpet { Pose }
import ./game { Game, Laid }
import ./plan { depth_at, is_win }
import ./search { extends }

part proofs/hint

pub type Hint = lay(Laid) | lift(Int) | free(Int)

pub fn Hint.carpet(self) -> Int {
  match self {
    :lay(laid) => laid.carpet
    :lift(carpet) | :free(carpet) => carpet
  }
}

// Some win leaves the carpets of `layout` where they are.
pub spec fn can_be_won(game: Game, layout: [Pose?]) -> Bool {
  any win: List<Pose?> { extends(layout, win) and is_win(game.room.plan, win) }
}

spec fn is_down(game: Game, carpet: Int) -> Bool { game.layout.get(carpet) is some(some(_)) }

spec fn is_tacked(game: Game, carpet: Int) -> Bool { game.tacks.get(carpet) == true }

// The layout with only the tacked carpets down.
spec fn tacked_alone(game: Game) -> [Pose?] {
  range_list(0, game.layout.size)
    .map(carpet => if game.tacks[carpet] { game.layout[carpet] } else { none })
}

// The carpets among which a hint looks for one to blame. The tacked ones are judged by themselves,
// as if the rest weren't down.
type Suspects = loose | tacked

spec fn is_suspect(game: Game, among: Suspects, carpet: Int) -> Bool {
  is_down(game, carpet) and is_tacked(game, carpet) == (among == :tacked)
}

spec fn judged(game: Game, among: Suspects) -> [Pose?] {
  if among == :tacked { tacked_alone(game) } else { game.layout }
}

// The game could be won if this carpet alone were taken up.
spec fn is_the_only_obstacle(game: Game, among: Suspects, carpet: Int) -> Bool {
  is_suspect(game, among, carpet)
    and can_be_won(game, judged(game, among).with_item_at(carpet, none))
}

// The carpet is down, and doesn't cover just the squares that it does in the seller's solution.
spec fn is_out_of_place(game: Game, carpet: Int) -> Bool {
  is_down(game, carpet) and any square in game.room.plan.squares {
    game.room.plan.lies_on(game.layout, carpet, square.cell)
      != game.room.plan.lies_on(game.room.solution, carpet, square.cell)
  }
}

// Taking this carpet up is a step toward a win. If one removal is enough, it's one that would do.
spec fn is_to_blame(game: Game, among: Suspects, carpet: Int) -> Bool {
  if any other: Int { is_the_only_obstacle(game, among, other) } {
    is_the_only_obstacle(game, among, carpet)
  } else if any other: Int {
    is_suspect(game, among, other) and is_out_of_place(game, other)
  } {
    is_suspect(game, among, carpet) and is_out_of_place(game, carpet)
  } else {
    is_suspect(game, among, carpet)
  }
}

spec fn is_latest_to_blame(game: Game, among: Suspects, carpet: Int) -> Bool {
  is_to_blame(game, among, carpet) and every other: Int {
    if is_to_blame(game, among, other) { not game.is_above(other, carpet) }
  }
}

// What the seller says in giving this hint is true of the game.
pub spec fn is_true_of(game: Game, hint: Hint) -> Bool {
  match hint {
    :lift(carpet) => is_suspect(game, :loose, carpet) and not can_be_won(game, game.layout)
    :free(carpet) => is_suspect(game, :tacked, carpet) and not can_be_won(game, tacked_alone(game))
    :lay(laid) => game.layout.get(laid.carpet) == some(none)
      and can_be_won(game, game.layout.with_item_at(laid.carpet, laid.pose))
  }
}

pub fn hint_for(game: Game) -> Hint? {
  claim terminates
  claim (result is none) == is_win(game.room.plan, game.layout)
  claim if result is some(hint) { is_true_of(game, hint) }
  claim if result is some(:lift(carpet)) { is_latest_to_blame(game, :loose, carpet) }
  claim (result is some(:free(_))) == not can_be_won(game, tacked_alone(game))
  claim if result is some(:free(carpet)) { is_latest_to_blame(game, :tacked, carpet) }

  // A player is never told to give up a tack that could be right.
  claim if result is some(hint) and can_be_won(game, tacked_alone(game)) {
    not is_tacked(game, hint.carpet())
  }

  if game.is_won() { return none }
  win = finish(game) else {
    if finish(game.cleared()) is none { return :free(culprit(game, :tacked)) }
    return :lift(culprit(game, :loose))
  }

  for carpet, entry in win {
    if game.layout[carpet] is none and entry is some(pose) { return :lay(Laid { carpet, pose }) }
  }

  panic("a game that can be finished without laying a carpet has been won")
}

fn finish(game: Game) -> List<Pose?>? {
  claim if result is some(win) { extends(game.layout, win) and is_win(game.room.plan, win) }
  claim if result is none { not can_be_won(game, game.layout) }

  // A nearly empty room is the slowest to search, so the known solution gets the first try.
  if agrees(game.layout, game.room.solution) { return game.room.solution }
  depths = game.room.plan.squares.map(square => square.depth)
  win = try search.complete(game.room.plan, depths, game.layout)

  // The carpets have just the area that the floor needs, so the search can't leave one out.
  if not game.room.plan.is_level(win) { panic("a carpet was left over") }
  win
}

fn agrees(layout: [Pose?], solution: [Pose?]) -> Bool {
  require layout.size == solution.size
  claim result == extends(layout, solution)

  for carpet, entry in layout {
    if entry is not none and entry != solution[carpet] { return false }
  }

  true
}

// The latest suspect whose removal would save the game. If it would take more than one, this is the
// latest that isn't where the seller had it, and failing that the latest of all.
fn culprit(game: Game, among: Suspects) -> Int {
  claim is_latest_to_blame(game, among, result)

  floor = if among == :tacked { game.cleared() } else { copy game }
  latest_first = suspects_from_the_top(game, among)
  prove floor.layout == judged(game, among)
  prove every carpet in latest_first {
    is_the_only_obstacle(game, among, carpet)
      == can_be_won(floor, floor.layout.with_item_at(carpet, none))
  }

  if latest_first.first_where(carpet => finish(floor.without(carpet)) is not none) is some(carpet) {
    return carpet
  }

  if latest_first.first_where(carpet => is_astray(game, carpet)) is some(carpet) { return carpet }
  latest_first.first() else panic("no carpet is to blame")
}

fn suspects_from_the_top(game: Game, among: Suspects) -> List<Int> {
  claim every carpet: Int { result.has(carpet) == is_suspect(game, among, carpet) }
  claim every lower in 0..result.size {
    every upper in 0..lower { not game.is_above(result[lower], result[upper]) }
  }

  game.laid()
    .filter(laid => laid.is_tacked == (among == :tacked))
    .reversed()
    .map(laid => laid.carpet)
}

// This compares squares, since a carpet such as a rectangle can cover the same ones in two poses.
fn is_astray(game: Game, carpet: Int) -> Bool {
  claim if is_down(game, carpet) { result == is_out_of_place(game, carpet) }

  plan = game.room.plan
  plan.squares.any(square => {
    plan.lies_on(game.layout, carpet, square.cell)
      != plan.lies_on(game.room.solution, carpet, square.cell)
  })
}
