// Where a carpet can lie without making a bump. A place needn't lead to a win.
import ./carpet { Carpet, Cell, Pose, Turn }
import ./game { Game }
import ./plan { depth_at }

part proofs/places

// `squares` has the row and column of each, in reading order, so that `<` sorts places as a
// dictionary would. `pose` is one way to cover them.
pub data Place { squares: List<(Int, Int)>, pose: Pose }

// In this pose the carpet is all on floor that's short of its depth without it.
pub spec fn is_open(game: Game, carpet: Int, pose: Pose) -> Bool {
  0 <= carpet < game.layout.size
    and game.room.plan.fits(game.room.plan.carpets[carpet], pose)
    and every square in game.room.plan.squares {
      if game.room.plan.carpets[carpet].covers(pose, square.cell) {
        depth_at(game.room.plan, game.layout.with_item_at(carpet, none), square.cell) < square.depth
      }
    }
}

// These are just the squares that the carpet covers in this pose, once each and in reading order.
pub spec fn are_squares_of(squares: [(Int, Int)], shape: Carpet, pose: Pose) -> Bool {
  (every cell: Cell { squares.has((cell.y, cell.x)) == shape.covers(pose, cell) })
    and every later in 0..squares.size {
      every earlier in 0..later { squares[earlier] < squares[later] }
    }
}

// Where several turns cover the same squares, the place has `facing` if that's one of them.
pub fn places(game: Game, carpet: Int, facing: Turn = :north) -> List<Place> {
  require 0 <= carpet < game.layout.size
  spec cut = game.room.plan.carpets[carpet]
  claim every place in result {
    is_open(game, carpet, place.pose) and are_squares_of(place.squares, cut, place.pose)
  }

  claim every pose: Pose {
    if is_open(game, carpet, pose) {
      any place in result { are_squares_of(place.squares, cut, pose) }
    }
  }

  // So no set of squares is counted twice.
  claim every later in 0..result.size {
    every earlier in 0..later { result[earlier].squares < result[later].squares }
  }

  poses = open_poses(game, carpet).sorted_by(pose => pose.turn != facing)
  once_each(poses.map(pose => Place {
    squares: squares_of(game.room.plan.carpets[carpet], pose),
    pose,
  }))
}

// Keeps the first with each set of squares, and sorts those.
fn once_each(all: [Place]) -> List<Place> {
  claim every place in result { all.has(place) }
  claim every place in all {
    any kept in result { kept.squares == place.squares }
  }

  claim every later in 0..result.size {
    every earlier in 0..later { result[earlier].squares < result[later].squares }
  }

  var found = List<Place>()
  for place in all {
    if not found.any(kept => kept.squares == place.squares) { found.push(place) }
  }

  proof places_can_be_sorted(found)
  sorted = found.sorted_by(place => place.squares)
  prove every later in 0..sorted.size {
    every earlier in 0..later { sorted[earlier].squares != sorted[later].squares }
  }

  sorted
}

fn open_poses(game: Game, carpet: Int) -> List<Pose> {
  require 0 <= carpet < game.layout.size
  claim every pose: Pose { result.has(pose) == is_open(game, carpet, pose) }

  (plan, rest) = (game.room.plan, game.without(carpet))
  shape = plan.carpets[carpet]
  full = plan.squares.filter(square => rest.excess(square) >= 0)
  plan.poses_for(shape).filter(pose => not full.any(square => shape.covers(pose, square.cell)))
}

fn squares_of(shape: Carpet, pose: Pose) -> List<(Int, Int)> {
  claim are_squares_of(result, shape, pose)

  shape.cells(pose).map(cell => (cell.y, cell.x)).sorted()
}

// How many places each carpet has. One that's down has no count.
pub fn counts(game: Game) -> List<Int?> {
  claim result.size == game.layout.size
  claim every carpet, entry in game.layout {
    result[carpet] == if entry is none { places(game, carpet).size } else { none }
  }

  List.filled_by(game.layout.size, carpet => if game.layout[carpet] is none {
    places(game, carpet).size
  } else {
    none
  })
}

// A carpet's next place is number `number` of its `count`, going from 1.
pub data Next { pose: Pose, number: Int, count: Int }

// The first place after where the carpet lies, or else the first of all. This is none if the carpet
// has no other place.
pub fn next_place(game: Game, carpet: Int, facing: Turn) -> Next? {
  require 0 <= carpet < game.layout.size
  spec listed = places(game, carpet, facing: facing)
  spec from = squares_under(game, carpet)
  claim (result is none) == every place in listed { place.squares == from }
  claim if result is some(next) { is_open(game, carpet, next.pose) }
  claim if result is some(next) {
    next.count == listed.size and listed.get(next.number - 1)?.pose == next.pose
  }

  claim if result is some(next) {
    if any place in listed { from < place.squares } {
      every index, place in listed { (from < place.squares) == (index + 1 >= next.number) }
    } else {
      next.number == 1
    }
  }

  // So from any place it goes to the one after, and none is ever skipped.
  claim every index, place in listed {
    if place.squares == from and result is some(next) {
      next.number == if index + 1 == listed.size { 1 } else { index + 2 }
    }
  }

  here = squares_under(game, carpet)
  all = places(game, carpet, facing: facing)
  at = all.find_where(place => here < place.squares) else 0
  place = try all.get(at)
  prove every index, later in all {
    if here < place.squares and at < index { here < later.squares }
  } by {
    dictionary_order_is_transitive(here, place.squares, later.squares)
  }

  prove every other in all { not (here < other.squares and other.squares < here) } by {
    dictionary_order_is_total(here, other.squares)
  }

  if place.squares == here { return none }
  Next { pose: place.pose, number: at + 1, count: all.size }
}

// A carpet that's in stock has none, and so comes before every place.
fn squares_under(game: Game, carpet: Int) -> List<(Int, Int)> {
  require 0 <= carpet < game.layout.size
  claim match game.layout[carpet] {
    some(pose) => are_squares_of(result, game.room.plan.carpets[carpet], pose)
    none => result.is_empty()
  }

  squares_of(game.room.plan.carpets[carpet], game.layout[carpet] else return [])
}
