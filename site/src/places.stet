// Where a carpet can lie without making a bump. A place needn't lead to a win.
import ./carpet { Carpet, Cell, Pose, Turn }
import ./game { Game }
import ./plan { depth_at }

// `squares` has the row and column of each, in reading order, so that `<` sorts places as a
// dictionary would. `pose` is one way to cover them.
pub data Place { squares: List<(Int, Int)>, pose: Pose }

// In this pose the carpet is all on floor that's short of its depth without it.
pub spec fn is_open(game: Game, carpet: Int, pose: Pose) -> Bool {
  0 <= carpet < game.layout.size
    and game.room.plan.fits(game.room.plan.carpets[carpet], pose)
    and every square in game.room.plan.squares {
      if game.room.plan.carpets[carpet].covers(pose, square.cell) {
        depth_at(game.room.plan, game.layout.with_item_at(carpet, none), square.cell) < square.depth
      }
    }
}

// These are just the squares that the carpet covers in this pose, once each and in reading order.
pub spec fn are_squares_of(squares: [(Int, Int)], shape: Carpet, pose: Pose) -> Bool {
  (every cell: Cell { squares.has((cell.y, cell.x)) == shape.covers(pose, cell) })
    and every later in 0..squares.size {
      every earlier in 0..later { squares[earlier] < squares[later] }
    }
}

// Where several turns cover the same squares, the place has `facing` if that's one of them.
pub fn places(game: Game, carpet: Int, facing: Turn = :north) -> List<Place> {
  require 0 <= carpet < game.layout.size
  spec cut = game.room.plan.carpets[carpet]
  claim every place in result {
    is_open(game, carpet, place.pose) and are_squares_of(place.squares, cut, place.pose)
  }

  claim every pose: Pose {
    if is_open(game, carpet, pose) {
      any place in result { are_squares_of(place.squares, cut, pose) }
    }
  }

  // So no set of squares is counted twice.
  claim every later in 0..result.size {
    every earlier in 0..later { result[earlier].squares < result[later].squares }
  }

  var found = List<Place>()
  for pose in open_poses(game, carpet).sorted_by(it => it.turn != facing) {
    squares = squares_of(game.room.plan.carpets[carpet], pose)
    if not found.any(place => place.squares == squares) { found.push(Place { squares, pose }) }
  }

  found.sorted_by(place => place.squares)
}

fn open_poses(game: Game, carpet: Int) -> List<Pose> {
  require 0 <= carpet < game.layout.size
  claim every pose: Pose { result.has(pose) == is_open(game, carpet, pose) }

  (plan, rest) = (game.room.plan, game.without(carpet))
  shape = plan.carpets[carpet]
  full = plan.squares.filter(square => rest.excess(square) >= 0)
  plan.poses_for(shape).filter(pose => not full.any(square => shape.covers(pose, square.cell)))
}

fn squares_of(shape: Carpet, pose: Pose) -> List<(Int, Int)> {
  claim are_squares_of(result, shape, pose)

  shape.cells(pose).map(cell => (cell.y, cell.x)).sorted()
}

// How many places each carpet has. One that's down has no count.
pub fn counts(game: Game) -> List<Int?> {
  List.filled_by(game.layout.size, carpet => if game.layout[carpet] is none {
    places(game, carpet).size
  } else {
    none
  })
}

// A carpet's next place is number `number` of its `count`, going from 1.
pub data Next { pose: Pose, number: Int, count: Int }

// The first place after where the carpet lies, or else the first of all. This is none if the carpet
// has no other place.
pub fn next_place(game: Game, carpet: Int, facing: Turn) -> Next? {
  require 0 <= carpet < game.layout.size
  claim if result is some(next) { is_open(game, carpet, next.pose) }

  here = if game.layout[carpet] is some(pose) {
    squares_of(game.room.plan.carpets[carpet], pose)
  } else {
    []
  }

  all = places(game, carpet, facing: facing)
  at = all.find_where(place => here < place.squares) else 0
  place = try all.get(at)
  if place.squares == here { return none }
  Next { pose: place.pose, number: at + 1, count: all.size }
}
