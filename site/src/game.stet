// A room, and the carpets that have been laid in it so far.
import json { Json }
import ./carpet { Cell, Pose }
import ./plan { Square, climbs_no_wall, depth_at, is_win }
import ./room { Room }

// `times` says when each carpet was last laid, which decides what lies on top of what.
pub type Game { pub readonly room: Room, pub readonly layout: List<Pose?>, times: List<Int> }
  claim climbs_no_wall(@room.plan, @layout)
  claim @times.size == @layout.size

pub fn Game.new(room: Room) -> Game {
  claim result.room == room
  claim every entry in result.layout { entry is none }

  Game { room, layout: room.plan.empty_layout(), times: List.filled(room.plan.carpets.size, 0) }
}

// Lays a carpet on top of the others, moving it if it's down already. It may make a bump, but this
// returns false if it would climb a wall.
pub fn Game.lay(edit self, carpet: Int, pose: Pose) -> Bool {
  require 0 <= carpet < @layout.size
  claim result == @room.plan.fits(@room.plan.carpets[carpet], pose)
  claim if result {
    @layout == (old @layout).with_item_at(carpet, pose) and @room == old @room
  }

  claim if result {
    every other in 0..@layout.size { other == carpet or @is_above(carpet, other) }
  }

  claim if not result { identical(self, old self) }

  if not @room.plan.fits(@room.plan.carpets[carpet], pose) { return false }
  @layout[carpet] = pose
  @times[carpet] = (@times.max() else 0) + 1
  true
}

pub fn Game.lift(edit self, carpet: Int) {
  require 0 <= carpet < @layout.size
  claim @layout == (old @layout).with_item_at(carpet, none) and @room == old @room

  @layout[carpet] = none
  @times[carpet] = 0
}

pub fn Game.without(self, carpet: Int) -> Game {
  var rest = self
  rest.lift(carpet)
  rest
}

// Whether one carpet was laid later than another, and so lies on top wherever they cross.
pub spec fn Game.is_above(self, carpet: Int, other: Int) -> Bool {
  (@times.get(carpet) else 0) > (@times.get(other) else 0)
}

pub fn Game.is_won(self) -> Bool {
  claim result == is_win(@room.plan, @layout)

  @room.plan.is_level(@layout)
}

// The cells that a carpet covers, which are none while it's in stock.
pub fn Game.cells_of(self, carpet: Int) -> List<Cell> {
  @room.plan.carpets[carpet].cells(@layout[carpet] else return [])
}

// The carpets that lie on a cell, from the bottom up.
pub fn Game.pile(self, cell: Cell) -> List<Int> {
  claim result.size == depth_at(@room.plan, @layout, cell)
  claim every carpet in result { @room.plan.lies_on(@layout, carpet, cell) }

  var pile = List<Int>()
  for carpet in 0..@layout.size {
    if @room.plan.lies_on(@layout, carpet, cell) { pile.push(carpet) }
  }

  pile.sort_by(carpet => @times[carpet])
  pile
}

// How many layers too thick a square is. It's negative while the square needs more.
pub fn Game.excess(self, square: Square) -> Int {
  claim result == depth_at(@room.plan, @layout, square.cell) - square.depth

  @room.plan.layers(@layout, square.cell) - square.depth
}

pub fn Game.level_squares(self) -> Int { @room.plan.squares.count(square => @excess(square) == 0) }

pub fn Game.bumps(self) -> Int { @room.plan.squares.count(square => @excess(square) > 0) }

pub fn Game.in_stock(self) -> Int { @layout.count(entry => entry is none) }

pub data Laid { carpet: Int, pose: Pose }
Laid is Json

// The carpets that are down, from the first laid to the last.
pub fn Game.laid(self) -> List<Laid> {
  claim describes(result, @layout)
  claim every later in 0..result.size {
    every earlier in 0..later { not @is_above(result[earlier].carpet, result[later].carpet) }
  }

  var laid = List<Laid>()
  for carpet, entry in @layout {
    if entry is some(pose) { laid.push(Laid { carpet, pose }) }
  }

  laid.sorted_by(it => @times[it.carpet])
}

// A save names every carpet that's down and its pose, and nothing else.
pub spec fn describes(saved: [Laid], layout: [Pose?]) -> Bool {
  (every laid in saved { layout.get(laid.carpet) == some(some(laid.pose)) })
    and every carpet, entry in layout {
      if entry is some(pose) { saved.has(Laid { carpet, pose }) }
    }
}

// Picks up a saved game. Whatever in it makes no sense for this room stays in stock.
pub fn Game.resume(room: Room, saved: [Laid]) -> Game {
  claim result.room == room

  // A save that isn't damaged puts every carpet back as it was left.
  claim every left: List<Pose?> {
    if climbs_no_wall(room.plan, left) and describes(saved, left) { result.layout == left }
  }

  var resumed = Game(room)
  for at, laid in saved {
    invariant every left: List<Pose?> {
      if climbs_no_wall(room.plan, left) and describes(saved, left) {
        every carpet, entry in resumed.layout {
          entry == if saved[..at].any(it => it.carpet == carpet) { left[carpet] } else { none }
        }
      }
    }

    if 0 <= laid.carpet < resumed.layout.size { _ = resumed.lay(laid.carpet, laid.pose) }
  }

  resumed
}
