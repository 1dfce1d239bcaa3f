// A room, and the carpets that have been laid in it so far.
import json { Json }
import ./carpet { Cell, Pose }
import ./plan { Square, climbs_no_wall, depth_at, is_win }
import ./room { Room }

// `times` says when each carpet was last laid, which decides what lies on top of what.
pub type Game {
  pub readonly room: Room,
  pub readonly layout: List<Pose?>,
  pub readonly tacks: List<Bool>,
  times: List<Int>,
}
  claim climbs_no_wall(@room.plan, @layout)
  claim @times.size == @layout.size and @tacks.size == @layout.size
  // Only a carpet that's down can be tacked.
  claim every carpet, is_tacked in @tacks { not is_tacked or @layout[carpet] is not none }

pub fn Game.new(room: Room) -> Game {
  claim result.room == room
  claim every entry in result.layout { entry is none }

  count = room.plan.carpets.size
  Game {
    room,
    layout: room.plan.empty_layout(),
    tacks: List.filled(count, false),
    times: List.filled(count, 0),
  }
}

// Lays a carpet loose on top of the others, moving it if it's down already. It may make a bump, but
// this returns false if it would climb a wall.
pub fn Game.lay(edit self, carpet: Int, pose: Pose) -> Bool {
  require 0 <= carpet < @layout.size
  claim result == @room.plan.fits(@room.plan.carpets[carpet], pose)
  claim if result {
    @layout == (old @layout).with_item_at(carpet, pose) and @room == old @room
  }

  claim if result {
    every other in 0..@layout.size { other == carpet or @is_above(carpet, other) }
  }

  claim if result { @tacks == (old @tacks).with_item_at(carpet, false) }
  claim if not result { identical(self, old self) }

  if not @room.plan.fits(@room.plan.carpets[carpet], pose) { return false }
  @layout[carpet] = pose
  @tacks[carpet] = false
  @times[carpet] = (@times.max() else 0) + 1
  true
}

pub fn Game.lift(edit self, carpet: Int) {
  require 0 <= carpet < @layout.size
  claim @layout == (old @layout).with_item_at(carpet, none) and @room == old @room
  claim @tacks == (old @tacks).with_item_at(carpet, false)

  @layout[carpet] = none
  @tacks[carpet] = false
  @times[carpet] = 0
}

pub fn Game.without(self, carpet: Int) -> Game {
  var rest = self
  rest.lift(carpet)
  rest
}

// Tacks a carpet down, or frees it if it was tacked. One that isn't down is left alone.
pub fn Game.toggle_tack(edit self, carpet: Int) {
  require 0 <= carpet < @layout.size
  claim @tacks == (old @tacks).with_item_at(carpet, old @is_loose(carpet))

  // This changes neither where anything lies nor what's on top.
  claim @room == old @room and @layout == old @layout and @times == old @times

  @tacks[carpet] = @is_loose(carpet)
}

// Whether a carpet is down, and not tacked.
pub fn Game.is_loose(self, carpet: Int) -> Bool {
  @layout[carpet] is not none and not @tacks[carpet]
}

pub fn Game.latest_loose(self) -> Int? {
  claim if result is some(carpet) { 0 <= carpet < @layout.size and @is_loose(carpet) }
  claim every other in 0..@layout.size {
    if @is_loose(other) { result is some(carpet) and not @is_above(other, carpet) }
  }

  @laid().last_where(laid => not laid.is_tacked)?.carpet
}

// The game with only its tacked carpets down.
pub fn Game.cleared(self) -> Game {
  claim result.room == @room and result.tacks == @tacks and result.times == @times
  claim every carpet, entry in result.layout {
    entry == if @tacks[carpet] { @layout[carpet] } else { none }
  }

  layout =
    List.filled_by(@layout.size, carpet => if @tacks[carpet] { @layout[carpet] } else { none })
  Game { ..self, layout }
}

// Whether one carpet was laid later than another, and so lies on top wherever they cross.
pub spec fn Game.is_above(self, carpet: Int, other: Int) -> Bool {
  (@times.get(carpet) else 0) > (@times.get(other) else 0)
}

pub fn Game.is_won(self) -> Bool {
  claim result == is_win(@room.plan, @layout)

  @room.plan.is_level(@layout)
}

// The cells that a carpet covers, which are none while it's in stock.
pub fn Game.cells_of(self, carpet: Int) -> List<Cell> {
  @room.plan.carpets[carpet].cells(@layout[carpet] else return [])
}

// The carpets that lie on a cell, from the bottom up.
pub fn Game.pile(self, cell: Cell) -> List<Int> {
  claim result.size == depth_at(@room.plan, @layout, cell)
  claim every carpet in result { @room.plan.lies_on(@layout, carpet, cell) }

  var pile = List<Int>()
  for carpet in 0..@layout.size {
    if @room.plan.lies_on(@layout, carpet, cell) { pile.push(carpet) }
  }

  pile.sort_by(carpet => @times[carpet])
  pile
}

// How many layers too thick a square is. It's negative while the square needs more.
pub fn Game.excess(self, square: Square) -> Int {
  claim result == depth_at(@room.plan, @layout, square.cell) - square.depth

  @room.plan.layers(@layout, square.cell) - square.depth
}

pub fn Game.level_squares(self) -> Int { @room.plan.squares.count(square => @excess(square) == 0) }

pub fn Game.bumps(self) -> Int { @room.plan.squares.count(square => @excess(square) > 0) }

pub fn Game.in_stock(self) -> Int { @layout.count(entry => entry is none) }

pub data Laid { carpet: Int, pose: Pose, is_tacked: Bool = false }
Laid is Json

// The carpets that are down, from the first laid to the last.
pub fn Game.laid(self) -> List<Laid> {
  claim describes(result, @layout) and has_tacks(result, @tacks)
  claim every later in 0..result.size {
    every earlier in 0..later { not @is_above(result[earlier].carpet, result[later].carpet) }
  }

  var laid = List<Laid>()
  for carpet, entry in @layout {
    if entry is some(pose) { laid.push(Laid { carpet, pose, is_tacked: @tacks[carpet] }) }
  }

  laid.sorted_by(it => @times[it.carpet])
}

// A save names every carpet that's down and its pose, and nothing else.
pub spec fn describes(saved: [Laid], layout: [Pose?]) -> Bool {
  (every laid in saved { layout.get(laid.carpet) == some(some(laid.pose)) })
    and every carpet, entry in layout {
      if entry is some(pose) {
        saved.any(laid => laid.carpet == carpet and laid.pose == pose)
      }
    }
}

// A save says of just these carpets that they're tacked.
pub spec fn has_tacks(saved: [Laid], tacks: [Bool]) -> Bool {
  (every laid in saved { tacks.get(laid.carpet) == laid.is_tacked })
    and every carpet, is_tacked in tacks {
      if is_tacked { saved.any(laid => laid.carpet == carpet) }
    }
}

// Picks up a saved game. Whatever in it makes no sense for this room stays in stock.
pub fn Game.resume(room: Room, saved: [Laid]) -> Game {
  claim result.room == room

  // A save that isn't damaged puts every carpet back as it was left.
  claim every left: List<Pose?> {
    if climbs_no_wall(room.plan, left) and describes(saved, left) { result.layout == left }
  }

  claim every left: Game {
    if left.room == room and describes(saved, left.layout) and has_tacks(saved, left.tacks) {
      result.tacks == left.tacks
    }
  }

  var resumed = Game(room)
  for at, laid in saved {
    invariant every left: List<Pose?> {
      if climbs_no_wall(room.plan, left) and describes(saved, left) {
        every carpet, entry in resumed.layout {
          entry == if saved[..at].any(it => it.carpet == carpet) { left[carpet] } else { none }
        }
      }
    }

    invariant every carpet, entry in resumed.layout {
      if entry is some(pose) {
        saved.has(Laid { carpet, pose, is_tacked: resumed.tacks[carpet] })
      }
    }

    if not 0 <= laid.carpet < resumed.layout.size { continue }
    if resumed.lay(laid.carpet, laid.pose) and laid.is_tacked { resumed.toggle_tack(laid.carpet) }
  }

  resumed
}
