import ./carpet { Pose, Turn }
import ./game { Game }
import ./room { Room }
import ./sketch { Sketch }

// A square and two Ls, each of which overlaps both of the others.
pub const three_ring = """
  222 .## #.. ###
  222 .## ### #..
  """

// The middle square is sunken.
pub const well = """
  222 #.. ##. ..# .##
  232 ##. #.. .## .##
  222 #.. ### .## ...
  """

pub fn sketched(drawing: Str) -> Sketch { sketch.read(drawing) else panic("a bad drawing") }

pub fn game_of(drawing: Str) -> Game { Game(Room.check(sketched(drawing))) }

pub fn pose(x: i16, y: i16, turn: Turn = :north) -> Pose { Pose { turn, x, y } }
