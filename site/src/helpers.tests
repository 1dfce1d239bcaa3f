import ./sketch { Sketch }

// A square and two Ls, each of which overlaps both of the others.
pub const three_ring = """
  222 .## #.. ###
  222 .## ### #..
  """

pub fn sketched(drawing: Str) -> Sketch { sketch.read(drawing) else panic("a bad drawing") }
