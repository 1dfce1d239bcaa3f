// A floor and the carpets for it, and what it means to cover the one with the others.
import ./carpet { Carpet, Cell, Pose, Turn }

// `depth` is how many layers the square needs. A sunken square needs more than the rest.
pub data Square { cell: Cell, depth: u8 }

// Whatever isn't one of the squares is wall.
pub data Plan { squares: List<Square>, carpets: List<Carpet> }

// A layout is a `[Pose?]` with an entry for each carpet, which is none while it's in stock.
pub fn Plan.empty_layout(self) -> List<Pose?> { List.filled(@carpets.size, none) }

pub fn Plan.cells(self) -> List<Cell> { @squares.map(square => square.cell) }

pub fn Plan.is_floor(self, cell: Cell) -> Bool {
  claim result == @cells().has(cell)

  @squares.any(square => square.cell == cell)
}

// Whether a carpet in this pose would lie wholly on the floor, and climb no wall.
pub fn Plan.fits(self, carpet: Carpet, pose: Pose) -> Bool {
  claim result == every cell: Cell {
    if carpet.covers(pose, cell) { @is_floor(cell) }
  }

  carpet.offsets.all(offset => @is_floor(pose.place(offset)))
}

// Every pose in which a carpet fits. Its first square has to be on the floor, so there are few to
// try.
pub fn Plan.poses_for(self, carpet: Carpet) -> List<Pose> {
  claim every pose: Pose { result.has(pose) == @fits(carpet, pose) }

  var poses = List<Pose>()
  for at, square in @squares {
    invariant every pose: Pose {
      poses.has(pose)
        == (@fits(carpet, pose)
          and any done in @squares[..at] { done.cell == Cell { x: pose.x, y: pose.y } })
    }

    for turn in Turn.all {
      pose = Pose.on(square.cell, turn)
      if @fits(carpet, pose) { poses.push(pose) }
    }
  }

  poses
}

pub fn Plan.lies_on(self, layout: [Pose?], carpet: Int, cell: Cell) -> Bool {
  claim result
    == (layout.get(carpet) is some(some(pose))
      and @carpets.get(carpet) is some(shape)
      and shape.cells(pose).has(cell))

  if not 0 <= carpet < min(layout.size, @carpets.size) { return false }
  layout[carpet] is some(pose) and @carpets[carpet].covers(pose, cell)
}

// How many carpets lie on a cell.
pub fn Plan.layers(self, layout: [Pose?], cell: Cell) -> Int {
  claim result == depth_at(self, layout, cell)

  var count = 0
  for carpet in 0..@carpets.size {
    if @lies_on(layout, carpet, cell) { count += 1 }
  }

  count
}

// Whether the layout is a win.
pub fn Plan.is_level(self, layout: [Pose?]) -> Bool {
  claim result == is_win(self, layout)

  if layout.size != @carpets.size { return false }
  for index, carpet in @carpets {
    pose = layout[index] else return false
    if not @fits(carpet, pose) { return false }
  }

  @squares.all(square => @layers(layout, square.cell) == square.depth)
}

// The rest of this file gives the rules in the brief's own terms, for the claims to use.

pub spec fn depth_at(plan: Plan, layout: [Pose?], cell: Cell) -> Int {
  range_list(0, plan.carpets.size).count(carpet => plan.lies_on(layout, carpet, cell))
}

pub spec fn climbs_no_wall(plan: Plan, layout: [Pose?]) -> Bool {
  layout.size == plan.carpets.size and every index, entry in layout {
    if entry is some(pose) { plan.fits(plan.carpets[index], pose) }
  }
}

// A win has exactly the required depth on every square, with all carpets used and none climbing a
// wall.
pub spec fn is_win(plan: Plan, layout: [Pose?]) -> Bool {
  climbs_no_wall(plan, layout)
    and (every entry in layout { entry is not none })
    and every square in plan.squares { depth_at(plan, layout, square.cell) == square.depth }
}

// Some selection of the carpets covers the floor just once.
pub spec fn is_single_layer(plan: Plan, layout: [Pose?]) -> Bool {
  climbs_no_wall(plan, layout)
    and every square in plan.squares { depth_at(plan, layout, square.cell) == 1 }
}
