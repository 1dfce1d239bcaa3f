// A room is a puzzle that the page has checked. Nothing else can be played.
import ./carpet { Pose, max_span }
import ./plan { Plan, is_single_layer, is_win }
import ./search
import ./sketch { Sketch }

pub const max_squares = 30
pub const max_carpets = 9

pub type Flaw = too_large | unsolved | single_layer

// Other files can't write these fields, so `Room.check` is the only way to get a Room.
pub type Room { pub readonly plan: Plan, pub readonly solution: List<Pose?> }
  claim is_within_limits(@plan)
  claim is_win(@plan, @solution)
  claim every layout: List<Pose?> { not is_single_layer(@plan, layout) }

pub fn Room.check(sketch: Sketch) -> Room {
  claim terminates

  // A sketch is never turned down without cause.
  claim if fails {
    not is_within_limits(sketch.plan)
      or not is_win(sketch.plan, sketch.solution)
      or any layout: List<Pose?> { is_single_layer(sketch.plan, layout) }
  }

  claim if succeeds {
    result.plan == sketch.plan and result.solution == sketch.solution
  }

  if not is_small(sketch.plan) { fail Flaw.too_large }
  if not sketch.plan.is_level(sketch.solution) { fail Flaw.unsolved }
  if find_single_layer(sketch.plan) is not none { fail Flaw.single_layer }
  Room { plan: sketch.plan, solution: sketch.solution }
}

pub fn is_small(plan: Plan) -> Bool {
  plan.squares.size <= max_squares
    and plan.carpets.size <= max_carpets
    and plan.squares.all(square => 0 <= square.cell.x < max_span and 0 <= square.cell.y < max_span)
}

// The limits that README.md promises. The numbers are written out again, so that a slip in a
// constant can't change the claims along with the code.
spec fn is_within_limits(plan: Plan) -> Bool {
  plan.squares.size <= 30
    and plan.carpets.size <= 9
    and every square in plan.squares { 0 <= square.cell.x < 7 and 0 <= square.cell.y < 7 }
}

pub fn find_single_layer(plan: Plan) -> List<Pose?>? {
  claim if result is some(layout) { is_single_layer(plan, layout) }
  claim if result is none {
    every layout: List<Pose?> { not is_single_layer(plan, layout) }
  }

  search.complete(plan, List.filled(plan.squares.size, u8(1)), plan.empty_layout())
}

// The depth of the ordinary floor. Any square that needs more than this is sunken.
pub fn Room.depth(self) -> Int { @plan.squares.map(square => Int(square.depth)).min() else 0 }

pub fn Room.is_sunken(self) -> Bool { @plan.squares.any(square => square.depth > @depth()) }
