import random { Rng }
import ./carpet { Pose }
import ./floor { frame }
import ./game { Game }
import ./helpers { game_of, heap, lay_at_random, painted, three_ring, well }
import ./offers
import ./relief { thickness }
import ./room { Room }
import ./shapes { unit }

// Every square is three deep.
const nook = """
  333  ##.  ###  ..#  ###  ...
  333  ##.  ..#  ###  ..#  ##.
  .33  ...  ..#  .#.  .##  .##
  """

// A pointer at a spot of the room's drawing, on a screen that has a pixel to each of its units.
fn pointer_at(room: Room, x: F64, y: F64) -> Pointer {
  outer = frame(room)
  is_inside =
    0.0 <= x - F64(outer.x) < F64(outer.width) and 0.0 <= y - F64(outer.y) < F64(outer.height)

  // A Point is measured at the height of the finished top.
  point = Point { x: x / F64(unit) - 0.5, y: (y + F64(room.depth() * thickness)) / F64(unit) - 0.5 }
  Pointer { id: 1, x, y, point, scale: F64(unit), is_over_room: is_inside, is_touch: false }
}

// The same pointer, once the drawing has been moved down the screen.
fn Pointer.shifted(self, down: F64) -> Pointer { Pointer { ..self, y: @y + down } }

type Column = Int where -1 <= it <= 3

test "a press picks up the topmost loose carpet, or tacks the top one, of the square that's drawn under it" (
  moves: List<(u8, u8)>,
  tacks: List<u8>,
  column: Column,
) {
  var game = heap(game_of(each(three_ring, well, nook)), moves)
  for which in tacks { game.toggle_tack(Int(which) % game.layout.size) }
  for at, shown in painted(game, column, -unit, 5 * unit) {
    pointer = pointer_at(game.room, F64(column * unit + unit / 2), F64(at - unit) + 0.5)
    pile = if shown is some(paint) { game.pile(paint.cell) } else { [] }
    var gesture = Gesture(), session = Session(game)
    gesture.press_floor(edit session, pointer)
    expect session.held?.carpet == pile.filter(carpet => not game.tacks[carpet]).last()

    session.toggle_tacking()
    gesture.press_floor(edit session, pointer)
    for carpet, was_tacked in game.tacks {
      expect (session.game.tacks[carpet] != was_tacked) == (pile.last() == carpet)
    }

    expect session.is_tacking == pile.is_empty() and session.held is none
  }
}

// Any of the carpets may be down, anywhere, so there are bumps of every height.
fn messy(room: Room, edit rng: Rng) -> Session {
  var game = Game(room)
  for _ in 0..=rng.below(2 * room.plan.carpets.size) {
    carpet = rng.below(room.plan.carpets.size)
    lay_at_random(edit game, carpet, edit rng)
  }

  var session = Session(game)
  if rng.below(3) == 0 { session.toggle_looking_under() }
  session
}

fn anywhere(room: Room, edit rng: Rng) -> Pointer {
  outer = frame(room)
  x = F64(outer.x) + rng.float() * F64(outer.width)
  pointer_at(room, x, F64(outer.y) + rng.float() * F64(outer.height))
}

// Up to a quarter of a square in any direction, and far enough not to be a tap.
fn slip(edit rng: Rng) -> (F64, F64) {
  (length, angle) = (8.0 + 17.0 * rng.float().sqrt(), 6.3 * rng.float())
  (length * angle.cos(), length * angle.sin())
}

// A carpet that was lying at `from` in `layout`, and has been picked up by a press at `start`.
data Trial {
  session: Session,
  gesture: Gesture,
  layout: List<Pose?>,
  carpet: Int,
  from: Pose,
  start: Pointer,
}

// Presses a messy floor anywhere. This is none if that picks nothing up.
fn pick_any_up(room: Room, edit rng: Rng) -> Trial? {
  var session = messy(room, edit rng), gesture = Gesture()
  (layout, start) = (copy session.game.layout, anywhere(room, edit rng))
  gesture.press_floor(edit session, start)
  carpet = try session.held?.carpet
  from = layout[carpet] else panic("it wasn't down")
  Trial { session, gesture, layout, carpet, from, start }
}

fn Trial.press(edit self, pointer: Pointer) { @gesture.press_floor(edit @session, pointer) }

fn Trial.move(edit self, pointer: Pointer) { @gesture.move(edit @session, pointer) }

fn Trial.release(edit self) { @gesture.release(edit @session, 1) }

// Any pose that the carpet could be carried to without turning it.
fn Trial.destination(self, edit rng: Rng) -> Pose {
  poses = @session.game.room.plan.poses_for(@session.carpet(@carpet))
  rng.choice(poses.filter(pose => pose.turn == @from.turn)) else panic("nothing fits")
}

// The pointer once it has gone as far as the carpet has to, and then slipped a little. Meanwhile
// the drawing may have been shifted down the screen.
fn Trial.end(self, to: Pose, slipped: (F64, F64), shift: F64 = 0.0) -> Pointer {
  x = @start.x + F64(Int(to.x - @from.x) * unit) + slipped.0
  y = @start.y + F64(Int(to.y - @from.y) * unit) + slipped.1
  pointer_at(@session.game.room, x, y - shift).shifted(shift)
}

fn Trial.expect_laid_at(self, to: Pose) {
  var expected = @layout
  expected[@carpet] = to
  expect @session.game.layout == expected and @session.held is none
}

const no_slip = (0.0, 0.0)

type Way = drag | click_and_click | tap_and_tap | tap_and_drag

test "a carpet that's taken off the floor moves only as far as the pointer, wherever it's pressed" {
  set_time_limit(120s)
  var rng = random.new(1), carried = 0
  for offer in offers.check_house() {
    room = offer.room
    for _ in 0..600 {
      var trial = pick_any_up(room, edit rng) else continue
      way = Way.all[rng.below(Way.all.size)]
      stays = way == :tap_and_tap or rng.below(2) == 0
      to = if stays { trial.from } else { trial.destination(edit rng) }
      if way != :drag { trial.release() }
      if way == :tap_and_drag {
        // It now hovers at the finished top, and the drag starts anywhere on it.
        cell = rng.choice(trial.session.game.cells_of(trial.carpet)) else panic("an empty carpet")
        y = F64(cell.y * unit - room.depth() * thickness) + rng.float() * F64(unit)
        again = pointer_at(room, (F64(cell.x) + rng.float()) * F64(unit), y)
        trial.press(again)
        trial.start = again
      }

      end = trial.end(to, if way == :tap_and_tap { no_slip } else { slip(edit rng) })
      if way != :tap_and_tap { trial.move(end) }
      if way is :click_and_click | :tap_and_tap {
        // Nobody can press the floor from outside it.
        if not end.is_over_room { continue }
        trial.press(end)
      }

      trial.release()
      trial.expect_laid_at(to)
      carried += 1
    }
  }

  expect carried > 4000
}

test "a floor that shifts as a carpet is picked up doesn't count as a move of the pointer" {
  set_time_limit(120s)
  var rng = random.new(3), carried = 0
  for offer in offers.check_house() {
    for _ in 0..200 {
      var trial = pick_any_up(offer.room, edit rng) else continue
      shift = 400.0 * rng.float() - 200.0
      is_drag = rng.below(2) == 0
      to = if is_drag { trial.destination(edit rng) } else { trial.from }
      end = trial.end(to, if is_drag { slip(edit rng) } else { no_slip }, shift: shift)
      if is_drag {
        trial.move(end)
      } else {
        if not end.is_over_room { continue }
        trial.release()
        trial.move(end)
        trial.press(end)
      }

      trial.release()
      trial.expect_laid_at(to)
      carried += 1
    }
  }

  expect carried > 1000
}

test "a click lays the carpet where it hovers, or else leaves it hovering on the wall" {
  set_time_limit(120s)
  var rng = random.new(2), refused = 0
  for offer in offers.check_house() {
    room = offer.room
    for _ in 0..300 {
      var trial = pick_any_up(room, edit rng) else continue
      trial.release()
      for _ in 0..rng.below(4) { trial.session.turn() }
      end = anywhere(room, edit rng)
      trial.move(end)
      hovering = trial.session.landing() else panic("it isn't over the floor")
      trial.press(end)
      trial.release()
      if room.plan.fits(trial.session.carpet(trial.carpet), hovering) {
        trial.expect_laid_at(hovering)
      } else {
        expect trial.session.landing() == hovering
        refused += 1
      }
    }
  }

  expect refused > 300
}
