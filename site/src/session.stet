// A game in progress, with what's in the player's hand and what can be undone.
import extra/undo
import ./aim { Aim, Point, grip_at, landing, middle, origin }
import ./carpet { Carpet, Cell, Offset, Pose, Turn, bounds }
import ./game { Game, Laid, describes, has_tacks }
import ./hint { Hint, hint_for, is_true_of }
import ./places { next_place }
import ./plan { climbs_no_wall, depth_at }

// Undo goes back as far as the room's opening. Left to itself, a History keeps only 1000 steps.
const never_forget: Size = 1 << 56

// A held carpet stays in the game until it's put down, so a move that's given up changes nothing.
// `grip` is the square that it's held by, and `aim` is where that square is to go.
pub data Held { carpet: Int, grip: Offset, aim: Aim }

// What the seller has to say about the latest thing that the player tried.
pub type News =
  | hit_a_wall
  | placed(carpet: Int, number: Int, count: Int)
  | nowhere_else(Int)
  | tacked_down(Int)

// What choosing a carpet does, whether by its number or in the stock.
pub type Choice = tack | turn | refuse | pick_up

pub type Session {
  pub readonly game: Game,
  pub readonly held: Held? = none,
  // How many quarter turns each carpet has had. It only goes up, so a drawing never spins back.
  pub readonly quarters: List<Int>,
  pub readonly history: undo.History<Game> = undo.History<Game>.new(max_steps: never_forget),
  pub readonly news: News? = none,
  // The carpet that was put down, if that was the last thing to happen.
  pub readonly just_laid: Int? = none,
  // Whether Tack is waiting for a carpet to be chosen.
  pub readonly is_tacking: Bool = false,
  pub readonly is_looking_under: Bool = false,
  // A hint stands until the carpets on the floor change.
  pub readonly hint: Hint? = none,
}
  // A hint never outlasts the floor that it was true of.
  claim if @hint is some(hint) { is_true_of(@game, hint) }
  // The hand never holds a tacked carpet, and is empty while Tack waits.
  claim if @held is some(held) { @game.tacks.get(held.carpet) == false and not @is_tacking }
  // Only Undo, Redo or another tab's move can shift a tacked carpet.
  claim every pub method except [undo, redo, catch_up] {
    every carpet, is_tacked in old @game.tacks {
      if is_tacked { @game.layout.get(carpet) == (old @game.layout).get(carpet) }
    }
  }
  // Every tool ends Tack's wait. Turn and Put back can't be pressed during it.
  claim every pub method except [
    toggle_tacking,
    pick_up,
    pick_up_from,
    point,
    regrip,
    nudge,
    turn,
    put_down,
    return_to_stock,
    catch_up,
  ] { not @is_tacking }
  // Nothing else moves a carpet: not picking it up, turning it in the hand, looking under it or
  // asking for a hint.
  claim every method except [
    put_down,
    lay_in_next_place,
    lay,
    return_to_stock,
    clear,
    toggle_tack,
    undo,
    redo,
    catch_up,
    move_on,
  ] { @game == old @game }

// The stock starts out turned every which way, so that it gives nothing away.
pub fn Session.new(game: Game) -> Session {
  claim result.game == game

  quarters = List.filled_by(game.layout.size, it => (3 * it + game.room.plan.squares.size) % 4)
  var session = Session { game, quarters }
  session.settle()
  session
}

pub fn Session.carpet(self, index: Int) -> read Carpet { @game.room.plan.carpets[index] }

pub fn Session.turn_of(self, carpet: Int) -> Turn { Turn.all[@quarters[carpet] % 4] }

pub fn Session.is_holding(self, carpet: Int) -> Bool { @held?.carpet == carpet }

// The floor as it looks, which is without the carpet that has been picked up.
pub fn Session.shown(self) -> Game {
  if @held is some(held) { @game.without(held.carpet) } else { @game }
}

// Where the held carpet would lie if it were let go now. That may be partly on a wall.
pub fn Session.landing(self) -> Pose? {
  held = try @held
  landing(@game.room.plan, @carpet(held.carpet), held.grip, @turn_of(held.carpet), held.aim)
}

pub fn Session.choice(self, carpet: Int) -> Choice {
  if @is_tacking { return :tack }
  if @is_holding(carpet) { return :turn }
  if @game.tacks[carpet] { :refuse } else { :pick_up }
}

// Picks a carpet up by its square that's nearest to `spot`, which is measured from its middle.
// A tacked one stays down, and the seller says so.
pub fn Session.pick_up(edit self, carpet: Int, spot: Point = origin) {
  claim @is_holding(carpet) == not @game.tacks[carpet]
  claim if @game.tacks[carpet] {
    identical(@held, old @held) and @news == :tacked_down(carpet)
  }

  if @game.tacks[carpet] {
    @news = :tacked_down(carpet)
    return
  }

  @settle()
  pose = @game.layout[carpet] else Pose { turn: @turn_of(carpet), x: 0, y: 0 }
  center = middle(@carpet(carpet).cells(pose))
  grip = grip_at(@carpet(carpet), pose, Point { x: center.x + spot.x, y: center.y + spot.y })
  aim: Aim = if @game.layout[carpet] is none { :away } else { :on(pose.place(grip)) }
  @held = Held { carpet, grip, aim }
}

// Picks up the topmost loose carpet on a cell. If they're all tacked, it tries the top one.
pub fn Session.pick_up_from(edit self, cell: Cell) {
  pile = @game.pile(cell)
  top = pile.last() else return
  carpet = pile.last_where(it => @game.is_loose(it)) else top
  center = middle(@game.cells_of(carpet))
  @pick_up(carpet, spot: Point { x: F64(cell.x) - center.x, y: F64(cell.y) - center.y })
}

pub fn Session.point(edit self, aim: Aim) {
  if edit @held is some(held) { held.aim = aim }
}

pub fn Session.regrip(edit self, grip: Offset) {
  if edit @held is some(held) { held.grip = grip }
}

// Moves the held carpet by whole squares. One that isn't over the floor yet comes to its middle.
pub fn Session.nudge(edit self, x: Int, y: Int) {
  grip = @held?.grip else return
  floor = @game.room.plan.cells()
  pose = @landing() else {
    @point(:near(middle(floor)))
    return
  }

  to = pose.place(grip).plus(x, y)
  box = bounds(floor)
  column = to.x.clamp(box.left, box.left + box.width - 1)
  row = to.y.clamp(box.top, box.top + box.height - 1)
  @point(:on(Cell { x: column, y: row }))
}

pub fn Session.turn(edit self) {
  held = @held else return
  @quarters[held.carpet] += 1
  @news = none
}

// Lays the held carpet. If it would climb a wall, it stays in the hand and this returns false.
pub fn Session.put_down(edit self) -> Bool {
  claim if not result { @game == old @game and @held?.carpet == old @held?.carpet }
  claim if old @held is none or old @landing() is none { not result }
  claim if old @held is some(held) and old @landing() is some(pose) {
    result == old @game.room.plan.fits(@carpet(held.carpet), pose)
      and if result {
        @game.layout == (old @game.layout).with_item_at(held.carpet, pose)
      }
  }

  carpet = @held?.carpet else return false
  pose = @landing() else return false
  @lay(carpet, pose)
}

// The carpet that Next place would move.
pub fn Session.next_to_move(self) -> Int? {
  if @held is some(held) { held.carpet } else { @game.latest_loose() }
}

pub fn Session.lay_in_next_place(edit self) {
  claim if old @next_to_move() is some(carpet)
      and old next_place(@game, carpet, @turn_of(carpet)) is some(next) {
    @game.layout == (old @game.layout).with_item_at(carpet, next.pose)
      and @news == :placed(carpet, next.number, next.count)
  } else {
    identical(self, Session { ..old self, news: @news, is_tacking: false })
  }

  // Whichever carpet it moves, that one isn't left on a bump.
  claim every carpet, entry in @game.layout {
    every square in @game.room.plan.squares {
      if entry != old @game.layout[carpet]
          and @game.room.plan.lies_on(@game.layout, carpet, square.cell) {
        depth_at(@game.room.plan, @game.layout, square.cell) <= square.depth
      }
    }
  }

  @is_tacking = false
  carpet = @next_to_move() else return
  next = next_place(@game, carpet, @turn_of(carpet)) else {
    @news = :nowhere_else(carpet)
    return
  }

  if not @lay(carpet, next.pose) { panic("a place is on a wall") }
  @news = :placed(carpet, next.number, next.count)
}

fn Session.lay(edit self, carpet: Int, pose: Pose) -> Bool {
  var next = @game
  if not next.lay(carpet, pose) {
    @news = :hit_a_wall
    return false
  }

  @move_on(next)
  @just_laid = carpet
  true
}

pub fn Session.return_to_stock(edit self) {
  claim @game.layout == match old @held {
    some(held) => (old @game.layout).with_item_at(held.carpet, none)
    none => old @game.layout
  }

  held = @held else return
  @move_on(@game.without(held.carpet))
}

pub fn Session.clear(edit self) {
  claim @game.layout == (old @game).cleared().layout and @game.tacks == old @game.tacks

  @move_on(@game.cleared())
}

// Empties the hand and waits for a carpet, or else stops waiting.
pub fn Session.toggle_tacking(edit self) {
  was_tacking = @is_tacking
  @settle()
  @is_tacking = not was_tacking
}

pub fn Session.toggle_tack(edit self, carpet: Int) {
  claim @game.layout == old @game.layout and not @is_tacking
  claim @game.tacks == (old @game.tacks).with_item_at(carpet, old @game.is_loose(carpet))

  var next = @game
  next.toggle_tack(carpet)
  @move_on(next)
}

// Play goes on as it was, except that any tool ends Tack's wait.
pub fn Session.toggle_looking_under(edit self) {
  @is_looking_under = not @is_looking_under
  @is_tacking = false

  // The ordinary floor is drawn afresh when it comes back, and nothing should unroll again then.
  @just_laid = none
}

pub fn Session.undo(edit self) {
  @held = none
  if @history.undo(edit @game) { @hint = none }
  @settle()
}

pub fn Session.redo(edit self) {
  @held = none
  if @history.redo(edit @game) { @hint = none }
  @settle()
}

// Takes on a floor that was saved elsewhere, as one step, so that Undo brings this one back.
pub fn Session.catch_up(edit self, saved: [Laid]) {
  // Hearing of the floor that's here already doesn't even empty the hand.
  claim if saved == old @game.laid() { identical(self, old self) }
  claim every floor: List<Pose?> {
    if climbs_no_wall(old @game.room.plan, floor) and describes(saved, floor) {
      @game.layout == floor
    }
  }

  claim every other: Game {
    if other.room == old @game.room
        and describes(saved, other.layout)
        and has_tacks(saved, other.tacks) {
      @game.tacks == other.tacks
    }
  }

  if saved != @game.laid() { @move_on(Game.resume(@game.room, saved)) }
}

fn Session.move_on(edit self, take next: Game) {
  @held = none
  if next.laid() != @game.laid() {
    @history.record(replace(edit @game, next))
    @hint = none
  }

  @settle()
}

// If the hint is to lay a carpet, that one is also turned the right way.
pub fn Session.ask_for_hint(edit self) {
  @settle()
  @hint = hint_for(@game)
  if @hint is some(:lay(laid)) { @face(laid.carpet, laid.pose.turn) }
}

// The squares that the hint is about.
pub fn Session.chalked(self) -> List<Cell> {
  match @hint {
    some(:lay(laid)) => @carpet(laid.carpet).cells(laid.pose)
    some(:lift(carpet)) | some(:free(carpet)) => @game.cells_of(carpet)
    none => []
  }
}

// Empties the hand, ends Tack's wait, and turns each carpet that's on the floor to match how it
// lies.
pub fn Session.settle(edit self) {
  @held = none
  @just_laid = none
  @news = none
  @is_tacking = false
  for laid in @game.laid() { @face(laid.carpet, laid.pose.turn) }
}

fn Session.face(edit self, carpet: Int, turn: Turn) {
  @quarters[carpet] += (Int(turn) - @quarters[carpet]).floor_mod(4)
}
