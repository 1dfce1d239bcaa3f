// What the seller says, and how the floor is put into words.
import ./carpet { Cell, bounds }
import ./dye { dye_of }
import ./game { Game }
import ./hint { Hint }
import ./plan { is_win }
import ./room { Room }
import ./session { News, Session }

pub type Mood = calm | worried | pleased

pub data Speech { mood: Mood, text: Text }

const which_to_tack = "Which carpet shall I tack down, or free?"

// `remark` is the seller's introduction to the room.
pub fn speech(session: Session, remark: Str) -> Speech {
  // The seller is pleased by a win and by nothing else.
  claim (result.mood == :pleased)
    == (session.held is none and is_win(session.game.room.plan, session.game.layout))

  game = session.shown()
  if game.is_won() {
    if session.news is some(:tacked_down(carpet)) { return pleased(tacked_down(carpet)) }
    if session.is_tacking { return pleased(which_to_tack) }
    return pleased("Perfectly level, and every carpet used! Even the cat approves.")
  }

  if session.is_tacking { return calm(which_to_tack) }
  if session.news is some(news) { return report(news) }
  if session.hint is some(hint) { return advice(hint, session.game) }
  if session.held is some(held) and game.laid().is_empty() {
    return calm(
      "Set the {dye_of(held.carpet).name} one down on the floor. To turn it first, press R or tap it in the stock."
    )
  }

  match game.bumps() {
    0 => calm(remark)
    1 => worried("A bump to trip over! Move a carpet off the raised square.")
    else => worried("{game.bumps()} bumps to trip over! Move a carpet off the raised squares.")
  }
}

fn report(news: News) -> Speech {
  match news {
    :hit_a_wall => worried("That would climb the wall. Turn it, or try it somewhere else.")
    :placed(carpet, number, count) =>
      calm("Place {number} of {count} for the {dye_of(carpet).name} carpet.")
    :nowhere_else(carpet) => worried("There's nowhere else for the {dye_of(carpet).name} carpet.")
    :tacked_down(carpet) => calm(tacked_down(carpet))
  }
}

fn tacked_down(carpet: Int) -> Text { "The {dye_of(carpet).name} carpet is tacked down." }

fn advice(hint: Hint, game: Game) -> Speech {
  name = dye_of(hint.carpet()).name
  match hint {
    :lift(_) => worried("There's no way to finish from here. I'd take up the {name} carpet.")
    :free(_) => worried("The tacks can't all be right. I'd free the {name} carpet.")
    :lay(_) if game.laid().is_empty() =>
      calm("I'd start with the {name} carpet, inside the chalk line.")
    :lay(_) => calm("So far, so good. The {name} carpet can go inside the chalk line.")
  }
}

fn calm(take text: Text) -> Speech { Speech { mood: :calm, text } }

fn worried(take text: Text) -> Speech { Speech { mood: :worried, text } }

fn pleased(take text: Text) -> Speech { Speech { mood: :pleased, text } }

pub fn goal(room: Room) -> Text {
  deepest = room.plan.squares.map(square => square.depth).max() else 0
  if room.is_sunken() {
    "A level top, {room.depth()} to {deepest} deep"
  } else {
    "Exactly {room.depth()} deep"
  }
}

// The drawing in words, for someone who can't see it.
pub fn describe(game: Game, is_looking_under: Bool = false) -> Text {
  box = bounds(game.room.plan.cells())
  rows = List.filled_by(box.height, y => {
    cells = List.filled_by(box.width, x => Cell { x: box.left + x, y: box.top + y })
    "Row {y + 1}: {cells.map(cell => describe_cell(game, cell, is_looking_under)).join(", ")}."
  })

  carpets = if is_looking_under { ", and its carpets from the bottom up" } else { "" }
  "The floor, with each square's layers{carpets}. {rows.join(" ")}"
}

fn describe_cell(game: Game, cell: Cell, is_looking_under: Bool) -> Text {
  square = game.room.plan.squares.first_where(square => square.cell == cell) else return "wall"
  names = game.pile(cell).map(carpet => dye_of(carpet).name)
  carpets = if is_looking_under and not names.is_empty() {
    " ({names.join(" under ")})"
  } else {
    ""
  }

  "{names.size} of {square.depth}{carpets}"
}

pub fn describe_tacks(game: Game) -> Text {
  names = game.laid().filter(laid => laid.is_tacked).map(laid => dye_of(laid.carpet).name)
  if names.is_empty() { "No carpet is tacked down." } else { "Tacked down: {names.join(", ")}." }
}

// Where the chalk line is, and where the held carpet would land.
pub fn describe_marks(session: Session) -> Text {
  var sentences = List<Text>()
  room = session.game.room
  if session.held is some(held) and session.landing() is some(pose) {
    sentences.push("Over {listed(room, session.carpet(held.carpet).cells(pose))}.")
  }

  if session.hint is not none {
    sentences.push("The chalk goes round {listed(room, session.chalked())}.")
  }

  sentences.join(" ")
}

// This counts from the floor's own corner, as `describe` does. An order's may not be the grid's.
fn listed(room: Room, cells: [Cell]) -> Text {
  box = bounds(room.plan.cells())
  in_order = cells.sorted_by(cell => (cell.y, cell.x))
  in_order.map(cell => "row {cell.y - box.top + 1} column {cell.x - box.left + 1}").join(", ")
}
