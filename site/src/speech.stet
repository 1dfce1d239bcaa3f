// What the seller says, and how the floor is put into words.
import ./carpet { Cell, bounds }
import ./dye { dye_of }
import ./game { Game }
import ./room { Room }
import ./session { Session }

pub type Mood = calm | worried | delighted

pub data Speech { mood: Mood, text: Text }

// `remark` is the seller's introduction to the room.
pub fn speech(session: Session, remark: Str) -> Speech {
  game = session.shown()
  bumps = game.bumps()
  if game.is_won() {
    worded(:delighted, "Perfectly level, and every carpet used! Even the cat approves.")
  } else if session.was_refused {
    worded(:worried, "That would climb the wall. Turn it, or try it somewhere else.")
  } else if session.held is some(held) and game.laid().is_empty() {
    worded(
      :calm,
      "That's the {dye_of(held.carpet).name} one. Turn it if you like, and set it down on the floor.",
    )
  } else if bumps > 0 {
    worded(
      :worried,
      "{bumps.with_noun("bump", "bumps")} to trip over! Move a carpet off the raised {if bumps == 1 { "square" } else { "squares" }}.",
    )
  } else {
    worded(:calm, remark)
  }
}

fn worded(mood: Mood, take text: Text) -> Speech { Speech { mood, text } }

pub fn goal(room: Room) -> Text {
  deepest = room.plan.squares.map(square => square.depth).max() else 0
  if room.is_sunken() {
    "A level top, {room.depth()} to {deepest} deep"
  } else {
    "Exactly {room.depth()} deep"
  }
}

// The drawing in words, for someone who can't see it.
pub fn describe(game: Game) -> Text {
  box = bounds(game.room.plan.cells())
  rows = List.filled_by(box.height, y => {
    cells = List.filled_by(box.width, x => Cell { x: box.left + x, y: box.top + y })
    "Row {y + 1}: {cells.map(cell => describe_cell(game, cell)).join(", ")}."
  })

  "The floor, with each square's layers. {rows.join(" ")}"
}

fn describe_cell(game: Game, cell: Cell) -> Text {
  square = game.room.plan.squares.first_where(square => square.cell == cell) else return "wall"
  "{game.pile(cell).size} of {square.depth}"
}

// Where the held carpet would land, as rows and columns that count from 1.
pub fn describe_landing(session: Session) -> Text {
  held = session.held else return ""
  pose = session.landing() else return ""
  cells = session.carpet(held.carpet).cells(pose).sorted_by(cell => (cell.y, cell.x))
  "Over {cells.map(cell => "row {cell.y + 1} column {cell.x + 1}").join(", ")}."
}
