import ./helpers { game_of, hold_over, well }

type Margin = Int where 0 <= it <= 4
type Index = Int where 0 <= it < 4

// The same room, with this many columns and rows of wall to its left and beyond it.
fn walled_in(drawing: Str, left: Int, top: Int) -> Text {
  rows = drawing.lines().map(row => row.words().list().map(it => ".".repeat(left) + it).join(" "))
  ".\n".repeat(top) + rows.join("\n")
}

// Counts along the floor's description as a listener would, and names the squares that are covered.
fn covered_in(description: Str) -> Text {
  var places = List<Text>()
  for row, sentence in description.split_text(" Row ").list()[1..] {
    for column, square in (sentence.cut_text(": ").1 else "").split_text(", ").list() {
      if square.starts_with("1 of") { places.push("row {row + 1} column {column + 1}") }
    }
  }

  places.join(", ")
}

test "a carpet that's said to be over some squares is laid on just those" (
  left: Margin,
  top: Margin,
  carpet: Index,
  choice: u8,
) {
  var session = Session(game_of(walled_in(well, left, top)))
  _ = hold_over(edit session, carpet, choice)
  marks = describe_marks(session)
  expect session.put_down()
  expect marks == "Over {covered_in(describe(session.game))}."
}

test "the chalk is said to go round just the squares that the hint covers" (
  left: Margin,
  top: Margin,
) {
  var session = Session(game_of(walled_in(well, left, top)))
  session.ask_for_hint()
  some(:lay(laid)) = session.hint else panic("an empty room can be won")
  hinted = Game.resume(session.game.room, [laid])
  expect describe_marks(session) == "The chalk goes round {covered_in(describe(hinted))}."
}
