import test_tabs { css, open_tab }
import ./helpers { game_of, hold_over, well }
import ./player { floor, press_all, said, wait_for }

type Margin = Int where 0 <= it <= 4
type Index = Int where 0 <= it < 4

// The same room, with this many columns and rows of wall to its left and beyond it.
fn walled_in(drawing: Str, left: Int, top: Int) -> Text {
  rows = drawing.lines().map(row => row.words().list().map(it => ".".repeat(left) + it).join(" "))
  ".\n".repeat(top) + rows.join("\n")
}

// Counts along the floor's description as a listener would, and names the squares that are covered.
fn covered_in(description: Str) -> Text {
  var covered = List<Text>()
  for row, sentence in description.split_text(" Row ").list()[1..] {
    for column, square in (sentence.cut_text(": ").1 else "").split_text(", ").list() {
      if square.starts_with("1 of") { covered.push("row {row + 1} column {column + 1}") }
    }
  }

  covered.join(", ")
}

test "a carpet that's said to be over some squares is laid on just those" (
  left: Margin,
  top: Margin,
  carpet: Index,
  choice: u8,
) {
  var session = Session(game_of(walled_in(well, left, top)))
  _ = hold_over(edit session, carpet, choice)
  marks = describe_marks(session)
  expect session.put_down()
  expect marks == "Over {covered_in(describe(session.game))}."
}

test "the chalk is said to go round just the squares that the hint covers" (
  left: Margin,
  top: Margin,
) {
  var session = Session(game_of(walled_in(well, left, top)))
  session.ask_for_hint()
  some(:lay(laid)) = session.hint else panic("an empty room can be won")
  hinted = Game.resume(session.game.room, [laid])
  expect describe_marks(session) == "The chalk goes round {covered_in(describe(hinted))}."
}

test "the seller explains why a carpet wasn't laid" with test_tabs {
  tab = open_tab("/")
  press_all(tab, "2 enter")
  expect said(tab) == "That would climb the wall. Turn it, or try it somewhere else."
}

test "a screen reader is told the layers, and where the held carpet is" with test_tabs {
  tab = open_tab("/")
  press_all(tab, "1 right")
  expect tab.texts(css(".stage .sr-only"))
    == ["Over row 1 column 2, row 1 column 3, row 2 column 2, row 2 column 3."]
  tab.press("enter")
  expect tab.name_of(floor())
    .ends_with("Row 1: 0 of 2, 1 of 2, 1 of 2. Row 2: 0 of 2, 1 of 2, 1 of 2.")
}

test "a screen reader's columns start at the floor, where an order's first column is all wall"
    with test_tabs {
  tab = open_tab("/?room=two-medium-23")
  wait_for(tab, "Order No. 23")
  press_all(tab, "2 enter")
  expect tab.name_of(floor()).contains("Row 1: 1 of 2, 1 of 2, 0 of 2, 0 of 2.")
  tab.press("2")
  expect tab.texts(css(".stage .sr-only"))
    == ["Over row 1 column 1, row 1 column 2, row 2 column 2, row 3 column 2."]
}
