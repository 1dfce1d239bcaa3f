import test_tabs { css, open_tab }
import ./player {
  click_floor, counts, drag, floor, is_held, layers, middle_of, on_floor, on_square, press_all,
  said, tacked,
}

with test_tabs

const question = "Which carpet shall I tack down, or free?"

test "Tack takes a press on the floor or a number, and a press then takes a loose carpet" {
  set_time_limit(120s)
  tab = open_tab("/?room=tower")
  press_all(tab, "1 enter 2 enter 3 enter 4 enter")
  tab.click("Tack")
  click_floor(tab, 2.0, 1.0)
  expect tacked(tab) == "teal"
  press_all(tab, "t 3 t 5")
  expect tacked(tab) == "saffron teal" and tab.is_disabled("Turn")
  tab.press("4")
  expect tab.is_disabled("Turn") and said(tab) == "The teal carpet is tacked down."
  click_floor(tab, 2.0, 1.0)
  expect is_held(tab, "Indigo carpet")
}

test "Clear leaves a tacked carpet, and a tack is undone, saved and seen in another tab" {
  tab = open_tab("/?room=pantry")
  press_all(tab, "1 n 2 n t 1")
  tab.click("Clear")
  expect layers(tab) == "1 1 1 / 0 1 0 / 0 1 0"
  expect tab.is_disabled("Clear") and tab.is_disabled("Next place")
  tab.click("Undo")
  expect layers(tab) == "2 2 2 / 1 1 0 / 0 1 0" and tacked(tab) == "crimson"
  tab.click("Undo")
  expect layers(tab) == "2 2 2 / 1 1 0 / 0 1 0" and tacked(tab) == ""
  tab.click("Redo")
  tab.reload()
  other = open_tab("/?room=pantry")
  expect tacked(tab) == "crimson" and tacked(other) == "crimson"
  press_all(other, "t 1")
  expect tacked(tab) == "" and tacked(other) == "" and layers(tab) == "2 2 2 / 1 1 0 / 0 1 0"
}

test "Next place moves the latest carpet that's loose" {
  tab = open_tab("/?room=pantry")
  press_all(tab, "1 n 2 n t 2 n")
  expect layers(tab) == "2 1 1 / 2 1 1 / 1 0 0" and counts(tab) == "- - 3 1"
  expect said(tab) == "Place 2 of 4 for the crimson carpet."
}

test "a tack from another tab takes that carpet out of the hand" {
  (tab, other) = (open_tab("/"), open_tab("/"))
  press_all(tab, "1 n 1 right")
  press_all(other, "t 1")
  tab.press("enter")
  expect layers(tab) == "1 1 0 / 1 1 0" and tacked(tab) == "crimson"
}

test "Tack empties the hand and shows that it's waiting, until Escape or any tool" {
  tab = open_tab("/")
  press_all(tab, "1 n 2 n ctrl+z 1 right t")
  expect layers(tab) == "1 1 0 / 1 1 0" and said(tab) == question
  expect tab.attribute("Tack", "aria-pressed") == "true"
  expect tab.name_of(css(".tackable")) == "Crimson carpet"
  ending = each("escape", "Next place", "Tack", "Look under", "Undo", "Redo", "Clear", "Hint")
  if ending == "escape" { tab.press(ending) } else { tab.click(ending) }
  expect tab.attribute("Tack", "aria-pressed") == "false" and said(tab) != question
  tab.press("1")
  expect tacked(tab) == "" and is_held(tab, "Crimson carpet")
}

test "a move from another tab ends the wait" {
  (first, second) = (open_tab("/?room=pantry"), open_tab("/?room=pantry"))
  press_all(first, "1 n t")
  expect first.attribute("Tack", "aria-pressed") == "true"
  press_all(second, "2 n")
  expect layers(first) == "2 2 2 / 1 1 0 / 0 1 0"
  expect first.attribute("Tack", "aria-pressed") == "false"
  first.press("1")
  expect is_held(first, "Crimson carpet") and tacked(first) == ""
}

test "Next place ends the wait even if it finds nowhere else" {
  tab = open_tab("/")
  press_all(tab, "1 n n 2 n n 3 n t n")
  expect tab.attribute("Tack", "aria-pressed") == "false"
    and said(tab).starts_with("Perfectly level")
}

test "a T that's held down goes on waiting" {
  tab = open_tab("/")
  tab.key_down("t")
  tab.key_repeat("t")
  expect said(tab) == question
}

test "a carpet is tacked and freed by any kind of press, which picks nothing up" {
  set_time_limit(120s)
  tab = open_tab("/")
  press_all(tab, "1 n")
  way = each("click", "tap", "enter", "touch the floor")
  for expected in ["crimson", ""] {
    tab.tap("Tack")
    match way {
      "click" => tab.click("Crimson carpet")
      "tap" => tab.tap("Crimson carpet")
      "enter" => tab.press_in("Crimson carpet", "enter")
      else => drag(tab, [on_floor(50.0, 30.0)], by_finger: true)
    }

    expect tacked(tab) == expected and tab.is_disabled("Turn")
  }
}

test "a tacked carpet can't be dragged, and trying leaves the hand as it was" {
  tab = open_tab("/")
  press_all(tab, "1 n t 1")
  drag(tab, [on_square(0.0, 0.0), middle_of(tab, "Saffron carpet")])
  expect layers(tab) == "1 1 0 / 1 1 0" and said(tab) == "The crimson carpet is tacked down."

  press_all(tab, "2 n 2")
  drag(tab, [middle_of(tab, "Crimson carpet"), middle_of(tab, "Saffron carpet")])
  expect is_held(tab, "Indigo carpet") and said(tab) == "The crimson carpet is tacked down."
  tab.press("escape")
  expect counts(tab).starts_with("- -")
}

test "a won room stays won as it's tacked, and the seller still answers" {
  tab = open_tab("/")
  press_all(tab, "1 n n 2 n n 3 n t")
  expect said(tab) == question
  tab.press("1")
  expect said(tab).starts_with("Perfectly level") and tacked(tab) == "crimson"
  tab.press("1")
  expect said(tab) == "The crimson carpet is tacked down."
  expect [".cat", ".onward", ".pleased"].all(sign => tab.count(css(sign)) == 1)
}

fn take_up(name: Str) -> Text {
  "There's no way to finish from here. I'd take up the {name} carpet."
}

test "a hint spares the tacked carpets, until they can't all be right" {
  tab = open_tab("/?room=pantry")
  press_all(tab, "1 n 2 n h")
  expect said(tab) == take_up("indigo")
  press_all(tab, "t 2")
  expect tab.count(css(".chalk")) == 0
  tab.press("h")
  expect said(tab) == take_up("crimson")
  press_all(tab, "t 1 h")
  expect said(tab) == "The tacks can't all be right. I'd free the indigo carpet."
  expect tab.name_of(css(".hinted")) == "Indigo carpet"
  expect tab.texts(css(".stage .sr-only"))
    == ["The chalk goes round row 1 column 1, row 1 column 2, row 1 column 3, row 2 column 1."]
}

test "a hint names the latest loose carpet, if only a tacked one is out of place" {
  tab = open_tab("/?room=pantry")
  press_all(tab, "1 n t 1 3 n n 4 n h")
  expect layers(tab) == "2 2 2 / 1 1 1 / 2 2 1" and said(tab) == take_up("teal")
  press_all(tab, "t 1 h")
  expect said(tab) == take_up("crimson")
}
