import test_tabs { css, open_tab }
import ./player { counts, is_held, layers, press_all, said }

with test_tabs

test "the Broom Cupboard is won by Next place" {
  tab = open_tab("/")
  expect counts(tab) == "2 2 2" and tab.is_disabled("Next place")
  press_all(tab, "n 1 n")
  expect layers(tab) == "1 1 0 / 1 1 0" and said(tab) == "Place 1 of 2 for the crimson carpet."
  tab.press("n")
  expect layers(tab) == "0 1 1 / 0 1 1" and said(tab) == "Place 2 of 2 for the crimson carpet."
  press_all(tab, "2 n")
  expect layers(tab) == "1 2 2 / 0 1 2" and counts(tab) == "- - 0"
  press_all(tab, "3 n")
  expect said(tab) == "There's nowhere else for the saffron carpet."
  expect is_held(tab, "Saffron carpet") and layers(tab) == "1 2 2 / 0 1 2"
  press_all(tab, "escape n")
  expect layers(tab) == "1 1 1 / 1 2 2" and counts(tab) == "- - 1"
  press_all(tab, "3 n")
  expect said(tab).starts_with("Perfectly level") and tab.texts(css(".top small")) == ["1/20"]

  won = tab.screen()
  tab.press("n")
  expect tab.screen() == won
  tab.click("Undo")
  expect layers(tab) == "1 1 1 / 1 2 2"
}

test "Next place comes round to the first again, and each is a step for Undo" {
  tab = open_tab("/?room=porch")
  tab.press("1")
  in_turn = [
    "1 1 1 0 / 1 1 0 0 / wall 1 0 wall",
    "0 1 1 1 / 0 1 1 0 / wall 0 1 wall",
    "0 1 1 0 / 1 1 1 0 / wall 0 1 wall",
    "0 1 0 0 / 0 1 1 1 / wall 1 1 wall",
  ]

  for press in 0..5 {
    tab.click("Next place")
    expect layers(tab) == in_turn[press % 4]
  }

  tab.click("Undo")
  expect layers(tab) == in_turn[3]
  tab.reload()
  expect layers(tab) == in_turn[3]
}

test "a sunken square has room for more carpets" {
  tab = open_tab("/?room=stairs")
  press_all(tab, "1 n 2 n")
  expect counts(tab) == "- - 0 0 1"
}

test "a carpet that lies on a bump goes to the first place after that" {
  tab = open_tab("/?room=tower")
  press_all(tab, "1 enter 2 enter 3 enter 4 enter {each("4 n", "n", "4 r up left n")}")
  expect layers(tab) == "wall 2 2 wall / 0 3 3 2 / 0 2 3 2 / wall 0 1 wall"
  expect said(tab) == "Place 3 of 4 for the teal carpet."
}

test "a carpet that faces the right way isn't turned" {
  tab = open_tab("/")
  spin = css(".stock-box.dye-crimson .spin")
  press_all(tab, "1 r")
  before = tab.attribute(spin, "style")
  press_all(tab, "n n")
  expect tab.attribute(spin, "style") == before
}

test "a carpet that's picked up off a won floor has nowhere else, and stays in the hand" {
  tab = open_tab("/")
  press_all(tab, "1 n n 2 n n 3 n 2 n")
  expect said(tab) == "There's nowhere else for the indigo carpet."
    and is_held(tab, "Indigo carpet")
}

test "a hint stands while Next place finds nowhere else, and goes when it moves a carpet" {
  tab = open_tab("/")
  press_all(tab, "1 n n 2 n h 3 n")
  expect said(tab).starts_with("There's nowhere else") and tab.count(css(".chalk")) == 1
  press_all(tab, "escape n")
  expect tab.count(css(".chalk")) == 0
}
