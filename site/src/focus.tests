// Where the focus goes, and what Enter then does.
import test_tabs { css, open_tab }
import ./player { gauges, is_held, press_all }

with test_tabs

const bare = "0/2 0/2 0/2 0/2 0/2 0/2"
const square_on_right = "0/2 1/2 1/2 0/2 1/2 1/2"
const ell_along_top = "1/2 1/2 1/2 1/2 0/2 0/2"

test "Enter on Put back puts the carpet back" {
  tab = open_tab("/")
  press_all(tab, "1 right")
  tab.press_in("Put back", "enter")
  expect gauges(tab) == bare and not is_held(tab, "Crimson carpet")
  press_all(tab, "3 enter")
  expect gauges(tab) == ell_along_top
}

test "Enter on Rooms opens it, and lays nothing" {
  tab = open_tab("/")
  press_all(tab, "1 right")
  tab.press_in("Rooms", "enter")
  expect tab.count(css("dialog.rooms")) == 1
  tab.click("Close")
  expect gauges(tab) == bare and is_held(tab, "Crimson carpet")
}

test "Enter on Turn goes on turning the carpet, until an arrow moves it" {
  tab = open_tab("/")
  press_all(tab, "1 right")
  tab.focus("Turn")
  press_all(tab, "enter enter enter enter")
  expect gauges(tab) == bare and is_held(tab, "Crimson carpet") and tab.is_focused("Turn")
  press_all(tab, "left right enter")
  expect gauges(tab) == square_on_right
}

test "a number and Enter lay a carpet, though Hint had the focus" {
  tab = open_tab("/")
  tab.click("Hint")
  press_all(tab, "3 enter")
  expect gauges(tab) == ell_along_top
}

test "Enter picks a carpet from the stock, and the next Enter lays it" {
  tab = open_tab("/")
  tab.focus("Crimson carpet")
  press_all(tab, "enter right enter")
  expect gauges(tab) == square_on_right
}
