// The tools, and how the page reports a bump or a win.
import test_tabs { css, open_tab }
import ./player {
  bare, click_floor, cupboard_keys, drag, follow_hints, gauges, middle_of, on_square, press_all,
  said, square_on_right, tally,
}

with test_tabs

test "the tools do what they say, and only when they can" {
  tab = open_tab("/")
  expect ["Turn", "Put back", "Undo", "Redo", "Clear"].all(tool => tab.is_disabled(tool))
  drag(tab, [middle_of(tab, "Crimson carpet"), on_square(2.0, 0.5)])
  tab.click("Indigo carpet")
  tab.click("Turn")
  click_floor(tab, 1.0, 0.5)
  both = "1/2 2/2 2/2 0/2 1/2 2/2"
  expect gauges(tab) == both
  tab.click("Clear")
  expect gauges(tab) == bare
  tab.click("Undo")
  expect gauges(tab) == both
  tab.click("Undo")
  expect gauges(tab) == square_on_right
  tab.click("Redo")
  tab.click("Indigo carpet")
  tab.click("Put back")
  expect gauges(tab) == square_on_right and tab.is_disabled("Redo")
}

test "the tally, the shading and the seller all report a bump" {
  tab = open_tab("/")
  expect tally(tab) == ["0 of 6 squares level", "0 of 3 carpets down", "0 bumps"]
  press_all(tab, "1 enter 2 r r r enter")
  expect tally(tab) == ["3 of 6 squares level", "2 of 3 carpets down", "0 bumps"]
  press_all(tab, "3")
  expect tab.attribute(css(".trouble"), "d") == "M0 0h100v100h-100zM0 100h100v100h-100z"
  press_all(tab, "enter")
  expect gauges(tab) == "+1 2/2 1/2 +1 2/2 1/2"
  expect tally(tab) == ["2 of 6 squares level", "3 of 3 carpets down", "2 bumps"]
  expect said(tab) == "2 bumps to trip over! Move a carpet off the raised squares."
  expect tab.count(css(".cat")) == 0

  // Three layers raise a square by 27, and one by 9.
  expect tab.count(css(".bump [fill='url(#swell)']")) == 2
  expect tab.attribute(css(".square:nth-child(4)"), "transform") == "translate(0 73)"
  expect tab.attribute(css(".square:nth-child(3)"), "transform") == "translate(200 -9)"
}

test "a level floor wins, until a carpet is picked up again" {
  tab = open_tab("/")
  press_all(tab, cupboard_keys)
  expect tally(tab) == ["6 of 6 squares level", "3 of 3 carpets down", "0 bumps"]
  expect said(tab).starts_with("Perfectly level") and tab.count(css(".cat")) == 1
  tab.press("2")
  expect said(tab).starts_with("Three carpets") and tab.count(css(".cat")) == 0
}

test "nothing hails a floor that has every carpet down and just one bump" {
  tab = open_tab("/?room=pantry")
  follow_hints(tab)
  signs = [css(".cat"), css(".won"), css(".onward"), css(".pleased")]
  expect signs.all(sign => tab.count(sign) == 1) and tab.is_disabled("Hint")
  press_all(tab, "2 r r enter")
  expect tally(tab) == ["7 of 9 squares level", "4 of 4 carpets down", "1 bump"]
  expect signs.all(sign => tab.count(sign) == 0) and not tab.is_disabled("Hint")
  expect said(tab) == "A bump to trip over! Move a carpet off the raised square."
}
