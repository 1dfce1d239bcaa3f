// These read the drawing itself back, and not the gauges or the words beside it.
import test_tabs { BrowserTab, css, open_tab, wait }
import ./player { floor, gauges, press_all, square_on_right }

with test_tabs

// The box round a shape, in whole squares from the first room's top left corner. That room's
// drawing is 344 units wide and 290 high, and its finished top starts at 22 and 50.
fn squares_of(tab: BrowserTab, selector: Str) -> (Int, Int, Int, Int) {
  (outer, box) = (tab.bounding_box(css("#floor .walls")), tab.bounding_box(css(selector)))
  side = outer.width / 3.44
  x = (box.x - outer.x) / side - 0.22
  y = (box.y - outer.y) / side - 0.5
  (whole(x), whole(y), whole(box.width / side), whole(box.height / side))
}

fn whole(number: F64) -> Int { number.round().to_int() else panic("not a number") }

test "the held carpet is drawn where it will land, and the stock shows it turned the same way" {
  tab = open_tab("/")
  press_all(tab, "2 left left")
  wait(1s)
  expect tab.is_visible("Over row 1 column 1, row 1 column 2, row 2 column 1, row 3 column 1.")
  expect squares_of(tab, ".hovering .rim") == (0, 0, 2, 3)
  expect tab.attribute(css(".stock-box.dye-indigo .spin"), "style") == "rotate: 90deg;"
  press_all(tab, "r r r right")
  wait(1s)
  expect squares_of(tab, ".hovering .rim") == (0, 0, 3, 2)
  expect tab.attribute(css(".stock-box.dye-indigo .spin"), "style") == "rotate: 360deg;"
}

test "a carpet is drawn raised where it crosses another, and shaded where it's still too low" {
  tab = open_tab("/")
  press_all(tab, "1 right enter 3 enter")
  (low, high) = ("#floor [transform='translate(0 -9)']", "#floor [transform='translate(0 -18)']")
  outline = ".rug.dye-saffron > :first-child"
  expect tab.attribute(css("{low} {outline}"), "d") == "M0 0h100v100h-100zM0 100h100v100h-100z"
  expect tab.attribute(css("{high} {outline}"), "d") == "M100 0h100v100h-100zM200 0h100v100h-100z"
  expect tab.count(css("{low} .shade[opacity='0.3']")) == 2
  expect tab.attribute(css("{high} .shade"), "opacity") == "0"

  // The gauge's dots name the carpets from the bottom up.
  expect tab.count(css(".square:nth-child(2) .dye-crimson + .dye-saffron")) == 1
}

test "a sunken square is drawn lower and darker than the floor" {
  tab = open_tab("/?room=well")
  pit = css("#floor [transform='translate(0 9)'] > .shade")
  expect tab.attribute(pit, "d") == "M100 100h100v100h-100z"
    and tab.attribute(pit, "opacity") == "0.3"
  expect tab.name_of(floor()).contains("Row 2: 0 of 2, 0 of 3, 0 of 2.")
}

test "a carpet unrolls when it's laid, but not when Redo brings it back" {
  tab = open_tab("/")
  press_all(tab, "1 right enter")
  expect tab.count(css(".unrolling .dye-crimson")) == 1
  expect tab.attribute(css(".opening"), "x") == "100"
    and tab.attribute(css(".opening"), "width") == "200"
  press_all(tab, "ctrl+z ctrl+shift+z")
  expect gauges(tab) == square_on_right and tab.count(css(".unrolling")) == 0
}
