// Where a hint's chalk and tint are drawn.
import test_tabs { BrowserTab, css, open_tab }

with test_tabs

// How far a shape reaches up and down the drawing, in its units. The bare floor starts at 0.
fn reach(tab: BrowserTab, selector: Str, rows: Int) -> (F64, F64) {
  (ground, box) = (tab.bounding_box(css(".subfloor")), tab.bounding_box(css(selector)))
  scale = F64(100 * rows) / ground.height
  (((box.y - ground.y) * scale).round(), ((box.y + box.height - ground.y) * scale).round())
}

test "the first hint in the Cloister is on the floor, from the far wall to the near one" {
  tab = open_tab("/?room=cloister")
  tab.press("h")
  expect tab.texts(css(".stage .sr-only")) == [
    "The chalk goes round row 1 column 1, row 1 column 2, row 2 column 1, row 3 column 1, row 3 column 2, row 4 column 2.",
  ]
  expect reach(tab, ".tint", 4) == (0.0, 400.0) and reach(tab, ".line", 4) == (0.0, 400.0)
}

test "the first hint in the Cellar Steps goes down both steps" {
  tab = open_tab("/?room=stairs")
  tab.press("h")
  expect reach(tab, ".tint", 3) == (0.0, 218.0) and reach(tab, ".line", 3) == (0.0, 218.0)
}
