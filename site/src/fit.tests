// Whether a room fits a small phone.
import test_tabs { BrowserTab, css, open_tab }
import ./player { floor }

with test_tabs

fn expect_fit(tab: BrowserTab) {
  expect not tab.overflows_horizontally(css("html"))
  for part in [css("html"), css("main"), css(".walls"), css(".stock"), css(".toolbar")] {
    box = tab.bounding_box(part)
    expect box.x >= 0.0 and box.x + box.width <= 360.0
    expect box.y >= 0.0 and box.y + box.height <= 640.0
  }
}

test "the Library and the Ballroom fit a small phone" {
  tab = open_tab("/?room={each("library", "ballroom")}")
  tab.resize(360, 640)
  expect_fit(tab)
}
