// Whether a room fits a small phone.
import test_tabs { BrowserTab, css, open_blank_tab, open_tab }
import ./helpers { solved }
import ./offers { Offer }
import ./player { floor, press_all, store_game, wait_for }
import ./workshop { Order, Scale, Style }

with test_tabs

fn expect_fit(tab: BrowserTab) {
  expect not tab.overflows_horizontally(css("html"))
  for part in [css("html"), css("main"), css(".walls"), css(".stock"), css(".toolbar")] {
    box = tab.bounding_box(part)
    expect box.x >= 0.0 and box.x + box.width <= 360.0
    expect box.y >= 0.0 and box.y + box.height <= 640.0
  }
}

test "the Library and the Ballroom fit a small phone" {
  tab = open_tab("/?room={each("library", "ballroom")}")
  tab.resize(360, 640)
  expect_fit(tab)
}

fn expect_easy_to_hit(tab: BrowserTab, button: Str) {
  box = tab.bounding_box(css(button))
  expect box.width >= 44.0 and box.height >= 44.0
}

test "a finger can hit each of the Ballroom's nine tools, with the floor see-through or not" {
  set_time_limit(120s)
  tab = open_blank_tab()
  tab.resize(360, 640)
  if each(false, true) { tab.add_touch_screen() }
  tab.visit("/?room=ballroom")
  expect tab.count(css(".toolbar button")) == 9
  for _ in 0..2 {
    expect_fit(tab)
    for number in 1..=9 {
      tool = ".toolbar button:nth-child({number})"
      expect_easy_to_hit(tab, tool)
      expect not tab.overflows_horizontally(css(tool))
    }

    tab.tap("Look under")
  }
}

// Every room of the house, and an order of each kind.
fn all_offers() -> List<Offer> {
  var all = offers.check_house()
  for style in Style.all {
    for scale in Scale.all {
      all.push(await offers.fill(Order { style, scale, number: 1 }))
    }
  }

  all
}

// A touch screen has taller buttons, and the notice of a lost save takes a row.
test "every room fits a small phone, whatever the seller says, and leaves the floor big enough" {
  set_time_limit(6m)
  (is_crowded, least_floor) = each((false, 220.0), (true, 160.0))
  tab = open_blank_tab()
  tab.resize(360, 640)
  if is_crowded { tab.add_touch_screen() }
  for offer in all_offers() {
    if is_crowded { tab.store(:local, "carpets", "nonsense") }
    tab.visit("/?room={offer.id}")
    wait_for(tab, offer.name)
    expect tab.bounding_box(floor()).height >= least_floor
    expect_fit(tab)
    expect_easy_to_hit(tab, ".place:first-child")
    for keys in ["h", "1", "n t 1 l h"] {
      press_all(tab, keys)
      expect_fit(tab)
    }

    store_game(tab, offer.id, solved(offer.room))
    expect tab.count(css(".onward")) == 1
    expect_fit(tab)
  }
}

test "the largest room fits a laptop and a phone without scrolling" {
  tab = open_tab("/?room=ballroom")
  for (width, height) in [(1366, 660), (1360, 800), (1600, 900), (360, 720), (844, 390)] {
    tab.resize(width, height)
    expect not tab.overflows_horizontally(css("html"))
    expect tab.bounding_box(css("main")).height <= F64(height)
  }
}

// At these sizes, two rows of the stock leave the least to spare.
test "the counts make no room too tall for a short window, or for a phone that's held sideways" {
  set_time_limit(120s)
  tab = open_blank_tab()
  tab.add_touch_screen()
  tab.visit("/?room={each("gallery", "ballroom")}")
  for (width, height) in [(820, 640), (1200, 640), (1366, 640), (1366, 720), (667, 375)] {
    tab.resize(width, height)
    expect tab.bounding_box(css("html")).height <= F64(height)
  }
}
