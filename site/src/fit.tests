// Whether the page fits the screen, and leaves its controls large enough to hit.
import test_tabs { BrowserTab, css, open_blank_tab, open_tab, wait }
import ./helpers { solved }
import ./offers { Offer }
import ./player { floor, open_with, press_all, save_begun, store_game, wait_for }
import ./workshop { Order, Scale, Style }

with test_tabs

// A small phone's screen, with no page on it yet.
fn small_phone(has_touch: Bool) -> BrowserTab {
  tab = open_blank_tab()
  tab.resize(360, 640)
  if has_touch { tab.add_touch_screen() }
  tab
}

fn expect_fit(tab: BrowserTab) {
  expect not tab.overflows_horizontally(css("html"))
  for part in [css("html"), css("main"), css(".walls"), css(".stock"), css(".toolbar")] {
    box = tab.bounding_box(part)
    expect box.x >= 0.0 and box.x + box.width <= 360.0
    expect box.y >= 0.0 and box.y + box.height <= 640.0
  }
}

fn expect_easy_to_hit(tab: BrowserTab, button: Str) {
  box = tab.bounding_box(css(button))
  expect box.width >= 44.0 and box.height >= 44.0
}

test "a finger can hit each of the Ballroom's nine tools, with the floor see-through or not" {
  set_time_limit(120s)
  tab = small_phone(each(false, true))
  tab.visit("/?room=ballroom")
  expect tab.count(css(".toolbar button")) == 9
  for _ in 0..2 {
    expect_fit(tab)
    for number in 1..=9 {
      tool = ".toolbar button:nth-child({number})"
      expect_easy_to_hit(tab, tool)
      expect not tab.overflows_horizontally(css(tool))
    }

    // A button that has just been tapped is drawn a little smaller, so it can't be measured then.
    tab.press("l")
  }

  for is_on in ["true", "false"] {
    tab.tap("Look under")
    expect tab.attribute("Look under", "aria-pressed") == is_on
  }
}

test "a finger can hit every carpet and tool where the stock is tightest, once each has been turned" {
  set_time_limit(120s)
  tab = small_phone(true)
  tab.set_reduced_motion(true)
  tab.visit("/?room={each("gallery", "pit", "music", "ballroom")}")
  for number in 1..=tab.count(css(".stock-box")) { press_all(tab, "{number} r r r r escape") }
  buttons = tab.bounding_boxes(css(".stock-box, .toolbar button"))
  expect buttons.all(box => box.width >= 44.0 and box.height >= 44.0)
  expect_fit(tab)
}

// Every room of the house, and an order of each kind.
fn all_offers() -> List<Offer> {
  var all = offers.check_house()
  for style in Style.all {
    for scale in Scale.all {
      all.push(await offers.fill(Order { style, scale, number: 1 }))
    }
  }

  all
}

// A touch screen has taller buttons, and the notice of a lost save takes a row.
test "every room fits a small phone, whatever the seller says, and leaves the floor big enough" {
  set_time_limit(6m)
  (is_crowded, least_floor) = each((false, 220.0), (true, 160.0))
  tab = small_phone(is_crowded)
  for offer in all_offers() {
    if is_crowded { tab.store(:local, "carpets", "nonsense") }
    tab.visit("/?room={offer.id}")
    wait_for(tab, offer.name)
    expect tab.bounding_box(floor()).height >= least_floor
    expect_fit(tab)
    expect_easy_to_hit(tab, ".stock-box:first-child")
    for keys in ["h", "1", "n t 1 l h"] {
      press_all(tab, keys)
      expect_fit(tab)
    }

    store_game(tab, offer.id, solved(offer.room))
    expect tab.count(css(".onward")) == 1
    expect_fit(tab)
  }
}

test "the Ballroom fits a small phone under the notice of a failed save" {
  tab = small_phone(true)
  tab.set_storage_full(true)
  tab.visit("/?room=ballroom")
  expect tab.count(css(".notice")) == 1
  expect_fit(tab)
}

test "the largest room fits a laptop and a phone without scrolling" {
  tab = open_tab("/?room=ballroom")
  for (width, height) in [(1366, 660), (1360, 800), (1600, 900), (360, 720), (844, 390)] {
    tab.resize(width, height)
    expect not tab.overflows_horizontally(css("html"))
    expect tab.bounding_box(css("main")).height <= F64(height)
  }
}

// At these sizes, two rows of the stock leave the least to spare.
test "the counts make no room too tall for a short window, or for a phone that's held sideways" {
  set_time_limit(120s)
  tab = open_blank_tab()
  tab.add_touch_screen()
  tab.visit("/?room={each("gallery", "ballroom")}")
  for (width, height) in [(820, 640), (1200, 640), (1366, 640), (1366, 720), (667, 375)] {
    tab.resize(width, height)
    expect tab.bounding_box(css("html")).height <= F64(height)
  }
}

test "200 orders are listed at once, and don't push Make a room down a phone's screen" {
  tab = open_with(save_begun(List.filled_by(200, at => "sunken-medium-{999_999 - at}")))
  fresh = open_tab("/", browser: "fresh")
  for phone in [tab, fresh] {
    phone.resize(360, 640)
    phone.click("Rooms")
  }

  expect tab.count(css(".orders a")) == 200 and not tab.overflows_horizontally(css("dialog"))
  wait(1s)
  expect tab.bounding_box("Make a room").y <= fresh.bounding_box("Make a room").y
}
