// The counts of places in the stock.
import test_tabs { css, open_blank_tab, open_tab }
import ./player { counts, press_all }

with test_tabs

test "a bare room shows every carpet's count of places" {
  expect counts(open_tab("/")) == "2 2 2"
  expect counts(open_tab("/?room=stairs")) == "2 6 2 10 2"
}

test "the counts go by the floor as it looks, without the carpet in the hand" {
  tab = open_tab("/?room=tower")
  press_all(tab, "1 enter 2 enter 3 enter 4 enter")
  expect counts(tab) == "- - - - 1 1 2"
  tab.press("4")
  expect counts(tab) == "- - - 4 4 2 4"
  tab.press("escape")
  expect counts(tab) == "- - - - 1 1 2"
}

test "a count of 0 stands out, and a screen reader is told the counts" {
  tab = open_tab("/")
  press_all(tab, "1 right enter")
  expect tab.count(css(".nowhere")) == 0
  expect tab.attribute("Indigo carpet", "aria-description") == "4 squares, in stock, 2 places"
  press_all(tab, "2 r enter")
  expect counts(tab) == "- - 0" and tab.name_of(css(".place:has(.nowhere)")) == "Saffron carpet"
  expect tab.attribute("Saffron carpet", "aria-description") == "4 squares, in stock, 0 places"
  expect tab.attribute("Indigo carpet", "aria-description") == "4 squares, on the floor"
}

test "on a small phone, no count covers a carpet in any of its turns" {
  set_time_limit(120s)
  room = each("gallery", "pit", "music", "ballroom")
  tab = open_blank_tab()
  tab.resize(360, 640)
  tab.add_touch_screen()
  tab.set_reduced_motion(true)
  tab.visit("/?room={room}")
  if room == "gallery" {
    indigo = tab.bounding_box(css(".dye-indigo .cloth"))
    expect (indigo.width * 4.0 - indigo.height * 3.0).abs() < 0.1
    expect counts(tab) == "20 3 12 14 12 18"
  }

  for _ in 0..4 {
    cloths = tab.bounding_boxes(css(".cloth"))
    for count in tab.bounding_boxes(css(".places")) {
      expect not cloths.any(cloth => count.overlaps(cloth))
    }

    for number in 1..=cloths.size { press_all(tab, "{number} r escape") }
  }

  buttons = tab.bounding_boxes(css(".place, .toolbar button"))
  expect buttons.all(box => box.width >= 44.0 and box.height >= 44.0)
  expect tab.bounding_box(css("html")).height <= 640.0
  expect not tab.overflows_horizontally(css("html"))
}

// Each `side` is what the room's longest carpet measured while the counts lay over the carpets.
test "the counts keep their size, and cost the carpets no more than a tenth of theirs" {
  set_time_limit(120s)
  tab = open_blank_tab()
  for (room, width, height, side, count_height) in [
    ("pantry", 360, 640, 60.4, 14.0),
    ("gallery", 360, 640, 41.8, 14.0),
    ("ballroom", 360, 640, 40.9, 14.0),
    ("ballroom", 390, 844, 71.3, 14.0),
    ("gallery", 1280, 800, 104.1, 17.8),
    ("ballroom", 1280, 800, 76.4, 17.8),
  ] {
    tab.resize(width, height)
    tab.visit("/?room={room}")
    expect tab.bounding_boxes(css(".cloth")).any(box => max(box.width, box.height) >= 0.9 * side)
    expect tab.bounding_boxes(css(".places")).all(box => box.height >= count_height)
  }
}
