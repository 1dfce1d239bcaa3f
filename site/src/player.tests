// What the page tests use to play, and to read the floor back.
import json
import test_tabs { BrowserTab, becomes_true, css, open_blank_tab }
import ./dye { dye_of }
import ./game { Game }
import ./progress { Progress }

pub fn open_with(save: Str, address: Str = "/") -> BrowserTab {
  tab = open_blank_tab()
  tab.store(:local, "carpets", save)
  tab.visit(address)
  tab
}

// The text of a save that has just these games, each under its room's id.
pub fn save_with(games: [(Text, Game)]) -> Text {
  var progress = Progress()
  for (id, game) in games { progress.record(id, [], game) }
  json.encode(progress)
}

// A save in which each of these rooms has one carpet down.
pub fn save_begun(ids: [Text]) -> Text {
  visit = `{"laid":[{"carpet":0,"pose":{"turn":"north","x":1,"y":1}}]}`
  `{"visits":{` + ids.map(id => "\"{id}\":{visit}").join(",") + "}}"
}

// Replaces the save with one of just this game, as another tab might.
pub fn store_game(tab: BrowserTab, id: Text, game: Game) {
  tab.store(:local, "carpets", save_with([(id, game)]))
}

pub fn floor() -> Text { css("#floor") }

// Each square's gauge in reading order, such as "1/2" for one layer of two, or "+1" for a bump.
pub fn gauges(tab: BrowserTab) -> Text {
  var readings = List<Text>()
  for number in 1..=tab.count(css("#floor .square")) {
    square = "#floor .square:nth-child({number})"
    dots = tab.count(css("{square} circle"))
    readings.push(
      if dots == 0 {
        tab.texts(css("{square} text")).join("")
      } else {
        "{dots - tab.count(css("{square} .missing"))}/{dots}"
      }
    )
  }

  readings.join(" ")
}

// The Broom Cupboard's gauges, with no carpet down or just one.
pub const bare = "0/2 0/2 0/2 0/2 0/2 0/2"
pub const square_on_left = "1/2 1/2 0/2 1/2 1/2 0/2"
pub const square_on_right = "0/2 1/2 1/2 0/2 1/2 1/2"
pub const ell_along_top = "1/2 1/2 1/2 1/2 0/2 0/2"

// The layers row by row as a screen reader has them, such as "1 1 0 / wall 1 0".
pub fn layers(tab: BrowserTab) -> Text {
  rows = tab.name_of(floor()).split_text(" Row ").list()[1..].map(row => {
    squares = (row.cut_text(": ").1 else panic("not a row")).cut('.').0.split_text(", ").list()
    squares.map(square => square.cut(' ').0).join(" ")
  })

  rows.join(" / ")
}

// Somewhere to point. On the floor `x` and `y` are in the drawing's units, of which a square has
// 100. Elsewhere they're in pixels from the target's corner.
pub data Spot { target: Text, x: F64, y: F64 }

pub fn on_floor(x: F64, y: F64) -> Spot { Spot { target: floor(), x, y } }

// Whole numbers are the middles of squares.
pub fn on_square(x: F64, y: F64) -> Spot { on_floor(x * 100.0 + 50.0, y * 100.0 + 32.0) }

pub fn middle_of(tab: BrowserTab, target: Str) -> Spot {
  box = tab.bounding_box(target)
  Spot { target, x: box.width / 2.0, y: box.height / 2.0 }
}

pub fn point(tab: BrowserTab, spot: Spot) { tab.point_at(spot.target, spot.x, spot.y) }

// Presses the first spot, moves through the rest, and lets go.
pub fn drag(tab: BrowserTab, path: [Spot], by_finger: Bool = false) {
  if by_finger {
    tab.finger_down(path[0].target, path[0].x, path[0].y)
    for spot in path[1..] { tab.finger_move(spot.target, spot.x, spot.y) }
    tab.finger_up()
  } else {
    point(tab, path[0])
    tab.pointer_down()
    for spot in path[1..] { point(tab, spot) }
    tab.pointer_up()
  }
}

pub fn click_floor(tab: BrowserTab, x: F64, y: F64) { drag(tab, [on_square(x, y)]) }

pub fn is_held(tab: BrowserTab, carpet: Str) -> Bool {
  tab.attribute(carpet, "aria-pressed") == "true"
}

// How far a carpet is turned in the stock.
pub fn turn_of(tab: BrowserTab, dye: Str) -> Text? {
  tab.attribute(css(".stock-box.dye-{dye} .spin"), "style")
}

pub fn tally(tab: BrowserTab) -> List<Text> { tab.texts(css(".tally li")) }

// Each carpet's count of places, or "-" if it shows none.
pub fn counts(tab: BrowserTab) -> Text {
  shown = List.filled_by(tab.count(css(".stock-box")), carpet => {
    tab.texts(css(".stock-box:nth-child({carpet + 1}) .places")).first() else "-"
  })

  shown.join(" ")
}

// The carpets that show a tack, which the floor, the stock and a screen reader must agree on.
pub fn tacked(tab: BrowserTab) -> Text {
  var names = List<Text>()
  told = tab.texts(css(".stock [aria-live]")).join("")
  for carpet in 0..tab.count(css(".stock-box")) {
    dye = dye_of(carpet)
    signs = [
      tab.count(css("#floor .tack.dye-{dye.name}")) == 1,
      tab.count(css(".stock-box.dye-{dye.name} .tacked")) == 1,
      (tab.attribute("{dye.label} carpet", "aria-description") else "").ends_with("tacked down"),
      told.contains(dye.name),
    ]

    expect signs.all(sign => sign == signs[0])
    if signs[0] { names.push(dye.name) }
  }

  names.join(" ")
}

pub fn said(tab: BrowserTab) -> Text { tab.texts(css(".bubble p")).join("") }

pub fn press_all(tab: BrowserTab, keys: Str) {
  for key in keys.words() { tab.press(key) }
}

// An order takes a moment to fill.
pub fn wait_for(tab: BrowserTab, room: Str) {
  expect becomes_true(5s, () => tab.texts(css("h1")) == [room])
}

// The keys that solve the first room.
pub const cupboard_keys = "1 right enter 2 r r r enter 3 enter"

// Plays a room out by the keyboard, steering each hinted carpet until it's over the chalk.
pub fn follow_hints(tab: BrowserTab) {
  for _ in 0..tab.count(css(".stock-box")) {
    tab.press("h")
    tab.press(tab.texts(css(".hinted .digit")).join(""))
    for _ in 0..5 { press_all(tab, "up left") }
    for step in 0..25 {
      if is_over_chalk(tab) { break }
      tab.press(if step % 5 == 4 { "down" } else if step / 5 % 2 == 0 { "right" } else { "left" })
    }

    tab.press("enter")
  }
}

fn is_over_chalk(tab: BrowserTab) -> Bool {
  marks = tab.texts(css(".stage .sr-only")).join("")
  (over, chalk) = marks.cut_text(" The chalk goes round ")
  over.strip_prefix("Over ") == chalk
}
