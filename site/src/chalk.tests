// What a hint says on the page, and where its chalk and tint are drawn.
import random { Rng }
import test_tabs { BrowserTab, css, open_tab }
import ./carpet { Cell, max_span }
import ./game { Game }
import ./helpers { lay_as_seller, lay_at_random, painted }
import ./offers
import ./player { gauges, press_all, said, store_game }
import ./session { Session }
import ./shapes { unit }

with test_tabs

test "a hint empties the hand, and on a bare floor says where to start" {
  tab = open_tab("/?room=pantry")
  expect tab.title() == "The Pantry · Exactly Two Carpets Deep"
  tab.press("2")
  expect said(tab)
    == "Set the indigo one down on the floor. To turn it first, press R or tap it in the stock."
  tab.press("h")
  expect tab.is_disabled("Turn")
  expect said(tab) == "I'd start with the crimson carpet, inside the chalk line."
}

test "a hint turns a carpet and chalks its place, until the floor changes" {
  tab = open_tab("/")
  press_all(tab, "1 right enter")
  tab.click("Hint")
  expect said(tab) == "So far, so good. The indigo carpet can go inside the chalk line."
  expect tab.name_of(css(".hinted")) == "Indigo carpet"
  expect tab.attribute(css(".tint"), "d")
    == "M0 0h100v100h-100zM0 100h100v100h-100zM100 91h100v100h-100zM200 91h100v100h-100z"
  press_all(tab, "2 enter")
  expect gauges(tab) == "1/2 1/2 1/2 1/2 2/2 2/2" and tab.count(css(".chalk")) == 0
}

test "a hint points out a dead end, and Undo or Redo withdraws it" {
  tab = open_tab("/")
  press_all(tab, "2 r r r enter 1 enter h")
  expect said(tab) == "There's no way to finish from here. I'd take up the crimson carpet."
  tab.click("Undo")
  expect said(tab).starts_with("Three carpets") and tab.count(css(".chalk")) == 0
  tab.click("Hint")
  expect tab.count(css(".chalk")) == 1
  tab.click("Redo")
  expect tab.count(css(".chalk")) == 0
}

test "the seller, the stock and the chalk all point to the carpet that's to be taken up" {
  tab = open_tab("/")
  press_all(tab, "1 enter 2 r r r enter h")
  expect said(tab) == "There's no way to finish from here. I'd take up the indigo carpet."
  expect tab.name_of(css(".hinted")) == "Indigo carpet"
  expect tab.texts(css(".stage .sr-only"))
    == ["The chalk goes round row 1 column 1, row 2 column 1, row 2 column 2, row 2 column 3."]
}

// How far a shape reaches up and down the drawing, in its units. The bare floor starts at 0.
fn reach(tab: BrowserTab, selector: Str, rows: Int) -> (F64, F64) {
  (ground, box) = (tab.bounding_box(css(".subfloor")), tab.bounding_box(css(selector)))
  scale = F64(100 * rows) / ground.height
  (((box.y - ground.y) * scale).round(), ((box.y + box.height - ground.y) * scale).round())
}

test "the first hint in the Cloister is on the floor, from the far wall to the near one" {
  tab = open_tab("/?room=cloister")
  tab.press("h")
  expect tab.texts(css(".stage .sr-only")) == [
    "The chalk goes round row 1 column 1, row 1 column 2, row 2 column 1, row 3 column 1, row 3 column 2, row 4 column 2.",
  ]
  expect reach(tab, ".tint", 4) == (0.0, 400.0) and reach(tab, ".line", 4) == (0.0, 400.0)
}

test "the first hint in the Cellar Steps goes down both steps" {
  tab = open_tab("/?room=stairs")
  tab.press("h")
  expect reach(tab, ".tint", 3) == (0.0, 218.0) and reach(tab, ".line", 3) == (0.0, 218.0)
  far_edges = pieces(tab, ".line").filter(it => it.width > 0 and it.y < 50)
  expect far_edges.map(it => (it.x, it.y)) == [(0, 0), (100, 0), (200, 9), (300, 18)]
}

// A column of squares, and a distance down the drawing in its units.
type Spot = (Int, Int)

// A piece of a path, which is a box or a straight line.
data Piece { x: Int, y: Int, width: Int, height: Int }

fn pieces(tab: BrowserTab, selector: Str) -> List<Piece> {
  path = tab.attribute(css(selector), "d") else panic("no path")
  path.split('M').list()[1..].map(piece => Piece {
    x: number_after("M{piece}", 'M'),
    y: number_after(piece, ' '),
    width: number_after(piece, 'h'),
    height: number_after(piece, 'v'),
  })
}

// A line has no `h` or no `v`, and goes nowhere in that direction.
fn number_after(text: Str, mark: u8) -> Int {
  rest = text.cut(mark).1 else return 0
  end = rest.bytes.find_where(byte => not byte.is_digit() and byte != '-') else rest.size
  rest.first_bytes(end).to_int() else panic("not a number: {rest}")
}

fn spots(piece: Piece) -> List<Spot> {
  List.filled_by(piece.height, down => (piece.x / unit, piece.y + down))
}

// Wherever the top of one of these squares shows, and then that with the steps between them.
fn showing(game: Game, cells: [Cell]) -> (List<Spot>, Set<Spot>) {
  var tops = List<Spot>(), whole = Set<Spot>()
  for column in 0..max_span {
    var last: (Cell, Int)? = none
    for at, shown in painted(game, column, -unit, (max_span + 2) * unit) {
      paint = shown else continue
      if not paint.is_top or not cells.has(paint.cell) { continue }
      y = at - unit
      tops.push((column, y))
      from = if last is some((cell, above)) and paint.cell == cell.plus(0, 1) { above } else { y }
      for step in from..=y { whole.add((column, step)) }
      last = (paint.cell, y)
    }
  }

  (tops, whole)
}

// The spots that have the region's edge just before them, in one direction.
fn edge(region: Set<Spot>, across: Int, down: Int) -> List<Spot> {
  var found = List<Spot>()
  for (column, y) in region {
    if not region.has((column - across, y - down)) { found.push((column, y)) }
    if not region.has((column + across, y + down)) { found.push((column + across, y + down)) }
  }

  found.sorted()
}

fn expect_chalk_on_squares(tab: BrowserTab, session: Session) {
  (tops, whole) = showing(session.shown(), session.chalked())
  (tint, line) = (pieces(tab, ".tint"), pieces(tab, ".line"))
  expect (tint + line).all(it => it.x % unit == 0 and (it.width == 0 or it.width == unit))
  expect tint.all(it => it.width == unit) and tint.flat_map(spots).sorted() == tops
  expect line.flat_map(spots).sorted() == edge(whole, 1, 0)
  expect line.filter(it => it.width > 0).map(it => (it.x / unit, it.y)).sorted()
    == edge(whole, 0, 1)
}

// Some of the carpets lie where the seller had them, and `strays` more are dropped anywhere.
fn partly_solved(bare: Game, strays: Int, edit rng: Rng) -> Game {
  var game = bare
  for carpet in 1..bare.layout.size {
    if rng.below(2) == 0 { lay_as_seller(edit game, carpet) }
  }

  for _ in 0..strays {
    carpet = 1 + rng.below(bare.layout.size - 1)
    lay_at_random(edit game, carpet, edit rng)
  }

  game
}

test "the tint is on just what shows of the hinted squares, and the chalk goes round it" {
  set_time_limit(120s)
  house = offers.check_house()
  at = each(0..20)
  (id, bare) = (house[at].id, Game(house[at].room))
  tab = open_tab("/?room={id}")
  var rng = random.new(at)
  for strays in [0, 0, 1, 2, 9] {
    var session = Session(partly_solved(bare, strays, edit rng))
    store_game(tab, id, session.game)
    tab.press("h")
    session.ask_for_hint()
    expect_chalk_on_squares(tab, session)

    // The floor is lower without a carpet that has been picked up.
    if session.game.laid().last() is some(laid) {
      tab.press("{laid.carpet + 1}")
      session.pick_up(laid.carpet)
      expect_chalk_on_squares(tab, session)
    }
  }
}
