import test_tabs { BrowserTab, css, open_tab }
import ./dye { Dye }
import ./helpers { game_of }
import ./house
import ./player { drag, floor, is_held, layers, on_floor, press_all, tacked }

with test_tabs

// The carpets that are knotted on a square, from the bottom up. Squares count from 1.
fn knotted(tab: BrowserTab, square: Int) -> Text {
  knots = "#floor .pile:nth-child({square}) .knot"
  names = List.filled_by(tab.count(css(knots)), layer => {
    dye = Dye.all.first_where(
      it => tab.count(css("{knots}:nth-child({layer + 1}).dye-{it.name}")) == 1
    )
    dye?.name else panic("a knot has no dye")
  })

  names.join(" ")
}

fn is_see_through(tab: BrowserTab) -> Bool {
  is_drawn = tab.count(css(".weave")) == 1
  expect is_drawn == (tab.attribute("Look under", "aria-pressed") == "true")
  is_drawn
}

test "a bump shows all its carpets from the bottom up, and their tacks" {
  tab = open_tab("/?room=tower")
  press_all(tab, "1 enter 2 enter 3 enter 4 enter t 4 t 3 2 escape l")
  expect knotted(tab, 5) == "crimson indigo saffron teal" and tacked(tab) == "saffron teal"
  expect tab.texts(css(".excess")) == ["+1"] and tab.count(css(".pile:nth-child(5) .excess")) == 1
  expect tab.name_of(floor()).contains("4 of 3 (crimson under indigo under saffron under teal)")
}

test "a won floor shows its weave and stays won, and Undo leaves the view on" {
  tab = open_tab("/")
  press_all(tab, "1 n n 2 n 3 n escape n 3 n l")
  expect List.filled_by(6, square => knotted(tab, square + 1)) == [
    "indigo saffron", "crimson saffron", "crimson saffron",
    "indigo saffron", "crimson indigo", "crimson indigo",
  ]
  expect tab.name_of(floor()).ends_with(
    "Row 2: 2 of 2 (indigo under saffron), 2 of 2 (crimson under indigo), 2 of 2 (crimson under indigo)."
  )
  expect tab.is_visible("Next room") and tab.count(css(".pleased")) == 1
  tab.click("Undo")
  expect is_see_through(tab) and layers(tab) == "1 1 1 / 1 2 2"
  expect tab.count(css(".braid")) == 2 and tab.count(css(".needed")) == 4
}

test "looking under is no move, keeps the hand and the hint, and is off when a room opens" {
  tab = open_tab("/")
  expect not is_see_through(tab)
  press_all(tab, "h 1")
  tab.click("Look under")
  expect is_see_through(tab) and tab.is_disabled("Undo") and is_held(tab, "Crimson carpet")
  expect tab.count(css(".chalk")) == 1 and not is_see_through(open_tab("/"))
  press_all(tab, "n l")
  expect not is_see_through(tab) and not tab.name_of(floor()).contains("crimson")
  expect tab.count(css(".unrolling")) == 0
  tab.press("l")
  if each(true, false) {
    tab.reload()
  } else {
    tab.click("Rooms")
    tab.click("The Pantry")
  }

  expect not is_see_through(tab)
}

test "an L that's held down looks under just once, and the cat keeps off until it's pressed again" {
  tab = open_tab("/?room=cupboard")
  press_all(tab, "1 n n 2 n n 3 n")
  expect tab.is_visible("Next room") and tab.count(css(".cat")) == 1
  tab.key_down("l")
  tab.key_repeat("l")
  tab.key_up("l")
  expect is_see_through(tab) and tab.count(css(".cat")) == 0
  tab.press("l")
  expect tab.count(css(".cat")) == 1
}

test "the chalk and a press go by the see-through floor, which is flat" {
  tab = open_tab("/")
  press_all(tab, "1 n l h")
  expect tab.attribute(css(".tint"), "d")
    == "M200 82h100v100h-100zM200 -18h100v100h-100zM100 -18h100v100h-100zM0 -18h100v100h-100z"

  // On the ordinary floor this is the wall behind the carpet, which is only one layer up.
  drag(tab, [on_floor(50.0, -15.0)])
  expect is_held(tab, "Crimson carpet")
}

test "however deep a pile is, its knots climb across its own square and none hides another" {
  var game = game_of(house.entries[19].drawing)
  plan = copy game.room.plan
  middle = plan.squares[10]
  for index, carpet in plan.carpets {
    over = plan.poses_for(carpet).first_where(pose => carpet.covers(pose, middle.cell))
    expect game.lay(index, over else panic("it can't reach the middle"))
    for square in plan.squares {
      knots = knots_on(game, square)
      expect knots.filter_map(knot => knot.carpet) == game.pile(square.cell)
      for at, knot in knots {
        (x, y) = (knot.x - square.cell.x * 100, knot.y - square.cell.y * 100)
        expect knot.radius <= min(x, y) and max(x, y) <= 100 - knot.radius
        below = knots.get(at - 1) else continue
        expect knot.x - below.x > knot.radius and below.y - knot.y > knot.radius
      }
    }
  }
}

test "a braid joins a carpet's knots on just the squares that touch" {
  tab = open_tab("/")
  press_all(tab, "1 n n 2 n n l")

  // Indigo is an L, and lies over crimson in the last two squares of the near row.
  expect tab.attribute(css(".braid.dye-indigo .cord"), "d")
    == "M32 68C32 118 32 118 32 168M32 168C100 168 100 132 168 132M168 132C218 132 218 132 268 132"
}
