// Several tabs that share one save.
import json
import test_tabs { BrowserTab, css, open_tab }
import ./game { Game }
import ./helpers { game_of, lay_drawn }
import ./house
import ./offers { Offer }
import ./player { cupboard_keys, floor, gauges, press_all }
import ./progress { Progress }
import ./speech { describe, describe_tacks }

with test_tabs

test "two tabs in the same room play one floor, and an earlier win is kept" {
  (first, second) = (open_tab("/"), open_tab("/"))
  press_all(first, cupboard_keys)

  // Handling a carpet or asking for a hint is no move.
  press_all(second, "2 r escape h")
  expect gauges(open_tab("/")) == "2/2 2/2 2/2 2/2 2/2 2/2"

  press_all(second, "1 backspace 2 backspace")
  third = open_tab("/")
  expect gauges(third) == "1/2 1/2 1/2 1/2 0/2 0/2" and third.texts(css(".top small")) == ["1/20"]
  expect gauges(first) == gauges(third)
}

test "two tabs keep their own rooms, and neither loses the other's win" {
  first = open_tab("/")
  second = open_tab("/?room=porch")
  press_all(first, cupboard_keys)
  press_all(second, "1 enter")
  expect first.texts(css("h1")) == ["The Broom Cupboard"]
  expect second.texts(css(".top small")) == ["1/20"] and first.texts(css(".top small")) == ["1/20"]
}

test "a move in a tab that was left open keeps the carpets that were laid in another" {
  (first, second) = (open_tab("/"), open_tab("/"))
  press_all(first, "1 right enter 3 enter")
  press_all(second, "2 r r r enter")
  expect gauges(open_tab("/")) == "2/2 2/2 2/2 2/2 2/2 2/2"
}

test "Undo brings back a floor that another tab has cleared" {
  (first, second) = (open_tab("/"), open_tab("/"))
  press_all(first, "1 right enter")
  second.click("Clear")
  expect gauges(first) == "0/2 0/2 0/2 0/2 0/2 0/2"
  first.click("Undo")
  expect gauges(first) == "0/2 1/2 1/2 0/2 1/2 1/2" and gauges(second) == gauges(first)
}

test "a move in another room's tab leaves the carpet in the hand" {
  (first, second) = (open_tab("/"), open_tab("/?room=pantry"))
  press_all(first, "1 right")
  press_all(second, "2 enter")
  first.press("enter")
  expect gauges(first) == "0/2 1/2 1/2 0/2 1/2 1/2"
}

test "opening a room in a tab that slept through a save doesn't clear that room" {
  played = open_tab("/?room=pantry", browser: "other")
  press_all(played, "2 enter")
  tab = open_tab("/")
  tab.store(:local, "carpets", played.stored(:local, "carpets"), is_heard: false)
  tab.click("Rooms")
  tab.click("The Pantry")
  expect gauges(tab) == "1/2 1/2 0/2 0/2 1/2 0/2 0/2 1/2 0/2"
  expect gauges(open_tab("/")) == gauges(tab)
}

test "a move that gives way to a save that the tab had missed is one Undo away" {
  played = open_tab("/", browser: "other")
  press_all(played, "3 enter")
  tab = open_tab("/")
  tab.store(:local, "carpets", played.stored(:local, "carpets"), is_heard: false)
  press_all(tab, "1 right enter")
  expect gauges(tab) == "1/2 1/2 1/2 1/2 0/2 0/2"
  tab.click("Undo")
  expect gauges(tab) == "0/2 1/2 1/2 0/2 1/2 1/2" and gauges(open_tab("/")) == gauges(tab)
}

type Door = Int where 0 <= it < 2
type Index = Int where 0 <= it < 3

type Step =
  | open(Door)
  | lay(Index)
  | put_back(Index)
  | tack(Index)
  | elsewhere(door: Door, carpet: Index, choice: u8, is_heard: Bool)

// Page tests are slow, and two steps are enough to lose a carpet.
type Steps = List<Step> where it.size <= 6

fn offer_at(door: Door) -> Offer {
  entry = house.entries[door]
  Offer {
    id: entry.id,
    name: entry.name,
    heading: "",
    remark: "",
    room: game_of(entry.drawing).room,
  }
}

fn progress_in(tab: BrowserTab) -> Progress {
  json.decode<Progress>(tab.stored(:local, "carpets") else panic("nothing is saved"))
}

fn save_elsewhere(tab: BrowserTab, offer: Offer, carpet: Int, choice: Int, is_heard: Bool) {
  var progress = progress_in(tab)
  var game = progress.game(offer)
  seen = game.laid()
  lay_drawn(edit game, carpet, choice)
  if choice % 3 == 2 { game.toggle_tack(carpet) }
  progress.record(offer.id, seen, game)
  tab.store(:local, "carpets", json.encode(progress), is_heard: is_heard)
}

// Turns a carpet until it fits, and lays it. Once it's down, the keys that are left do nothing.
fn lay(tab: BrowserTab, carpet: Int) {
  tab.press("{carpet + 1}")
  for _ in 0..4 {
    if tab.is_enabled("Turn") { press_all(tab, "enter r") }
  }

  tab.press("escape")
}

// One tab plays, while the test saves moves as any other tab would.
test "a tab shows the floor that's saved, and changes only the carpet that's moved in it" (
  steps: Steps,
) {
  rooms = [offer_at(0), offer_at(1)]
  tab = open_tab("/")
  var here: Door = 0, is_behind = false
  for step in steps {
    before = progress_in(tab)
    var moved: Int? = none
    match step {
      :open(door) => {
        tab.click("Rooms")
        tab.click(css(".doors [href='?room={rooms[door].id}']"))
        here = door
      }
      :lay(carpet) => {
        lay(tab, carpet)
        moved = carpet
      }
      :put_back(carpet) => {
        press_all(tab, "{carpet + 1} backspace")
        moved = carpet
      }
      :tack(carpet) => {
        press_all(tab, "t {carpet + 1}")
        moved = carpet
      }
      :elsewhere(door, carpet, choice, is_heard) => {
        save_elsewhere(tab, rooms[door], carpet, choice, is_heard)
        if not is_heard { is_behind = true }
      }
    }

    after = progress_in(tab)
    if step is not :elsewhere(_, _, _, _) {
      for door, offer in rooms {
        (was, now) = (before.game(offer), after.game(offer))
        if door == here and moved is some(carpet) {
          expect now.without(carpet).laid() == was.without(carpet).laid()
        } else {
          expect now.laid() == was.laid()
        }
      }

      // A tab that has saved has read whatever it missed.
      if after != before { is_behind = false }
    }

    if not is_behind {
      expect tab.name_of(floor()) == describe(after.game(rooms[here]))
      expect tab.texts(css(".stock [aria-live]")) == [describe_tacks(after.game(rooms[here]))]
    }
  }
}
