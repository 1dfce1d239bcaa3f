// One tab plays, while the test saves moves as any other tab would.
import json
import test_tabs { BrowserTab, css, open_tab }
import ./game { Game }
import ./helpers { game_of, lay_drawn }
import ./house
import ./offers { Offer }
import ./player { floor, press_all }
import ./progress { Progress }
import ./speech { describe, describe_tacks }

with test_tabs

type Door = Int where 0 <= it < 2
type Index = Int where 0 <= it < 3

type Step =
  | open(Door)
  | lay(Index)
  | put_back(Index)
  | tack(Index)
  | elsewhere(door: Door, carpet: Index, choice: u8, is_heard: Bool)

// Page tests are slow, and two steps are enough to lose a carpet.
type Steps = List<Step> where it.size <= 6

fn offer_at(door: Door) -> Offer {
  entry = house.entries[door]
  Offer { id: entry.id, name: entry.name, place: "", remark: "", room: game_of(entry.drawing).room }
}

fn progress_in(tab: BrowserTab) -> Progress {
  json.decode<Progress>(tab.stored(:local, "carpets") else panic("nothing is saved"))
}

fn save_elsewhere(tab: BrowserTab, offer: Offer, carpet: Int, choice: Int, is_heard: Bool) {
  var progress = progress_in(tab)
  var game = progress.game(offer)
  seen = game.laid()
  lay_drawn(edit game, carpet, choice)
  if choice % 3 == 2 { game.toggle_tack(carpet) }
  progress.record(offer.id, seen, game)
  tab.store(:local, "carpets", json.encode(progress), is_heard: is_heard)
}

// Turns a carpet until it fits, and lays it. Once it's down, the keys that are left do nothing.
fn lay(tab: BrowserTab, carpet: Int) {
  tab.press("{carpet + 1}")
  for _ in 0..4 {
    if tab.is_enabled("Turn") { press_all(tab, "enter r") }
  }

  tab.press("escape")
}

test "a tab shows the floor that's saved, and changes only the carpet that's moved in it" (
  steps: Steps,
) {
  rooms = [offer_at(0), offer_at(1)]
  tab = open_tab("/")
  var here: Door = 0, is_behind = false
  for step in steps {
    before = progress_in(tab)
    var moved: Int? = none
    match step {
      :open(door) => {
        tab.click("Rooms")
        tab.click(css(".doors [href='?room={rooms[door].id}']"))
        here = door
      }
      :lay(carpet) => {
        lay(tab, carpet)
        moved = carpet
      }
      :put_back(carpet) => {
        press_all(tab, "{carpet + 1} backspace")
        moved = carpet
      }
      :tack(carpet) => {
        press_all(tab, "t {carpet + 1}")
        moved = carpet
      }
      :elsewhere(door, carpet, choice, is_heard) => {
        save_elsewhere(tab, rooms[door], carpet, choice, is_heard)
        if not is_heard { is_behind = true }
      }
    }

    after = progress_in(tab)
    if step is not :elsewhere(_, _, _, _) {
      for door, offer in rooms {
        (was, now) = (before.game(offer), after.game(offer))
        if door == here and moved is some(carpet) {
          expect now.without(carpet).laid() == was.without(carpet).laid()
        } else {
          expect now.laid() == was.laid()
        }
      }

      // A tab that has saved has read whatever it missed.
      if after != before { is_behind = false }
    }

    if not is_behind {
      expect tab.name_of(floor()) == describe(after.game(rooms[here]))
      expect tab.texts(css(".stock [aria-live]")) == [describe_tacks(after.game(rooms[here]))]
    }
  }
}
