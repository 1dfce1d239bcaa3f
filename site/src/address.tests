// Which room an address, a reload and Back lead to.
import random
import test_tabs { becomes_true, css, open_tab }
import ./player { cupboard_keys, open_with, press_all, wait_for }

with test_tabs

expect Request.from_id(
  each("", "new", "two-small", "two-small-3", "two-huge-new", "two-small-new-1")
) is none

test "reloading the bare address keeps its room, though another tab has opened a different one" {
  tab = open_tab("/")
  expect tab.address() == "/?room=cupboard"
  _ = open_tab("/?room=pantry")
  tab.reload()
  expect tab.texts(css("h1")) == ["The Broom Cupboard"] and tab.address() == "/?room=cupboard"
}

test "Back after a reload returns to the room that was won at the bare address" {
  tab = open_tab("/")
  press_all(tab, cupboard_keys)
  tab.click("Next room")
  tab.reload()
  tab.back()
  expect tab.texts(css("h1")) == ["The Broom Cupboard"] and tab.is_visible("Next room")
}

test "the bare address becomes the first room's if the save names one that doesn't exist" {
  tab = open_with(`{"latest":"dungeon"}`)
  expect tab.texts(css("h1")) == ["The Broom Cupboard"] and tab.address() == "/?room=cupboard"
}

test "an address that names no room gives the first, and not the one that was left" {
  tab = open_tab("/?room=pantry")
  tab.visit("/?room={each("dungeon", "", "two-small-0", "two-small-1000000")}")
  expect tab.texts(css("h1")) == ["The Broom Cupboard"]
}

test "an order that's reopened has its own address, since the seller says to share that" {
  tab = open_tab("/?room=three-small-5")
  wait_for(tab, "Order No. 5")
  tab.visit("/")
  wait_for(tab, "Order No. 5")
  expect tab.address() == "/?room=three-small-5"
  wait_for(open_tab(tab.address(), browser: "friend"), "Order No. 5")
}

test "Back from an order returns to the room that the bare address opened, even after a reload" {
  tab = open_tab("/")
  tab.click("Rooms")
  tab.click("Make a room")
  expect becomes_true(5s, () => tab.is_visible("Made to measure · Exactly 2 deep"))
  address = tab.address()
  tab.reload()
  tab.back()
  expect tab.texts(css("h1")) == ["The Broom Cupboard"] and tab.address() == "/?room=cupboard"
  tab.forward()
  expect becomes_true(5s, () => tab.is_visible("Made to measure · Exactly 2 deep"))
  expect tab.address() == address
}

table Door | id: Str         | title: Str {
  cupboard | "cupboard"      | "The Broom Cupboard"
  pantry   | "pantry"        | "The Pantry"
  ordered  | "three-small-5" | "Order No. 5"
}

type Step = visit(Door) | visit_bare | elsewhere(Door) | reload | back | forward

// Loading a page is slow, so a few long runs stand in for many short ones.
fn drawn_steps(seed: Int) -> List<Step> {
  var kinds: List<Step> = [:visit_bare, :reload, :back, :back, :back, :forward]
  for door in Door.all { kinds += [:visit(door), :elsewhere(door)] }
  var steps = kinds + kinds, rng = random.new(seed)
  rng.shuffle(edit steps)
  steps
}

// The model's history has a room for each step that the player took, and nothing else.
test "each step of the history keeps its room, and has that room's address" {
  set_time_limit(120s)
  steps = drawn_steps(each(0..4))
  tab = open_tab("/")
  var history: List<Door> = [:cupboard], at = 0, latest = Door.cupboard
  for step in steps {
    before = history[at]
    match step {
      // A browser takes a visit to the present address for a reload.
      :visit(door) if door == before => continue
      :visit(door) => {
        tab.visit("/?room={door.id}")
        history = history[..=at] + [door]
        at += 1
      }
      :visit_bare => {
        tab.visit("/")
        history = history[..=at] + [latest]
        at += 1
      }
      :elsewhere(door) => {
        other = open_tab("/?room={door.id}")
        wait_for(other, door.title)
        other.close()
      }
      :reload => tab.reload()
      :back if at > 0 => {
        tab.back()
        at -= 1
      }
      :forward if at + 1 < history.size => {
        tab.forward()
        at += 1
      }
      :back | :forward => continue
    }

    wait_for(tab, history[at].title)
    expect tab.address() == "/?room={history[at].id}"
    latest = if step is :elsewhere(door) { door } else { history[at] }
  }
}
