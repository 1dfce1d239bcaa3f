// Rooms that are made to order, and which ones Make a room and Another like it bring.
import json { Json }
import test_tabs { BrowserTab, becomes_true, css, open_tab, wait }
import ./game { Game }
import ./helpers { drawing_of }
import ./offers
import ./places { plain_places }
import ./player { counts, floor, follow_hints, press_all, wait_for }
import ./progress { Visit }
import ./shapes { filled }
import ./speech { describe }
import ./workshop { Order }

// The squares, the sunken ones among them and the carpets, as each kind has always had them.
table measures(style: Style, scale: Scale) -> (Int, Int, Int) {
  :two    | :small  => (11, 0, 4)
  :two    | :medium => (16, 0, 6)
  :two    | :large  => (22, 0, 8)
  :three  | :small  => (10, 0, 5)
  :three  | :medium => (11, 0, 6)
  :three  | :large  => (15, 0, 8)
  :sunken | :small  => (10, 3, 4)
  :sunken | :medium => (14, 4, 6)
  :sunken | :large  => (19, 5, 8)
}

test "a chosen room is of its kind, is no giveaway, and is the one that its address gives" {
  (style, scale) = (each(Style.all), each(Scale.all))
  for _ in 0..20 {
    offer = await offers.choose(style, scale)
    plan = offer.room.plan
    depth = if style == :three { 3 } else { 2 }
    sunken = plan.squares.count(square => square.depth == depth + 1)
    expect (plan.squares.size, sunken, plan.carpets.size) == measures(style, scale)
    expect plan.squares.count(square => square.depth == depth) == plan.squares.size - sunken
    for carpet in 0..plan.carpets.size { expect plain_places(Game(offer.room), carpet).size >= 2 }

    order = Order.from_id(offer.id) else panic("not an order")
    expect (order.style, order.scale) == (style, scale) and await offers.fill(order) == offer
  }
}

test "the kind with the most giveaways still has many rooms, and two places are enough" {
  var drawings = Set<Text>(), choices = List<Int>()
  for _ in 0..100 {
    made = (await offers.choose(:three, :small)).room
    drawings.add(drawing_of(made.plan, made.solution))
    for carpet in 0..made.plan.carpets.size { choices.push(plain_places(Game(made), carpet).size) }
  }

  expect drawings.size >= 95 and choices.min() == 2
}

test "a room is made to order, and its address gives a friend the same one" with test_tabs {
  tab = open_tab("/")
  tab.click("Rooms")
  tab.type("Floor", "Three deep")
  tab.type("Size", "Small")
  tab.click("Make a room")
  expect becomes_true(5s, () => tab.is_visible("Made to measure · Exactly 3 deep"))
  expect tab.count(css(".stock-box")) == 5 and tab.count(css("dialog")) == 0

  friend = open_tab(tab.address(), browser: "friend")
  expect becomes_true(5s, () => friend.is_visible("Made to measure · Exactly 3 deep"))
  for number in 1..=5 {
    shape = css(".stock-box:nth-child({number}) .rug > :first-child")
    expect friend.attribute(shape, "d") == tab.attribute(shape, "d")
  }

  tab.back()
  expect tab.texts(css("h1")) == ["The Broom Cupboard"]
}

// The records in offers.tests are checked on native code, and the page runs as JavaScript.
test "the page makes the same room from an address as the records have" with test_tabs {
  asked = Order { style: each(Style.all), scale: each(Scale.all), number: 1 }
  recorded = (await offers.fill(asked)).room
  tab = open_tab("/?room={asked.id()}")
  wait_for(tab, "Order No. 1")
  expect tab.name_of(floor()) == describe(Game(recorded))
  for index, carpet in recorded.plan.carpets {
    shape = css(".stock-box:nth-child({index + 1}) .rug > :first-child")
    expect tab.attribute(shape, "d") == filled(carpet.outline(:north))
  }
}

test "winning an order leads to another, and isn't counted among the house's rooms" with test_tabs {
  tab = open_tab("/?room=three-small-5")
  expect becomes_true(5s, () => tab.is_visible("Order No. 5"))
  follow_hints(tab)
  expect tab.texts(css(".top small")) == ["0/20"]
  tab.click("Another like it")
  expect becomes_true(5s, () => tab.is_visible("Clear") and tab.is_disabled("Clear"))
  expect tab.address().contains("three-small-") and not tab.is_visible("Order No. 5")
}

test "another like it has the same floor and size" with test_tabs {
  tab = open_tab("/?room=sunken-medium-1")
  wait_for(tab, "Order No. 1")
  follow_hints(tab)
  tab.click("Another like it")
  expect tab.address().starts_with("/?room=sunken-medium-")
}

test "one order is never shown at another's address while that's being filled" with test_tabs {
  // This order takes many tries, so the page has to wait for it.
  tab = open_tab("/?room=three-small-5")
  wait_for(tab, "Order No. 5")
  tab.click("Rooms")
  tab.click("Make a room")
  expect becomes_true(5s, () => tab.is_visible("Made to measure · Exactly 2 deep"))
  always(
    () => not (tab.address() == "/?room=three-small-5" and tab.count(css(".stock-box")) == 6),
    () => {
      tab.back()
      wait_for(tab, "Order No. 5")
    },
  )
}

fn press_make(tab: BrowserTab, style: Style, scale: Scale) {
  tab.click("Rooms")
  tab.type("Floor", style.label)
  tab.type("Size", scale.label)
  tab.click("Make a room")
}

fn is_waiting(tab: BrowserTab) -> Bool { tab.count(css(".waiting")) == 1 }

fn shows_giveaway(tab: BrowserTab) -> Bool { tab.texts(css(".places")).has("1") }

// Waits for a bare room of this kind, in which every count is 2 or more.
fn expect_room(tab: BrowserTab, style: Style, scale: Scale) {
  expect becomes_true(5s, () => not is_waiting(tab))
  (squares, sunken, carpets) = measures(style, scale)
  goal = match style {
    :two => "Exactly 2 deep"
    :three => "Exactly 3 deep"
    :sunken => "A level top, 2 to 3 deep"
  }

  expect tab.texts(css("hgroup p")) == ["Made to measure · {goal}"]
  expect tab.count(css("#floor .square")) == squares
  expect tab.count(css("#floor .missing")) == squares * Int(style.depth) + sunken
  shown = tab.texts(css(".places")).map(count => count.to_int() else panic("not a count"))
  expect shown.size == carpets and shown.all(count => count >= 2)

  number = tab.texts(css("h1"))[0].strip_prefix("Order No. ") else panic("not an order")
  expect tab.address() == "/?room={style.name}-{scale.name}-{number}"
}

fn shapes_in_stock(tab: BrowserTab) -> List<Text?> {
  List.filled_by(
    tab.count(css(".stock-box")),
    at => tab.attribute(css(".stock-box:nth-child({at + 1}) .rug > :first-child"), "d"),
  )
}

test "thirty small rooms that are three deep differ, and no giveaway flashes past" with test_tabs {
  set_time_limit(120s)
  tab = open_tab("/")
  var stocks = Set<List<Text?>>()
  always(
    () => not shows_giveaway(tab),
    () => {
      for _ in 0..30 {
        press_make(tab, :three, :small)
        expect_room(tab, :three, :small)
        stocks.add(shapes_in_stock(tab).sorted_by(shape => shape else ""))
      }
    },
  )

  expect stocks.size >= 10
}

test "the other kinds that had many giveaways bring none" with test_tabs {
  set_time_limit(120s)
  kinds: List<(Style, Scale)> = [(:sunken, :small), (:three, :medium), (:two, :small)]
  (style, scale) = each(kinds)
  tab = open_tab("/")
  for _ in 0..10 {
    press_make(tab, style, scale)
    expect_room(tab, style, scale)
  }
}

test "the larger kinds bring no giveaway either, and the hints win them" with test_tabs {
  set_time_limit(120s)
  kinds: List<(Style, Scale)> = [
    (:two, :medium), (:two, :large), (:three, :large), (:sunken, :medium), (:sunken, :large),
  ]
  (style, scale) = each(kinds)
  tab = open_tab("/")
  press_make(tab, style, scale)
  expect_room(tab, style, scale)
  follow_hints(tab)
  expect tab.is_visible("Another like it")
}

test "Another like it brings no giveaway, win after win" with test_tabs {
  set_time_limit(480s)
  tab = open_tab("/")
  press_make(tab, :three, :small)
  expect_room(tab, :three, :small)
  for _ in 0..10 {
    follow_hints(tab)
    tab.click("Another like it")
    expect_room(tab, :three, :small)
  }
}

fn saved_ids(tab: BrowserTab) -> List<Text> {
  json.decode<Save>(tab.stored(:local, "carpets") else panic("nothing saved")).visits.keys()
}

data Save { visits: Map<Text, Visit> }
Save is Json

test "an order is one step of the history, and the rooms turned down leave no trace"
    with test_tabs {
  set_time_limit(120s)
  tab = open_tab("/")
  var ids: List<Text> = ["cupboard"]
  for _ in 0..5 {
    press_make(tab, :three, :small)
    expect_room(tab, :three, :small)
    address = tab.address()
    ids.push(address.strip_prefix("/?room=") else panic("not a room"))
    tab.back()
    expect tab.texts(css("h1")) == ["The Broom Cupboard"] and tab.address() == "/?room=cupboard"
    tab.forward()
    expect_room(tab, :three, :small)
    expect tab.address() == address
    tab.back()
  }

  tab.click("Rooms")
  expect tab.is_visible("Make a room") and tab.count(css(".orders")) == 0
  expect saved_ids(tab) == ids
}

// A room may come at once, so this orders until one doesn't.
fn catch_waiting(tab: BrowserTab) {
  for _ in 0..20 {
    press_make(tab, :three, :small)
    if is_waiting(tab) { return }
    tab.back()
  }

  panic("the page never rested")
}

test "Back gives up the wait, and no room comes afterward" with test_tabs {
  tab = open_tab("/")
  catch_waiting(tab)
  tab.back()
  wait(5s)
  expect tab.texts(css("h1")) == ["The Broom Cupboard"] and tab.address() == "/?room=cupboard"

  tab.forward()
  expect_room(tab, :three, :small)
}

test "a reload goes on with the wait, and adds no step to the history" with test_tabs {
  tab = open_tab("/")
  catch_waiting(tab)
  expect tab.address() == "/?room=three-small-new"
  tab.reload()
  expect_room(tab, :three, :small)
  tab.back()
  expect tab.texts(css("h1")) == ["The Broom Cupboard"]
}

test "two places are enough, and counts may still fall to 1 or 0" with test_tabs {
  tab = open_tab("/?room=two-small-3")
  wait_for(tab, "Order No. 3")
  expect counts(tab) == "6 2 5 6"
  press_all(tab, "1 n 2 n")
  expect counts(tab) == "- - 0 1"
}

test "the house keeps its forced first moves" with test_tabs {
  expect counts(open_tab("/?room=nook")) == "3 1 3 1 3"
  expect counts(open_tab("/?room=attic")) == "4 2 1 8 2"
  expect counts(open_tab("/?room=nursery")) == "2 3 6 5 1 2"
}

test "a link to a giveaway still opens it" with test_tabs {
  tab = open_tab("/?room=three-small-1")
  wait_for(tab, "Order No. 1")
  expect shows_giveaway(tab) and counts(tab) == "4 1 1 8 2"
  expect tab.address() == "/?room=three-small-1"
}
