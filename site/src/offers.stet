// The rooms that the page offers. Each has been through `Room.check`, in the player's own browser.
import ./game { Game }
import ./house
import ./places
import ./room { Room }
import ./sketch
import ./workshop { Order, Scale, Style }

// `id` is for the address and for saving. `place` says where the room comes in the game, and
// `remark` is what the seller says about it.
pub data Offer { key id: Text, name: Text, place: Text, remark: Text, room: Room }

// A room that failed its check would be left out.
pub fn check_house() -> List<Offer> {
  var offers = List<Offer>()
  for entry in house.entries {
    drawn = sketch.read(entry.drawing) else continue
    checked = Room.check(drawn) catch _ { continue }
    place = "Room {offers.size + 1}"
    offers.push(Offer {
      id: entry.id,
      name: entry.name,
      place,
      remark: entry.remark,
      room: checked,
    })
  }

  offers
}

// This rests now and then, so that the page stays awake while it works.
pub fn fill(order: Order) -> Offer {
  claim result.id == order.id()

  // The room is the first that the workshop can make for this order, and depends on nothing else.
  claim any count: Int {
    count >= 0
      and workshop.attempt(order, count) == result.room
      and every earlier in 0..count { workshop.attempt(order, earlier) is none }
  }

  var count = 0
  loop {
    if workshop.attempt(order, count) is some(made) {
      remark = "Cut to measure this minute. To challenge a friend, send them this page's address."
      return Offer {
        id: order.id(),
        name: order.name(),
        place: "Made to measure",
        remark,
        room: made,
      }
    }

    count += 1
    if count % 20 == 0 { await sleep(1ms) }
  }
}

// Fills orders by chance until one isn't a giveaway. The workshop can't turn those down itself,
// since that would change the rooms that links and saves already name.
pub fn choose(style: Style, scale: Scale) -> Offer {
  loop {
    offer = await fill(Order { style, scale, number: 1 + Random.below(999_999) })
    if not is_giveaway(offer.room) { return offer }

    // An order that's filled quickly never rests, and there may be many of those in a row.
    await sleep(1ms)
  }
}

// Some carpet has just one place on the bare floor, so laying it takes no thought.
fn is_giveaway(room: Room) -> Bool { places.counts(Game(room)).has(1) }
