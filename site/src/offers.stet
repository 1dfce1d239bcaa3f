// The rooms that the page offers. Each has been through `Room.check`, in the player's own browser.
import ./house
import ./room { Room }
import ./sketch
import ./workshop { Order }

// `id` is for the address and for saving. `place` says where the room comes in the game, and
// `remark` is what the seller says about it.
pub data Offer { key id: Text, name: Text, place: Text, remark: Text, room: Room }

// A room that failed its check would be left out.
pub fn check_house() -> List<Offer> {
  var offers = List<Offer>()
  for entry in house.entries {
    drawn = sketch.read(entry.drawing) else continue
    checked = Room.check(drawn) catch _ { continue }
    place = "Room {offers.size + 1}"
    offers.push(Offer {
      id: entry.id,
      name: entry.name,
      place,
      remark: entry.remark,
      room: checked,
    })
  }

  offers
}

// This rests now and then, so that the page stays awake while it works.
pub fn fill(order: Order) -> Offer {
  claim result.id == order.id()

  // The room is the first that the workshop can make for this order, and depends on nothing else.
  claim any count: Int {
    count >= 0
      and workshop.attempt(order, count) == result.room
      and every earlier in 0..count { workshop.attempt(order, earlier) is none }
  }

  var count = 0
  loop {
    if workshop.attempt(order, count) is some(made) {
      remark = "Cut to measure this minute. To challenge a friend, send them this page's address."
      return Offer {
        id: order.id(),
        name: order.name(),
        place: "Made to measure",
        remark,
        room: made,
      }
    }

    count += 1
    if count % 20 == 0 { await sleep(1ms) }
  }
}
