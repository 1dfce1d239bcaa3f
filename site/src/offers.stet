// The rooms that the page offers. Each has been through `Room.check`, in the player's own browser.
import ./carpet { Carpet, Cell, Pose }
import ./game { Game }
import ./house
import ./places
import ./plan { Plan }
import ./room { Room }
import ./sketch
import ./workshop { Order, Scale, Style }

part proofs/offers

// `id` is for the address and for saving. `heading` says where the room comes in the game, and
// `remark` is what the seller says about it.
pub data Offer { key id: Text, name: Text, heading: Text, remark: Text, room: Room }

// A room that failed its check would be left out.
pub fn check_house() -> List<Offer> {
  var offers = List<Offer>()
  for entry in house.entries {
    drawn = sketch.read(entry.drawing) else continue
    checked = Room.check(drawn) catch _ { continue }
    heading = "Room {offers.size + 1}"
    offers.push(Offer {
      id: entry.id,
      name: entry.name,
      heading,
      remark: entry.remark,
      room: checked,
    })
  }

  offers
}

// This rests now and then, so that the page stays awake while it works.
pub fn fill(order: Order) -> Offer {
  claim result.id == order.id()
  claim is_room_of(order, result.room)

  var count = 0
  loop {
    if workshop.attempt(order, count) is some(made) {
      remark = "Cut to measure this minute. To challenge a friend, send them this page's address."
      return Offer {
        id: order.id(),
        name: order.name(),
        heading: "Made to measure",
        remark,
        room: made,
      }
    }

    count += 1
    if count % 20 == 0 { await sleep(1ms) }
  }
}

// Fills orders by chance until one isn't a giveaway. The workshop can't turn those down itself,
// since that would change the rooms that links and saves already name.
pub fn choose(style: Style, scale: Scale) -> Offer {
  claim every carpet in 0..result.room.plan.carpets.size {
    places.places(Game(result.room), carpet).size >= 2
  }

  // So the player always has a real choice, however the places are counted.
  claim every carpet in result.room.plan.carpets { can_lie_two_ways(result.room.plan, carpet) }

  claim workshop.is_of_kind(result.room.plan, style, scale)
  claim any order: Order {
    order.style == style
      and order.scale == scale
      and result.id == order.id()
      and is_room_of(order, result.room)
  }

  loop {
    offer = await fill(Order { style, scale, number: 1 + Random.below(999_999) })
    if not is_giveaway(offer.room) { return offer }

    // An order that's filled quickly never rests, and there may be many of those in a row.
    await sleep(1ms)
  }
}

// Some carpet has just one place on the bare floor, so laying it takes no thought. None can have
// fewer, since the room has a solution.
fn is_giveaway(room: Room) -> Bool {
  claim result
    == any carpet in 0..room.plan.carpets.size { places.places(Game(room), carpet).size < 2 }
  claim if not result {
    every carpet in room.plan.carpets { can_lie_two_ways(room.plan, carpet) }
  }

  bare = Game(room)
  for carpet in 0..room.plan.carpets.size {
    if places.places(bare, carpet).size < 2 { return true }
    proof two_places_are_a_choice(bare, carpet)
  }

  false
}

// The room is the first that the workshop can make for this order, and depends on nothing else.
spec fn is_room_of(order: Order, room: Room) -> Bool {
  any count: Int {
    count >= 0
      and workshop.attempt(order, count) == room
      and every earlier in 0..count { workshop.attempt(order, earlier) is none }
  }
}

spec fn can_lie_two_ways(plan: Plan, carpet: Carpet) -> Bool {
  any first: Pose {
    any second: Pose {
      plan.fits(carpet, first)
        and plan.fits(carpet, second)
        and any cell: Cell { carpet.covers(first, cell) != carpet.covers(second, cell) }
    }
  }
}
