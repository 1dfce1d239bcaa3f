// Works out which room is wanted, and has it made if it isn't one of the house's.
import router
import ./address { Request, link_to }
import ./offers { Offer }
import ./saving
import ./workshop { Order }

pub var house = offers.check_house()

pub type Wanted = in_house(position: Int) | ordered(Order) | requested(Request)

// This is read just once, so that playing in another tab doesn't change the room in this one.
var room_left_open = saving.saved.value.latest

pub live wanted: Wanted = match address.room_id {
  some(id) => if Request.from_id(id) is some(request) { :requested(request) } else { room_of(id) }
  none => room_of(@room_left_open)
}

// An id that names no room gives the first.
fn room_of(id: Str) -> Wanted {
  if Order.from_id(id) is some(order) { return :ordered(order) }
  :in_house(@house.find_where(offer => offer.id == id) else 0)
}

live wanted_id: Text = match @wanted {
  :in_house(position) => @house[position].id
  :ordered(order) => order.id()
  :requested(request) => request.id()
}

// The latest room that was made to order.
var made: Offer? = none

// The wanted room. This is none while it's being chosen or made.
pub live offer: Offer? = match @wanted {
  :in_house(position) => @house[position]
  else => if @made?.id == @wanted_id { @made } else { none }
}

task make_room {
  restart on @wanted

  match @wanted {
    :in_house(_) => {}
    :ordered(order) => if @offer is none { @made = await offers.fill(order) }
    :requested(request) => {
      chosen = await offers.choose(request.style, request.scale)

      // The room's address replaces the request's, so that ordering is one step of the history.
      router.replace(link_to(chosen.id))
      @made = chosen
    }
  }
}

// The bare address follows the save, so it's no good to reload, to go back to or to share.
task name_room {
  run while address.room_id is none

  router.replace(link_to(@wanted_id))
}
