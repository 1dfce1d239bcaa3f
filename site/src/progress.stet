// What's remembered between visits.
import json { Json }
import ./game { Game, Laid }
import ./offers { Offer }
import ./workshop { Order }

pub data Visit { laid: List<Laid> = [], is_solved: Bool = false }
pub Visit is Json

// `latest` is the id of the room that was open last. Other files can't write these fields, so
// `record` is the only way to change them.
pub type Progress { visits: Map<Text, Visit> = Map(), pub readonly latest: Text = "" }
  // Nothing takes a room's mark away.
  claim every method {
    every id: Text {
      if old @is_solved(id) { @is_solved(id) }
    }
  }

pub Progress is Json

pub fn Progress.new() -> Progress {
  claim every id: Text { not result.is_solved(id) }

  Progress {}
}

pub fn Progress.is_solved(self, id: Str) -> Bool { @visits.get(id)?.is_solved else false }

pub fn Progress.laid_in(self, id: Str) -> List<Laid> {
  visit = @visits.get(id) else return []
  visit.laid
}

pub fn Progress.game(self, offer: Offer) -> Game { Game.resume(offer.room, @laid_in(offer.id)) }

// The orders that have a carpet down and have never been won. This fills none of them, which would
// take too long.
pub fn Progress.unfinished_orders(self) -> List<Order> {
  claim every order: Order { result.has(order) == @is_unfinished(order.id()) }

  // Each comes once, by floor, then by size and then by number.
  claim every later in 0..result.size {
    every earlier in 0..later { comes_before(result[earlier], result[later]) }
  }

  var orders = List<Order>()
  for id, visit in @visits {
    invariant every order: Order {
      orders.has(order) == (@is_unfinished(order.id()) and not _rest.has(order.id()))
    }

    invariant every later in 0..orders.size {
      every earlier in 0..later { orders[earlier] != orders[later] }
    }

    order = Order.from_id(id) else continue

    // "two-small-05" reads as an order, but isn't where that order's floor is saved.
    if order.id() == id and not visit.laid.is_empty() and not visit.is_solved { orders.push(order) }
  }

  orders.sorted_by(order => (Int(order.style), Int(order.scale), order.number))
}

spec fn Progress.is_unfinished(self, id: Str) -> Bool {
  not @laid_in(id).is_empty() and not @is_solved(id)
}

spec fn comes_before(first: Order, second: Order) -> Bool {
  if first.style != second.style { return Int(first.style) < Int(second.style) }
  if first.scale != second.scale { return Int(first.scale) < Int(second.scale) }
  first.number < second.number
}

// `seen` is the floor that the game was played from, as `laid_in` gave it. Only a win marks a room
// as solved, and nothing takes the mark away.
pub fn Progress.record(edit self, id: Str, seen: [Laid], game: Game) {
  spec is_up_to_date = old @laid_in(id) == seen
  claim @is_solved(id) == (old @is_solved(id) or game.is_won())
  claim every other: Text {
    other == id or @visits.get(other) == (old @visits).get(other)
  }

  claim @latest == id

  // A floor that the player hasn't seen is never replaced.
  claim @laid_in(id) == if is_up_to_date { game.laid() } else { old @laid_in(id) }
  claim every offer: Offer {
    if is_up_to_date and offer.id == id and offer.room == game.room {
      @game(offer).layout == game.layout and @game(offer).tacks == game.tacks
    }
  }

  laid = if @laid_in(id) == seen { game.laid() } else { @laid_in(id) }
  @visits[id] = Visit { laid, is_solved: @is_solved(id) or game.is_won() }
  @latest = id
}
