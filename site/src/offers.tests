// Links to orders have been shared, and games in them saved. So if a test here fails, undo the
// change to the workshop, or give its new rooms new addresses. Don't bring the records up to date.
import codec
import sha256
import ./helpers { drawing_of }

const first_orders: Str = embed "golden/orders.txt"

fn room_at(id: Str) -> Room {
  (await fill(Order.from_id(id) else panic("not an order"))).room
}

fn drawn(made: Room) -> Text { drawing_of(made.plan, made.solution) }

test "the first order of each kind gives the room that it always has" {
  ids = Style.all.flat_map(style => Scale.all.map(scale => Order { style, scale, number: 1 }.id()))
  expect ids.map(id => "{id}\n{drawn(await room_at(id))}\n").join("\n") == first_orders
}

// Sums up fifty orders, from number 1 to 999,993. A filter or a weight that has changed may only
// show in one order of many.
fn fingerprint(kind: Str) -> Text {
  drawings = List.filled_by(50, at => drawn(await room_at("{kind}-{1 + at * 20_408}")))
  codec.hex(sha256.sha256(drawings.join("\n\n"))[..8])
}

test "orders from all over the range give the rooms that they always have" {
  expect await fingerprint("two-small") == "ebb6e58c922314ab"
  expect await fingerprint("two-medium") == "56ae1a7b324fb364"
  expect await fingerprint("two-large") == "105c9a7b77cd111a"
  expect await fingerprint("three-small") == "d7ca9a2f8e7d53e6"
  expect await fingerprint("three-medium") == "4a90eaf3b424093a"
  expect await fingerprint("three-large") == "f0ab6d62a8acbcd4"
  expect await fingerprint("sunken-small") == "10b4b1a48a2e99e9"
  expect await fingerprint("sunken-medium") == "de4f419f71105a8d"
  expect await fingerprint("sunken-large") == "892233fa09293015"
}
