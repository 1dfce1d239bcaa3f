const patience = 5000

fn filled(order: Order) -> (Room, Int) {
  for count in 0..patience {
    if attempt(order, count) is some(made) { return (made, count) }
  }

  panic("the order was never filled")
}

test "every kind of order is filled as it was asked for" {
  for style in Style.all {
    for scale in Scale.all {
      for number in [1, 2, 999_999] {
        (made, _) = filled(Order { style, scale, number })
        expect made.plan.carpets.size == blueprint(style, scale).carpets
        expect made.depth() == (if style == :three { 3 } else { 2 })
        expect made.is_sunken() == (style == :sunken)
      }
    }
  }
}

test "any order is filled, with carpets that fit the stock" (order: Order) {
  for carpet in filled(order).0.plan.carpets {
    box = bounds(carpet.outline(:north))
    expect box.width <= 4 and box.height <= 4
  }
}

test "an order always gives the same room, and another number gives another" {
  order = Order { style: :two, scale: :medium, number: 7 }
  expect filled(order).0.plan == filled(order).0.plan
  expect filled(order).0.plan != filled(Order { ..order, number: 8 }).0.plan
}

test "an order is read back from its id" (order: Order) {
  expect Order.from_id(order.id()) == order
}

expect Order.from_id("sunken-large-999999")
  == Order { style: :sunken, scale: :large, number: 999_999 }

expect Order.from_id(each("", "pantry", "two-small", "two-small-0", "two-huge-1", "two-small-1-1"))
  is none

test "a sunken floor can't be made an ordinary one by plugging the hollow" {
  for number in 1..=20 {
    (made, _) = filled(Order { style: :sunken, scale: :medium, number })
    hollow = made.plan.squares.filter(square => square.depth == 3)
    expect hollow.size == 4 and find_single_layer(Plan { ..made.plan, squares: hollow }) is none
  }
}
