// Which rooms Make a room and Another like it bring.
import ./game { Game }
import ./helpers { drawing_of }
import ./offers
import ./places { plain_places }

// The squares, the sunken ones among them and the carpets, as each kind has always had them.
table measures(style: Style, scale: Scale) -> (Int, Int, Int) {
  :two    | :small  => (11, 0, 4)
  :two    | :medium => (16, 0, 6)
  :two    | :large  => (22, 0, 8)
  :three  | :small  => (10, 0, 5)
  :three  | :medium => (11, 0, 6)
  :three  | :large  => (15, 0, 8)
  :sunken | :small  => (10, 3, 4)
  :sunken | :medium => (14, 4, 6)
  :sunken | :large  => (19, 5, 8)
}

test "a chosen room is of its kind, is no giveaway, and is the one that its address gives" {
  (style, scale) = (each(Style.all), each(Scale.all))
  for _ in 0..20 {
    offer = await offers.choose(style, scale)
    plan = offer.room.plan
    depth = if style == :three { 3 } else { 2 }
    sunken = plan.squares.count(square => square.depth == depth + 1)
    expect (plan.squares.size, sunken, plan.carpets.size) == measures(style, scale)
    expect plan.squares.count(square => square.depth == depth) == plan.squares.size - sunken
    for carpet in 0..plan.carpets.size { expect plain_places(Game(offer.room), carpet).size >= 2 }

    order = Order.from_id(offer.id) else panic("not an order")
    expect (order.style, order.scale) == (style, scale) and await offers.fill(order) == offer
  }
}

test "the kind with the most giveaways still has many rooms, and two places are enough" {
  var drawings = Set<Text>(), choices = List<Int>()
  for _ in 0..100 {
    made = (await offers.choose(:three, :small)).room
    drawings.add(drawing_of(made.plan, made.solution))
    for carpet in 0..made.plan.carpets.size { choices.push(plain_places(Game(made), carpet).size) }
  }

  expect drawings.size >= 95 and choices.min() == 2
}
