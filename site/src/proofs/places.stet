// The lemmas behind the order of the places.
part of places

proof fn dictionary_order_is_total(a: [(Int, Int)], b: [(Int, Int)]) {
  claim a < b or b < a or a == b
  claim not (a < b and b < a)

  if a.size > 0 and b.size > 0 { dictionary_order_is_total(a[1..], b[1..]) }
}

proof fn dictionary_order_is_transitive(a: [(Int, Int)], b: [(Int, Int)], c: [(Int, Int)]) {
  claim if a < b and b < c { a < c }

  if a.size > 0 and b.size > 0 and c.size > 0 {
    dictionary_order_is_transitive(a[1..], b[1..], c[1..])
  }
}

proof fn places_can_be_sorted(all: [Place]) {
  claim is_strict_weak_order(all, (a, b) => a.squares < b.squares)
}

// Two poses that cover the same squares have one list, so the places never have them both.
pub proof fn the_same_squares_are_one_place(
  shape: Carpet,
  first: Pose,
  second: Pose,
  a: [(Int, Int)],
  b: [(Int, Int)],
) {
  require are_squares_of(a, shape, first) and are_squares_of(b, shape, second)
  claim (a == b) == every cell: Cell { shape.covers(first, cell) == shape.covers(second, cell) }

  if every cell: Cell { shape.covers(first, cell) == shape.covers(second, cell) } {
    prove every square in a {
      shape.covers(first, Cell { x: square.1, y: square.0 }) and b.has(square)
    }

    prove every square in b {
      shape.covers(second, Cell { x: square.1, y: square.0 }) and a.has(square)
    }

    same_members_sorted(a, b, (p, q) => p < q)
  }
}
