// The lemmas behind the size of a floor.
part of workshop

proof fn walling_takes_one(cells: [Cell], corner: Cell) {
  require cells.all_distinct(cell => cell) and cells.has(corner)
  claim cells.count(cell => cell != corner) == cells.size - 1
}

proof fn sinking_adds_one(cells: [Cell], pit: [Cell], next: Cell) {
  require cells.all_distinct(cell => cell) and cells.has(next) and not pit.has(next)
  claim cells.count(cell => (pit + [next]).has(cell)) == cells.count(cell => pit.has(cell)) + 1
}
