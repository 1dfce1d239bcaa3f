import random
import ./carpet { Carpet, Cell }
import ./dye { Dye }
import ./helpers { sketched, three_ring }
import ./plan { Square }

test "a room that has to be woven is accepted" {
  ring = Room.check(sketched(three_ring))
  expect ring.depth() == 2 and not ring.is_sunken()
}

test "a room that can be solved layer by layer is refused" {
  expect Room.check(sketched("22 ## .. #. .#\n22 .. ## #. .#")) fails Flaw.single_layer
}

test "a single layer counts even if the solution has no trace of it" {
  // No carpets make one layer as they lie, but the second can be turned to fit round the first.
  expect Room.check(sketched("232 ##. .## .#. #.#\n323 #.. ..# ### ###")) fails Flaw.single_layer
}

test "a room that its own solution doesn't level is refused" {
  expect Room.check(sketched(three_ring.replace("222", "223"))) fails Flaw.unsolved
}

test "a room that's too large to check is refused" {
  expect Room.check(sketched("111111 ######\n".repeat(6))) fails Flaw.too_large
  expect Room.check(sketched("9" + " #".repeat(10))) fails Flaw.too_large
  expect Room.check(sketched("11111111 ####.... ....####")) fails Flaw.too_large
}

// Each of these has one layer, so `single_layer` shows that it got past the check of its size.
test "the limits are exactly 30 squares, 9 carpets and 7 squares across" {
  thirty = "111111 ######\n".repeat(5)
  expect Room.check(sketched(thirty)) fails Flaw.single_layer
  expect Room.check(sketched(thirty + "1..... #.....")) fails Flaw.too_large
  expect Room.check(sketched("9" + " #".repeat(9))) fails Flaw.single_layer
  expect Room.check(sketched("1111111 #######")) fails Flaw.single_layer
  expect Room.check(sketched("1 #\n".repeat(7))) fails Flaw.single_layer
  expect Room.check(sketched("1 # .\n".repeat(4) + "1 . #\n".repeat(4))) fails Flaw.too_large
}

// Every carpet of the fullest room has a dye of its own.
expect Dye.all.size >= max_carpets

// The model shares no geometry with the rules. It tries every carpet in every turn and position, or
// leaves it out, and takes squares off a list of those that are bare.
fn model_covers_once(bare: [Cell], shapes: [List<Cell>]) -> Bool {
  if bare.is_empty() { return true }
  var shape = shapes.first() else return false
  for _ in 0..4 {
    shape = shape.map(cell => Cell { x: 2 - cell.y, y: cell.x })
    for shift in 0..25 {
      moved = shape.map(cell => Cell { x: cell.x + shift % 5 - 2, y: cell.y + shift / 5 - 2 })
      if moved.all(cell => bare.has(cell))
          and model_covers_once(bare.filter(cell => not moved.has(cell)), shapes[1..]) {
        return true
      }
    }
  }

  model_covers_once(bare, shapes[1..])
}

// The cells of a three by three grid that these bits pick.
fn picked(bits: Int) -> List<Cell> {
  List
    .filled_by(9, at => Cell { x: at % 3, y: at / 3 })
    .filter(it => (bits >> (it.y * 3 + it.x)) % 2 == 1)
}

test "the check for a single layer agrees with trying everything" {
  var rng = random.new(1), found = 0
  for _ in 0..400 {
    floor = picked(rng.below(512) | rng.below(512))
    var shapes = List<List<Cell>>(), carpets = List<Carpet>()
    while shapes.size < 4 {
      shape = picked(rng.below(512))
      carpets.push(Carpet.cut(shape) else continue)
      shapes.push(shape)
    }

    plan = Plan { squares: floor.map(cell => Square { cell, depth: 2 }), carpets }
    expected = model_covers_once(floor, shapes)
    expect (find_single_layer(plan) is not none) == expected
    if expected { found += 1 }
  }

  // Both answers come up often enough for the comparison to mean something.
  expect 40 < found < 360
}
