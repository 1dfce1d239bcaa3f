import ./carpet { Turn, bounds }
import ./helpers { sketched }
import ./room { Room }
import ./workshop { max_carpet_span }

test "every room of the house passes its check, and its carpets fit the stock" {
  expect entries.size == 20
  for entry in entries {
    for carpet in Room.check(sketched(entry.drawing)).plan.carpets {
      box = bounds(carpet.outline(Turn.north))
      expect max(box.width, box.height) <= max_carpet_span
    }
  }
}

test "the chapters go from two layers to three, and then to sunken floors" {
  for index, chapter in chapters {
    for entry in chapter.entries {
      checked = Room.check(sketched(entry.drawing))
      expect checked.depth() == (if index == 2 { 3 } else { 2 })
      expect checked.is_sunken() == (index == 3)
    }
  }
}

expect Set.of(entries.map(entry => entry.id)).size == entries.size
