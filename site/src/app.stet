import ./house
import ./play { Play }
import ./room { Room }
import ./sketch

fn first_room() -> Room? {
  Room.check(try sketch.read(house.entries[0].drawing)) catch _ { none }
}

view Page() {
  entry = house.entries[0]
  label = play.Label { name: entry.name, place: "Room 1", remark: entry.remark }

  if first_room() is some(first) {
    <Play room={first} label={label}>"Exactly Two Carpets Deep"</Play>
  }
}
