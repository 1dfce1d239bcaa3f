import ./house
import ./play { Play }
import ./room { Room }
import ./sketch

fn first_room() -> Room? {
  Room.check(try sketch.read(house.entries[0].drawing)) catch _ { none }
}

view Page() {
  if first_room() is some(first) { <Play room={first} name={house.entries[0].name}/> }
}
