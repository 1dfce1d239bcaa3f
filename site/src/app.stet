import ./house
import ./play { Play }
import ./room { Room }
import ./rug { Textures }
import ./sketch

fn first_room() -> Room? {
  Room.check(try sketch.read(house.entries[0].drawing)) catch _ { none }
}

view Page() {
  <div class="dark">
    <Textures/>
    if first_room() is some(first) { <Play room={first} name={house.entries[0].name}/> }
  </div>
}
