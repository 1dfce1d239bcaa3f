import ./floor { Floor, frame }
import ./game { Game }
import ./house
import ./room { Room }
import ./rug { Textures }
import ./sketch

fn first_room() -> Room? {
  Room.check(try sketch.read(house.entries[0].drawing)) catch _ { none }
}

view Page() {
  <main class="dark flow">
    <Textures/>
    if first_room() is some(first) {
      <svg viewBox={frame(first).view_box()} role="img" aria-label="The floor">
        <Floor game={Game(first)}/>
      </svg>
    }
  </main>
}
