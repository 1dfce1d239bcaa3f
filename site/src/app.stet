// Puts the page together: the wanted room, the bar above it and the dialogs over it.
import icons { Icon }
import site
import ./address { link_to, order_room }
import ./help { Help }
import ./navigation
import ./play { Play }
import ./rooms { Rooms }
import ./saving { SaveNotices, save }
import ./top_bar { TopBar }

const config = site.Config { base: "./" }

claim never uses Storage.set except [save]

var is_choosing = false
var is_helping = false

view Page() {
  if navigation.offer is some(offer) {
    <title>"{offer.name} · Exactly Two Carpets Deep"</title>
    <Play
      key={offer.id}
      offer={offer}
      saved={saving.saved.value.game(offer)}
      on.change={save(offer.id, value)}
    >
      view bar() {
        <TopBar
          house={navigation.house}
          progress={saving.saved.value}
          on.help={@is_helping = true}
          on.rooms={@is_choosing = true}
        />
        <SaveNotices/>
      }
      view onward() { <Onward/> }
    </Play>

    // These are outside Play, which would take the pointer's events in them for moves.
    <Dialogs current={offer.id}/>
  } else {
    <main class="waiting dark">
      <SaveNotices/>
      <p role="status">"Cutting carpets, and checking for a single layer…"</p>
    </main>
  }
}

view Dialogs(current: Str) {
  if @is_helping {
    <Help first={navigation.house[0].room} on.close={@is_helping = false}/>
  }
  if @is_choosing {
    <Rooms
      offers={navigation.house}
      progress={saving.saved.value}
      current={current}
      on.close={@is_choosing = false}
    />
  }
}

// Where to go after a win.
view Onward() {
  if navigation.wanted is :ordered(order) {
    <button class="onward" on.click={order_room(order.style, order.scale)}>
      "Another like it"
    </button>
  } else if navigation.wanted is :in_house(at) and navigation.house.get(at + 1) is some(next) {
    <a class="button onward" href={link_to(next.id)}>"Next room"<Icon name={icons.arrow_right}/></a>
  } else {
    <button class="onward" on.click={@is_choosing = true}>"More rooms"</button>
  }
}
