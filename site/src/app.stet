// Chooses the room by the address, and keeps the player's progress.
import icons { Icon }
import router
import site
import storage
import ./game { Game }
import ./offers { Offer }
import ./play { Play }
import ./progress { Progress }
import ./rooms { Rooms }

const config = site.Config { base: "./" }

var house = offers.check_house()
live saved = storage.slot("carpets", Progress {})

// This is read just once, so that playing in another tab doesn't change the room in this one.
var room_left_open = @saved.value.latest
live wanted = router.query("room") else @room_left_open
live position = @house.find_where(offer => offer.id == @wanted) else 0
live offer = @house[@position]

var is_choosing = false

fn save(id: Text, game: Game) { @saved.change(it => it.record(id, game)) }

view Page() {
  id = @offer.id

  <title>"{@offer.name} · Exactly Two Carpets Deep"</title>
  <Play key={id} offer={@offer} start={@saved.value.game(@offer)} on.change={save(id, value)}>
    view bar() { <Bar/> }
    view onward() { <Onward/> }
  </Play>
}

view Bar() {
  solved = @house.count(offer => @saved.value.is_solved(offer.id))

  <header class="top">
    <p class="name"><Logo/><span>"Exactly Two Carpets Deep"</span></p>
    <button aria-label="Rooms" on.click={@is_choosing = true}>
      <Icon name={icons.door_open}/>
      <span class="wide-only">"Rooms"</span>
      <small>"{solved}/{@house.size}"</small>
    </button>
  </header>
  if @is_choosing {
    <Rooms
      offers={@house}
      progress={@saved.value}
      current={@offer.id}
      on.close={@is_choosing = false}
    />
  }
}

view Logo() {
  <svg viewBox="0 0 30 30" width="28" height="28" aria-hidden="true">
    <path d="M1 1h19v19h-19z" fill="#c22f38"/>
    <path d="M10 10h19v19h-19z" fill="#3557b7"/>
    <path d="M10 10h10v10h-10z" fill="#eeb02a"/>
  </svg>
}

// Where to go after a win.
view Onward() {
  if @house.get(@position + 1) is some(next) {
    <a class="button onward" href="?room={next.id}">"Next room"<Icon name={icons.arrow_right}/></a>
  } else {
    <button class="onward" on.click={@is_choosing = true}>"More rooms"</button>
  }
}
