// Chooses the room by the address, and keeps the player's progress.
import icons { Icon }
import router
import site
import ./help { Help }
import ./offers { Offer }
import ./ordering { Request, order_room }
import ./play { Play }
import ./rooms { Rooms }
import ./saving { SaveNotices, save }
import ./workshop { Order }

const config = site.Config { base: "./" }

claim never uses Storage.set except [save]

var house = offers.check_house()

// This is read just once, so that playing in another tab doesn't change the room in this one.
var room_left_open = saving.progress.latest
live wanted = router.query("room") else @room_left_open
live position = @house.find_where(offer => offer.id == @wanted) else 0
live order = Order.from_id(@wanted)
live request = Request.from_id(router.query("room") else "")

var made: Offer? = none

task fill_order {
  restart on @order

  if @order is some(order) and @made?.id != order.id() { @made = await offers.fill(order) }
}

// The room's address replaces the request's, so that ordering is one step of the history.
task answer_request {
  restart on @request

  asked = @request else return
  chosen = await offers.choose(asked.style, asked.scale)
  router.replace("?room={chosen.id}")
  @made = chosen
}

// The bare address follows the save, so it's no good to reload, to go back to or to share.
task name_room {
  run while router.query("room") is none

  router.replace("?room={@order?.id() else @house[@position].id}")
}

// This is none while a room is being chosen, or an order filled.
live offer: Offer? = match @order {
  some(order) => if @made?.id == order.id() { @made } else { none }
  none => if @request is none { @house[@position] } else { none }
}

var is_choosing = false
var is_helping = false

view Page() {
  if @offer is some(offer) {
    <title>"{offer.name} · Exactly Two Carpets Deep"</title>
    <Play
      key={offer.id}
      offer={offer}
      saved={saving.progress.game(offer)}
      on.change={save(offer.id, value)}
    >
      view bar() {
        <Bar/>
        <SaveNotices/>
      }
      view onward() { <Onward/> }
    </Play>

    // These are outside Play, which would take the pointer's events in them for moves.
    <Dialogs current={offer.id}/>
  } else {
    <main class="waiting dark">
      <SaveNotices/>
      <p role="status">"Cutting carpets, and checking for a single layer…"</p>
    </main>
  }
}

view Bar() {
  solved = @house.count(offer => saving.progress.is_solved(offer.id))

  <header class="top">
    <p class="name">
      <img src="./icon.svg" alt="" width="28" height="28"/><span>"Exactly Two Carpets Deep"</span>
    </p>
    <button aria-label="How to play" on.click={@is_helping = true}>
      <Icon name={icons.circle_question_mark}/>
      <span class="wide-only">"How to play"</span>
    </button>
    <button aria-label="Rooms" on.click={@is_choosing = true}>
      <Icon name={icons.door_open}/>
      <span class="wide-only">"Rooms"</span>
      <small>"{solved}/{@house.size}"</small>
    </button>
  </header>
}

view Dialogs(current: Str) {
  if @is_helping {
    <Help first={@house[0].room} on.close={@is_helping = false}/>
  }
  if @is_choosing {
    <Rooms
      offers={@house}
      progress={saving.progress}
      current={current}
      on.close={@is_choosing = false}
    />
  }
}

// Where to go after a win.
view Onward() {
  if @order is some(order) {
    <button class="onward" on.click={order_room(order.style, order.scale)}>
      "Another like it"
    </button>
  } else if @house.get(@position + 1) is some(next) {
    <a class="button onward" href="?room={next.id}">"Next room"<Icon name={icons.arrow_right}/></a>
  } else {
    <button class="onward" on.click={@is_choosing = true}>"More rooms"</button>
  }
}
