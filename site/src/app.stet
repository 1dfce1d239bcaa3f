// Chooses the room by the address, and keeps the player's progress.
import icons { Icon }
import router
import site
import storage
import ./game { Game }
import ./help { Help }
import ./offers { Offer }
import ./ordering { Request, order_room }
import ./play { Play }
import ./progress { Progress }
import ./rooms { Rooms }
import ./workshop { Order }

const config = site.Config { base: "./" }

claim never uses Storage.set except [save]

var house = offers.check_house()
live saved = storage.slot("carpets", Progress(), shows_notice: false)

// This is read just once, so that playing in another tab doesn't change the room in this one.
var room_left_open = @saved.value.latest
live wanted = router.query("room") else @room_left_open
live position = @house.find_where(offer => offer.id == @wanted) else 0
live order = Order.from_id(@wanted)
live request = Request.from_id(router.query("room") else "")

var made: Offer? = none

task fill_order {
  restart on @order

  if @order is some(order) and @made?.id != order.id() { @made = await offers.fill(order) }
}

// The room's address replaces the request's, so that ordering is one step of the history.
task answer_request {
  restart on @request

  asked = @request else return
  chosen = await offers.choose(asked.style, asked.scale)
  router.replace("?room={chosen.id}")
  @made = chosen
}

// The bare address follows the save, so it's no good to reload, to go back to or to share.
task name_room {
  run while router.query("room") is none

  router.replace("?room={@order?.id() else @house[@position].id}")
}

// This is none while a room is being chosen, or an order filled.
live offer: Offer? = match @order {
  some(order) => if @made?.id == order.id() { @made } else { none }
  none => if @request is none { @house[@position] } else { none }
}

// Opening a room saves over a text that can't be read, and the notice has to outlast that.
var has_lost_save = @saved.is_unreadable

task notice_lost_save {
  run while @saved.is_unreadable

  @has_lost_save = true
}

// These last until a reload, so that a dismissed notice doesn't come back at every move.
var has_failed_to_save = false
var is_failure_dismissed = false

var is_choosing = false
var is_helping = false

fn save(id: Text, game: Game) {
  claim Progress.record(id: id, game: game) called

  // The screen follows this value, but the browser may hold a newer one that it hasn't heard of.
  seen = @saved.value.laid_in(id)

  // That one may be unreadable, and this is the last chance to find out.
  if not @saved.is_unreadable {
    @saved.read_again()
    if @saved.is_unreadable { @has_lost_save = true }
  }

  @saved.change(it => it.record(id, seen, game))
  if @saved.has_failed { @has_failed_to_save = true }
}

view Page() {
  if @offer is some(offer) {
    <title>"{offer.name} · Exactly Two Carpets Deep"</title>
    <Play
      key={offer.id}
      offer={offer}
      saved={@saved.value.game(offer)}
      on.change={save(offer.id, value)}
    >
      view bar() {
        <Bar/>
        <Notices/>
      }
      view onward() { <Onward/> }
    </Play>

    // These are outside Play, which would take the pointer's events in them for moves.
    <Dialogs current={offer.id}/>
  } else {
    <main class="waiting dark">
      <Notices/>
      <p role="status">"Cutting carpets, and checking for a single layer…"</p>
    </main>
  }
}

view Bar() {
  solved = @house.count(offer => @saved.value.is_solved(offer.id))

  <header class="top">
    <p class="name">
      <img src="./icon.svg" alt="" width="28" height="28"/><span>"Exactly Two Carpets Deep"</span>
    </p>
    <button aria-label="How to play" on.click={@is_helping = true}>
      <Icon name={icons.circle_question_mark}/>
      <span class="wide-only">"How to play"</span>
    </button>
    <button aria-label="Rooms" on.click={@is_choosing = true}>
      <Icon name={icons.door_open}/>
      <span class="wide-only">"Rooms"</span>
      <small>"{solved}/{@house.size}"</small>
    </button>
  </header>
}

view Notices() {
  if @has_lost_save {
    <Notice class="lost-save" on.dismiss={@has_lost_save = false}>
      "Your saved rooms couldn't be read, so you're starting afresh."
    </Notice>
  }
  if @has_failed_to_save and not @is_failure_dismissed {
    <Notice on.dismiss={@is_failure_dismissed = true}>
      "Your changes couldn't be saved on this device."
    </Notice>
  }
}

view Notice(children: view(), on.dismiss, ...div) {
  <div class="notice" ...>
    <p role="alert">children()</p>
    <button class="ghost icon" aria-label="Dismiss" on.click={on.dismiss()}>
      <Icon name={icons.x}/>
    </button>
  </div>
}

view Dialogs(current: Str) {
  if @is_helping {
    <Help first={@house[0].room} on.close={@is_helping = false}/>
  }
  if @is_choosing {
    <Rooms
      offers={@house}
      progress={@saved.value}
      current={current}
      on.close={@is_choosing = false}
    />
  }
}

// Where to go after a win.
view Onward() {
  if @order is some(order) {
    <button class="onward" on.click={order_room(order.style, order.scale)}>
      "Another like it"
    </button>
  } else if @house.get(@position + 1) is some(next) {
    <a class="button onward" href="?room={next.id}">"Next room"<Icon name={icons.arrow_right}/></a>
  } else {
    <button class="onward" on.click={@is_choosing = true}>"More rooms"</button>
  }
}
