import router
import ./workshop { Order, Scale, Style }

// Goes to a room of this kind that's new, as far as chance allows.
pub fn order_room(style: Style, scale: Scale) {
  order = Order { style, scale, number: 1 + Random.below(999_999) }
  router.push("?room={order.id()}")
}

pub view OrderForm(on.order) {
  var style = Style.two
  var scale = Scale.medium

  <form
    on.submit={
      order_room(@style, @scale)
      on.order()
    }
  >
    <select aria-label="Floor" value={edit @style}>
      for choice in Style.all { <option value={choice.name}>{choice.label}</option> }
    </select>
    <select aria-label="Size" value={edit @scale}>
      for choice in Scale.all { <option value={choice.name}>{choice.label}</option> }
    </select>
    <button class="primary">"Make a room"</button>
  </form>
}
