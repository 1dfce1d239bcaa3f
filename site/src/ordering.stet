// The form that orders a room.
import ./address { order_room }
import ./workshop { Scale, Style }

pub view OrderForm(on.order) {
  var style = Style.two
  var scale = Scale.medium

  <form
    on.submit={
      order_room(@style, @scale)
      on.order()
    }
  >
    <select aria-label="Floor" value={edit @style}>
      for choice in Style.all { <option value={choice.name}>{choice.label}</option> }
    </select>
    <select aria-label="Size" value={edit @scale}>
      for choice in Scale.all { <option value={choice.name}>{choice.label}</option> }
    </select>
    <button class="primary">"Make a room"</button>
  </form>
}
