import router
import ./workshop { Scale, Style }

// An order that has no number yet. It has an address too, so that Back and a reload work while its
// room is being chosen.
pub data Request { style: Style, scale: Scale }

fn Request.id(self) -> Text { "{@style.name}-{@scale.name}-new" }

pub fn Request.from_id(id: Str) -> Request? {
  [style, scale, "new"] = id.split('-').list() else return none
  Request { style: try Style.from_name(style), scale: try Scale.from_name(scale) }
}

// Goes to a room of this kind that's new, as far as chance allows.
pub fn order_room(style: Style, scale: Scale) {
  request = Request { style, scale }
  router.push("?room={request.id()}")
}

pub view OrderForm(on.order) {
  var style = Style.two
  var scale = Scale.medium

  <form
    on.submit={
      order_room(@style, @scale)
      on.order()
    }
  >
    <select aria-label="Floor" value={edit @style}>
      for choice in Style.all { <option value={choice.name}>{choice.label}</option> }
    </select>
    <select aria-label="Size" value={edit @scale}>
      for choice in Scale.all { <option value={choice.name}>{choice.label}</option> }
    </select>
    <button class="primary">"Make a room"</button>
  </form>
}
