// How the page's address names a room.
import router
import ./workshop { Scale, Style, split_id }

pub fn link_to(id: Str) -> Href { "?room={id}" }

// The bare address has none.
pub live room_id = router.query("room")

// An order that has no number yet. It has an address too, so that Back and a reload work while its
// room is being chosen.
pub data Request { style: Style, scale: Scale }

pub fn Request.id(self) -> Text { "{@style.name}-{@scale.name}-new" }

pub fn Request.from_id(id: Str) -> Request? {
  (style, scale, ending) = try split_id(id)
  if ending == "new" { Request { style, scale } } else { none }
}

// Goes to a room of this kind that's new, as far as chance allows.
pub fn order_room(style: Style, scale: Scale) {
  router.push(link_to(Request { style, scale }.id()))
}
