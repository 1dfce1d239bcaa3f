// Which room an address, a reload and Back lead to.
import test_tabs { css, open_tab }
import ./player { cupboard_keys, press_all }

with test_tabs

test "reloading the bare address keeps its room, though another tab has opened a different one" {
  tab = open_tab("/")
  _ = open_tab("/?room=pantry")
  tab.reload()
  expect tab.texts(css("h1")) == ["The Broom Cupboard"] and tab.address() == "/?room=cupboard"
}

test "Back after a reload returns to the room that was won at the bare address" {
  tab = open_tab("/")
  press_all(tab, cupboard_keys)
  tab.click("Next room")
  tab.reload()
  tab.back()
  expect tab.texts(css("h1")) == ["The Broom Cupboard"] and tab.is_visible("Next room")
}
