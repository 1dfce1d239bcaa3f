// What How to play shows.
import test_tabs { css, open_tab }
import ./player { press_all }

with test_tabs

test "the help's picture matches its captions, and keys don't reach the game behind it" {
  tab = open_tab("/")
  tab.click("How to play")
  expect tab.texts(css("figcaption span")) == ["Too thick", "Level", "Too thin"]
  expect tab.count(css("figure .bump:nth-child(3n + 1)")) == 2
  expect tab.count(css("figure .level:nth-child(3n + 2)")) == 2
  expect tab.count(css("figure .square:nth-child(3n) .missing")) == 2
  press_all(tab, "1 escape")
  expect tab.count(css("dialog")) == 0 and tab.is_disabled("Turn")
}

test "the help explains the three tools, and lists their keys" {
  tab = open_tab("/")
  tab.click("How to play")
  expect tab.texts(css(".helpers dt")) == ["Next place (N)", "Tack (T)", "Look under (L)"]
  tab.click(css("summary"))
  for label in ["Next place", "Tack or free a carpet", "Look under"] {
    expect tab.has_text(css(".shortcuts"), label)
  }
}
