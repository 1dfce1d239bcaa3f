// The page as a whole. README.md says which file has the tests of each subject.
import test_tabs { css, open_tab }
import ./player { layers, press_all, said }

with test_tabs

test "the first room has six bare squares that need two layers each" {
  tab = open_tab("/")
  expect tab.count(css(".square")) == 6 and tab.count(css(".missing")) == 12
  expect tab.texts(css("hgroup > *")) == ["Room 1 · Exactly 2 deep", "The Broom Cupboard"]
}

test "random use never breaks the page" {
  set_time_limit(120s)
  tab = open_tab("/")
  tab.run_random_steps(150)
}

test "the example in README.md wins the Broom Cupboard" {
  tab = open_tab("/?room=cupboard")
  for (keys, expected) in [
    ("1 n n", "0 1 1 / 0 1 1"),
    ("2 n n", "1 1 1 / 1 2 2"),
    ("3 n", "2 2 2 / 2 2 2"),
  ] {
    press_all(tab, keys)
    expect layers(tab) == expected
  }

  expect said(tab) == "Perfectly level, and every carpet used! Even the cat approves."
}
