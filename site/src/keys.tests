import test_tabs { css }
import ./helpers { a_score_of_greys, figures, open_game, text_of }

with test_tabs

test "a drove can be played by the keys, and a held key counts once" {
  tab = open_game(a_score_of_greys())
  tab.press("w")
  expect text_of(tab, ".today strong") == "Day 1 of 42"
  for key in ["3", "w", "1", "g", "s", "c"] { tab.press(key) }

  expect tab.is_visible("12 miles to Saltby")
    and figures(tab)[..5] == ["1", "15s 8d", "18", "2", "0"]

  tab.key_down("r")
  tab.key_repeat("r")
  tab.key_up("r")
  expect text_of(tab, ".today strong") == "Day 3 of 42"
}

test "the keys do nothing while the advice is open" {
  tab = open_game(a_score_of_greys())
  tab.click("How to play")
  tab.press("r")
  tab.click("Back to the geese")
  expect tab.count(css("dialog")) == 0 and text_of(tab, ".today strong") == "Day 1 of 42"
}
