import test_tabs { css }
import ../helpers/games { at_home_with, one_goose }
import ../helpers/page { figures, open_game }

with test_tabs

test "a drover who's a penny short of the cheapest bird is ruined" {
  tab = open_game(at_home_with(23))
  expect tab.is_visible("With 1s 11d in your purse, nobody in Sedge End will sell you a bird.")
}

test "selling the last goose for less than another costs is ruin" {
  tab = open_game(one_goose(pence: 0))
  tab.click("Sell for 1s 10d")
  expect tab.has_text(css("dialog"), "This ends the year's drove.")
  tab.click("Sell")
  expect tab.is_visible("Sold up early")
  tab.click("Go home for the winter")
  tab.click("Go home")
  tab.click("Begin again")
  expect figures(tab) == ["1", "£3"]
}
