import test_tabs { css }
import ../helpers/games { game_of, one_goose, two_riders }
import ../helpers/page { figures, open_game, ride_to_the_fair, saved_game }

with test_tabs

test "twenty-five pounds win the farm" {
  set_time_limit(120s)
  tab = open_game(game_of(two_riders, pence: 6000 + 8 - 101))
  ride_to_the_fair(tab)
  expect tab.is_visible("You made the price of a farm in 1 year!")
}

// The higgler's 1s 10d makes £24 18s 2d up to just £25.
test "a farm that's won stays won, though the purse falls below its price" {
  set_time_limit(120s)
  triumph = "You made the price of a farm in 1 year!"
  tab = open_game(one_goose(pence: 25 * 240 - 22))
  for label in ["Sell for 1s 10d", "Sell"] { tab.click(label) }

  expect tab.is_visible("Sold up early") and tab.is_visible(triumph)
  for label in ["Go home for the winter", "Go home", "Buy 80 geese"] { tab.click(label) }

  tab.click(css(".book thead [type=checkbox]"))
  for label in ["Sell 80 geese", "Sell"] { tab.click(label) }

  expect figures(tab)[0] == "2" and saved_game(tab).purse() < 25 * 240
  expect tab.is_visible("Sold up early") and tab.is_visible(triumph)
}
