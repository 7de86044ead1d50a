import test_tabs { BrowserTab, css, open_tab }
import ../helpers/games {
  a_score_of_greys, game_of, sold_up_early, sound_geese, ten_pounders, three_at_saltby, two_for,
  two_riders,
}
import ../helpers/page { cells, choose, figures, open_game, records, ride_to_the_fair, text_of }
import ../rules/country { Way }
import ../rules/goose { Goose }

with test_tabs

test "the fair pays by weight, the accounts add up, and the takings start the next year" {
  set_time_limit(120s)
  tab = open_game(game_of(two_riders))
  ride_to_the_fair(tab)
  expect text_of(tab, ".news")
    == "2 geese weighed 17 lb 2 oz, at 6d a lb. Barnaby was heaviest, at 9 lb 5 oz."
  expect text_of(tab, ".accounts dt")
    == "Purse at the start | Geese bought | Tolls | Sold at the fair | Purse now, up 3s 9d"
  expect text_of(tab, ".accounts dd") == "£1 4s | −4s | −8d | 8s 5d | £1 7s 9d"
  expect text_of(tab, ".savings p") == "A farm of your own costs £25. You need £23 12s 3d more."
  expect tab.count(css(".scene .bird")) == 2

  tab.click("Go home for the winter")
  tab.click("Go home")
  expect figures(tab) == ["2", "£1 7s 9d"] and tab.is_visible("Buy 7 geese")
}

// Priced together, their 14 lb 14 oz would be 7s 5¼d.
test "the reckoning says that each bird's price is rounded down" {
  geese = [two_riders[0], Goose { breed: :grey, ounces: 81 }]
  turnpikes: List<Way> = [:fen_causeway, :salt_road, :tollerton_road, :kings_road]
  tab = open_game(game_of(geese, ways: turnpikes, to_go: 28))
  for label in ["Cart the sorest", "Walk", "Ledger"] { tab.click(label) }

  expect tab.is_visible("Each bird is priced alone, and rounded down to the penny.")
  expect cells(tab, 2)[2..]
    == ["Sold Agnes, 9 lb 14 oz at 6d a lb", "Sold Barnaby, 5 lb at 6d a lb"]
  expect cells(tab, 4)[2..] == ["4s 11d", "2s 6d"]
}

test "a flock that never leaves is sold at home when the six weeks are up" {
  set_time_limit(120s)
  tab = open_game(game_of(two_riders))
  for _ in 0..42 { tab.click("Rest") }

  expect text_of(tab, ".news")
    == "You ended 93 miles short of Aldminster. The village higgler took the flock."
  expect text_of(tab, ".accounts dd") == "£1 4s | −4s | 3s 11d | £1 3s 11d"
  expect text_of(tab, ".balance dt") == "Purse now, down 1d"
}

test "Rest asks nothing on the last day, and a town's poulterer takes the flock" {
  tab = open_game(game_of(ten_pounders(2), ways: [:fen_causeway], day: 42))
  tab.click("Rest")
  expect tab.count(css("dialog")) == 0 and tab.is_visible("Too late for the fair")
  expect text_of(tab, ".news")
    == "You ended 76 miles short of Aldminster. The town poulterer took the flock."
  expect figures(tab)[1] == "£1 5s 4d"
}

test "next year's map shows the field that was stripped" {
  set_time_limit(120s)
  tab = open_game(a_score_of_greys())
  choose(tab, "Fields to Thorney")
  tab.click("Walk")
  for _ in 0..10 { tab.click("Graze") }
  for _ in 0..31 { tab.click("Rest") }

  expect text_of(tab, ".legacy") == "Next year, Parson's Piece will be bare."
  tab.click("Go home for the winter")
  tab.click("Go home")
  expect text_of(tab, ".patch:not(.heart-fair) text") == "Parson's Piece, bare"
}

test "going home asks first, and staying changes nothing" {
  set_time_limit(120s)
  tab = open_game(sold_up_early())
  before = records(tab)
  tab.click("Go home for the winter")
  expect text_of(tab, "dialog").contains("ledger and diary won't be kept")
  if each(false, true) { tab.press("escape") } else { tab.click("Stay") }
  expect records(tab) == before

  for label in ["Go home for the winter", "Go home", "Years"] { tab.click(label) }

  expect figures(tab) == ["2", "£1 1s 5d"] and tab.count(css(".books tbody tr")) == 1
}

test "pressing Enter twice doesn't go home" {
  tab = open_game(sold_up_early())
  tab.press_in("Go home for the winter", "enter")
  expect tab.is_focused("Stay")
  tab.press("enter")
  expect figures(tab)[0] == "1" and tab.is_focused("Go home for the winter")
}

test "the reckoning and the book of years show a bargain that was kept" {
  set_time_limit(120s)
  tab = open_game(three_at_saltby())
  for label in ["Deliver", "Hand them over", "Sell for 2s 5d", "Sell", "Years"] { tab.click(label) }

  expect tab.texts(css(".accounts dt"))[2..6]
    == ["Pledges paid", "Pledges returned", "Sold to inns", "Sold along the way"]
  expect text_of(tab, ".accounts dd") == "£1 8s | −6s | −2s | 2s | 15s 8d | 2s 5d | £2 1d"
  expect text_of(tab, ".bargains")
    == "The Anchor's bargain was kept, and the pledge of 2s came back."

  for label in ["Go home for the winter", "Go home"] { tab.click(label) }

  expect text_of(tab, ".books tbody td") == "1 | 3 | 0 | 12s 1d | £2 1d | 1 of 1"
}

test "the reckoning shows a lost bargain's pledge as paid and not returned" {
  var game =
    game_of(sound_geese(2, breed: :grey), bargains: [two_for(:anchor), two_for(:swan)], day: 4)
  expect game.play(:on_the_road(:rest)) and game.play(:on_the_road(:sell([0, 1])))
  tab = open_game(game)
  expect text_of(tab, ".accounts dt")
    == "Purse at the start | Geese bought | Pledges paid | Sold along the way | Purse now, down 3s 4d"
  expect text_of(tab, ".accounts dd") == "£1 8s | −4s | −4s | 4s 8d | £1 4s 8d"
  expect tab.texts(css(".bargains li")) == [
    "The Anchor's bargain was lost, since the geese weren't delivered by day 4. The inn kept the pledge of 2s.",
    "The Swan's bargain was lost, since fewer than 2 geese were left. The inn kept the pledge of 2s.",
  ]

  tab.click("Years")
  expect text_of(tab, ".books tbody td:last-child") == "0 of 2"
}
