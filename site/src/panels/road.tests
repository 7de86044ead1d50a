import test_tabs { css, open_tab }
import ../helpers/games { a_score_of_greys, game_with }
import ../helpers/page { choose, figures, open_game, text_of, walk_to }
import ../rules/goose { Breed }
import ../rules/order { Order }

with test_tabs

test "the flock goes nowhere until a way is chosen, and then as far as the button said" {
  tab = open_game(a_score_of_greys())
  expect tab.texts(css(".ways small")) == [
    "15 miles, easy today",
    "4 days at today's pace",
    "87 lb 8 oz to glean",
    "33 miles, soft today",
    "6 days at today's pace",
    "No toll",
    "19 miles, hard today",
    "3 days at today's pace",
    "Toll 1s",
  ]
  expect text_of(tab, ".deeds small")
    == "Choose a way | Only in fields | A day to mend | Freshly shod"
  expect tab.is_disabled("Walk")

  choose(tab, "Turnpike to Saltby")
  expect text_of(tab, "#caption-walk") == "7 miles today"
  tab.click("Walk")
  expect text_of(tab, ".news") == "Walked 7 miles, at Agnes's pace."
  expect tab.is_visible("12 miles to Saltby") and figures(tab)[1] == "15s 8d"
  expect (tab.attribute(css(".ways .gauge div"), "style") else "").contains("36%")
}

test "arriving in a town asks for a new way, and offers fresh tar" {
  tab = open_game(a_score_of_greys())
  walk_to(tab, "Turnpike to Saltby")
  expect tab.is_visible("At Saltby") and tab.is_disabled("Walk")
  expect text_of(tab, "#caption-shoe") == "Tar for 3s 4d"
  tab.click("Shoe")
  expect figures(tab)[1] == "12s 4d" and tab.is_disabled("Shoe")
}

test "grazing thins the field, with a warning before the day that would harm it" {
  tab = open_game(a_score_of_greys())
  choose(tab, "Fields to Thorney")
  tab.click("Walk")
  expect text_of(tab, "#caption-graze") == "+13 lb 12 oz for 10d"

  // Of 1,400 ounces, each bird takes 11, 10 and 8, and another 7 would pass the half.
  for _ in 0..2 { tab.click("Graze") }

  expect text_of(tab, ".gleanings small") == "It will be good next year."
  tab.click("Graze")
  expect text_of(tab, ".gleanings strong") == "Parson's Piece, 51 lb 4 oz left"
  expect text_of(tab, ".gleanings small") == "Graze today, and it's thin next year."
  expect figures(tab)[1] == "14s 2d"
}

// The lightest of these thirty fetches less than the toll or the fee for the others.
test "an empty purse closes the turnpike and the grazing, but not the way" {
  tab = open_game(game_with(Order { geese: List.filled(30, Breed.grey), is_shod: false }))
  choose(tab, "Turnpike to Saltby")
  expect text_of(tab, "#caption-walk") == "Can't pay 1s 6d" and tab.is_disabled("Walk")
  expect text_of(tab, "#caption-shoe") == "Can't pay 5s"
  choose(tab, "Fields to Thorney")
  tab.click("Walk")
  expect text_of(tab, "#caption-graze") == "Can't pay 1s 3d"
}
