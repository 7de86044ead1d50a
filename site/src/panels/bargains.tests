import test_tabs { css }
import ../helpers/games { game_of, near_saltby, sound_geese, two_for }
import ../helpers/page { choose, figures, open_game, text_of }
import ../rules/goose { Goose }

with test_tabs

test "an open bargain shows its terms, its days, its miles and the birds that would do" {
  geese = [200, 160, 159, 143].map(ounces => Goose { breed: :white, ounces })
  tab = open_game(game_of(geese, bargains: [two_for(:anchor), two_for(:swan, base_price: 8)]))
  expect tab.texts(css(".bargains li > *")) == [
    "The Anchor, Saltby",
    "2 geese of 9 lb or more, by day 4, at 9d a lb. Pledge 2s.",
    "4 days left. 19 miles by the shortest way. 3 heavy enough now.",
    "The Swan, Otterford",
    "2 geese of 10 lb or more, by day 12, at 8d a lb. Pledge 2s.",
    "12 days left. 33 miles by the shortest way. 2 heavy enough now.",
  ]

  // Otterford is now 12 miles to Saltby and 16 more, and each bird is four ounces lighter.
  choose(tab, "Turnpike to Saltby")
  tab.click("Walk")
  expect tab.texts(css(".standing")) == [
    "3 days left. 12 miles by the shortest way. 3 heavy enough now.",
    "11 days left. 28 miles by the shortest way. 1 heavy enough now.",
  ]
}

test "choosing a way loses nothing, and the first walk on it says what was lost and why" {
  tab = open_game(game_of(sound_geese(4), bargains: [two_for(:anchor), two_for(:swan)]))
  choose(tab, "Fields to Thorney")
  expect tab.count(css(".standing")) == 2 and text_of(tab, ".toast") == ""

  for label in ["Walk", "Walk anyway"] { tab.click(label) }

  news = "The Anchor's bargain was lost, since the flock took a way that doesn't lead to Saltby."
  expect text_of(tab, ".toast").starts_with(news)
  tab.click("Walk")
  expect tab.count(css(".toast")) <= 1
  tab.reload()
  expect text_of(tab, ".bargains .loss") == "{news} The inn kept the pledge of 2s."
  expect text_of(tab, ".bargains strong") == "The Swan, Otterford"
}

test "resting on the morning after the last day loses the bargain, and costs nothing more" {
  tab = open_game(near_saltby(sound_geese(2), day: 5))
  expect tab.is_visible("Day 5 of 42")
  expect text_of(tab, ".standing")
    == "No days left, so deliver this morning. You're there. 2 heavy enough now."
  for label in ["Rest", "Rest anyway"] { tab.click(label) }

  expect text_of(tab, ".bargains").contains("lost, since the geese weren't delivered by day 4.")
  expect figures(tab)[1] == "£1"
}
