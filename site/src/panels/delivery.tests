import test_tabs { BrowserTab, css, open_tab }
import ../helpers/games {
  game_of, near_saltby, sound_geese, ten_pounders, three_at_saltby, two_for,
}
import ../helpers/page { cells, figures, open_game, question, saved_text, text_of }
import ../rules/goose { Goose }

with test_tabs

test "the ticked birds are delivered only if they're just what the inn wants" {
  set_time_limit(120s)
  tab = open_game(three_at_saltby())
  before = saved_text(tab)
  for (name, reason) in [
    ("Agnes", "The inn wants just 2 geese, and you've ticked 1 in the flock book."),
    ("Clover", "You've ticked Clover, who is under 9 lb."),
    ("Barnaby", "The inn wants just 2 geese, and you've ticked 3 in the flock book."),
  ] {
    tab.click("Select {name}")
    expect text_of(tab, "#caption-deliver") == reason and tab.is_disabled("Deliver")
    tab.press_in("Deliver", "enter")
    expect tab.count(css("dialog")) == 0 and saved_text(tab) == before
  }

  tab.click("Select Clover")
  expect text_of(tab, "#caption-deliver") == "The 2 you ticked, for 15s 8d and the pledge."
  for label in ["Deliver", "Hand them over"] { tab.click(label) }

  expect figures(tab)[..5] == ["1", "£1 17s 8d", "1", "0", "2"]
  expect tab.is_visible("Day 4 of 42") and tab.is_visible("0 of 2 seats")
  expect text_of(tab, ".bargains")
    == "The Anchor's bargain was kept, and the pledge of 2s came back."
  expect tab.count(css(".books input:checked")) == 0 and not tab.is_visible("Deliver")

  tab.click("Ledger")
  expect cells(tab, 2)[2..] == [
    "Pledge paid to the Anchor",
    "Sold Agnes to the Anchor, 11 lb 15 oz at 9d a lb",
    "Sold Barnaby to the Anchor, 9 lb at 9d a lb",
    "Pledge returned by the Anchor",
  ]
  expect cells(tab, 4)[2..] == ["", "8s 11d", "6s 9d", "2s"]
}

test "with nothing ticked, the question names the sorest that will do, and the money" {
  birds = [(159, 80), (160, 25), (176, 25), (160, 25), (208, 0)]
  geese = birds.map(((ounces, soreness)) => Goose { breed: :white, ounces, soreness })
  tab = open_game(game_of(geese, bargains: [two_for(:swan, base_price: 8)], ways: [:long_drift]))
  tab.click("Deliver")
  expect tab.is_visible("Deliver 2 geese to the Swan?")
  expect question(tab)
    == "The Swan gives 14s for Barnaby and Clover, at 8d a lb, and returns your pledge of 2s."
  tab.click("Hand them over")
  expect figures(tab)[1] == "£1 16s"

  // The button has gone, and the keys still work.
  tab.press("r")
  expect tab.is_visible("Day 2 of 42")
}

test "delivering the whole flock says that it ends the drove, and the reckoning has the bargain" {
  tab = open_game(
    game_of(
      ten_pounders(2),
      bargains: [two_for(:wheatsheaf, base_price: 10)],
      ways: [:long_drift, :wold_road, :ridge_road],
      day: 20,
    )
  )
  tab.click("Deliver")
  expect question(tab)
    == "The Wheatsheaf gives £1 for Agnes and Barnaby, at 1s a lb, and returns your pledge of 2s."
      + " This ends the year's drove."

  tab.click("Hand them over")
  expect tab.is_visible("Go home for the winter") and figures(tab)[1] == "£2 2s"
  expect text_of(tab, ".bargains")
    == "The Wheatsheaf's bargain was kept, and the pledge of 2s came back."
}

test "Deliver says why it can't be done outside the town, or with too few that are heavy enough" {
  geese = [200, 143].map(ounces => Goose { breed: :white, ounces })
  (to_go, reason) = each(
    (1, "Only at the Anchor, in Saltby."),
    (0, "The inn wants 2 geese of 9 lb or more, and you have 1."),
  )

  tab = open_game(near_saltby(geese, to_go: to_go))
  expect text_of(tab, "#caption-deliver") == reason and tab.is_disabled("Deliver")
}

test "three bargains fit a phone, with Deliver just below the day's other buttons" {
  bargains = [two_for(:anchor), two_for(:swan), two_for(:barley_mow)]
  tab = open_game(game_of(sound_geese(4), bargains: bargains, ways: [:fen_causeway]))
  tab.resize(360, 740)
  expect not tab.overflows_horizontally(css("html"))
    and not tab.overflows_horizontally(css(".panel"))
  expect tab.bounding_box("Deliver").y - tab.bounding_box("Walk").y < 100.0
}
