import test_tabs { BrowserTab, css, open_tab }
import ../helpers { choose, figures, open_game }
import ../rules/fields { Countryside }
import ../rules/game { Game, Homestead }

with test_tabs

fn bill(tab: BrowserTab) -> Text { tab.texts(css(".bill p")).join("") }

test "the bill and the picture follow the order, and buying pays that bill" {
  tab = open_tab("/")

  // That's 4 × 24d, 8 × 33d and 4 × 45d for the birds, and 16 × 2d for their shoes.
  expect bill(tab) == "That comes to £2 7s 8d, and leaves 12s 4d for the road."
  expect tab.count(css(".scene .shod")) == 16

  tab.click("One Great White fewer")
  tab.click("Shoe them in tar and sand")
  choose(tab, "The miller's cart")
  expect bill(tab) == "That comes to £2 5s 3d, and leaves 14s 9d for the road."
  expect tab.count(css(".scene .white")) == 3 and tab.count(css(".scene .shod")) == 0

  tab.click("Buy 15 geese")
  expect figures(tab)[..5] == ["1", "14s 9d", "15", "0", "0"]
}

test "a thin purse gets a warning, and an overdrawn one can't buy" {
  tab = open_tab("/")
  for _ in 0..3 { tab.click("One Great White more") }

  expect bill(tab)
    == "That comes to £2 19s 5d, and leaves only 7d. Tolls, tar and grazing may take 14s 3d."
  expect not tab.is_disabled("Buy 19 geese")
  tab.click("One Fen Grey more")
  expect bill(tab) == "That comes to £3 1s 7d, which is 1s 7d more than you have."
  expect tab.is_disabled("Buy 20 geese")
}

test "a typed count is kept to what makes sense" {
  tab = open_tab("/")
  for (typed, kept) in [("geese", "4"), ("500", "68"), ("-3", "0")] {
    tab.type("Fen Greys", typed)
    tab.press("tab")
    expect tab.value("Fen Greys") == kept
  }

  tab.type("Saddlebacks", "0")
  tab.type("Great Whites", "0")
  tab.press("enter")
  expect bill(tab) == "A drove needs at least one goose." and tab.is_disabled("Buy 0 geese")
}

test "the limit is written by the pens just while it stops their + buttons" {
  tab = open_game(Game.at_stage(1, :at_home(Homestead { purse: 24 * 240, land: Countryside() })))
  for (greys, whites) in [(80, 0), (79, 0), (79, 1)] {
    for (pen, count) in [("Saddlebacks", 0), ("Great Whites", whites), ("Fen Greys", greys)] {
      tab.type(pen, "{count}")
      tab.press("enter")
    }

    is_full = greys + whites == 80
    expect tab.is_disabled("One Fen Grey more") == is_full
    expect tab.is_visible(css(".pens + p", text: "A flock is 80 birds at most.")) == is_full
  }
}
