// Selling geese along the way, by the straggler's button or by the ticks in the flock book.
import random
import test_tabs { BrowserTab, css, open_tab }
import ./helpers/games { four_footsore_greys, game_of, three_greys }
import ./helpers/page { cells, figures, open_at_the_gate, open_game }

with test_tabs

test "a sale is quoted beside the fair's price, and can be thought better of" {
  tab = open_at_the_gate(four_footsore_greys())
  tab.click("Sell for 1s 10d")
  expect tab.is_visible(
    "The village higgler offers 1s 10d, at 2¼d a lb. The fair would give 5s for that weight."
  )
  tab.click("Keep")
  expect figures(tab) == ["1", "£1", "4", "0", "0", "10 lb"]
}

test "the ticked birds are sold together, however they're sorted, and not twice" {
  tab = open_game(game_of(three_greys))
  tab.click("Weight")
  expect cells(tab, 2) == ["Agnes", "Clover", "Barnaby"]
  tab.click("Select Agnes")
  tab.click("Select Clover")
  tab.click("Sell 2 geese")
  tab.click("Sell")
  expect cells(tab, 4) == ["Sold for 1s 6d", "Sold for 1s 9d", "Walking"]

  tab.click("Select Agnes")
  tab.click("Select Barnaby")
  expect tab.is_visible("Sell 1 goose")
}

type Aside = decline | escape | let_quote_lapse | read_other_books | read_advice | rest

fn turn_aside(tab: BrowserTab, aside: Aside) {
  if aside is :decline | :escape | :let_quote_lapse { tab.click("Sell 2 geese") }
  match aside {
    :decline => tab.click("Keep")
    :escape => tab.press("escape")
    :let_quote_lapse => {
      open_tab("/").click("Rest")
      tab.click("Sell")
    }
    :read_other_books => for book in ["Ledger", "Diary", "Fields", "Years", "Flock"] {
      tab.click(book)
    }
    :read_advice => for label in ["How to play", "Back to the geese"] { tab.click(label) }
    :rest => tab.click("Rest")
  }
}

test "the flock book keeps its ticks and its order through anything but a sale" {
  set_time_limit(120s)
  var asides: List<Aside> = Aside.all, rng = random.new(each(1, 2))
  rng.shuffle(edit asides)
  tab = open_game(game_of(three_greys))
  for label in ["Weight", "Select Agnes", "Select Clover"] { tab.click(label) }

  for aside in asides {
    turn_aside(tab, aside)
    expect cells(tab, 2) == ["Agnes", "Clover", "Barnaby"]
    expect cells(tab, 2).map(name => tab.is_checked("Select {name}")) == [true, true, false]
  }

  tab.click("Sell 2 geese")
  tab.click("Sell")
  expect tab.count(css(".books input:checked")) == 0 and figures(tab)[4] == "2"
}
