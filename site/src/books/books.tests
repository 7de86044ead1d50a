import test_tabs { BrowserTab, css, open_tab }
import ../helpers/games { a_score_of_greys, game_of, game_with, three_greys }
import ../helpers/page { cells, choose, figures, open_game, text_of }
import ../rules/goose { Goose }
import ../rules/order { Order }

with test_tabs

test "the flock book lists every bird, whether walking, riding or sold" {
  tab = open_game(game_of(three_greys))
  expect cells(tab, 5) == ["Sound", "Lame", "Tender"] and cells(tab, 6) == ["0%", "0%", "40%"]
  expect cells(tab, 7) == ["8 lb", "10 lb", "9 lb 6 oz"] and cells(tab, 8) == ["4s", "5s", "4s 8d"]

  tab.click("Cart Clover")
  tab.click("Sell for 1s 10d")
  tab.click("Sell")
  expect cells(tab, 4) == ["Walking", "Sold for 1s 10d", "In the cart"]
  expect text_of(tab, ".caption p") == "As they stand, the fair would give 8s 8d for them."
}

test "a full cart takes no more, and choosing a seat by hand relieves the boy" {
  tab = open_game(game_of(three_greys))
  tab.click("Have the boy do it daily")
  expect tab.is_disabled("Cart Agnes")
  tab.click("Set down Barnaby")
  tab.click("Cart Agnes")
  expect cells(tab, 4) == ["In the cart", "Walking", "In the cart"]
  expect not tab.is_checked("Have the boy do it daily")
}

test "the ledger runs from the opening purse to the one that's shown" {
  tab = open_game(game_of(three_greys))
  tab.click("Shoe")
  tab.click("Sell for 1s 10d")
  tab.click("Sell")
  choose(tab, "Turnpike to Saltby")
  tab.click("Rest")
  tab.click("Walk")
  tab.click("Ledger")
  expect cells(tab, 2) == [
    "Brought forward",
    "Bought 3 Fen Greys",
    "Tar and sand for 3 geese",
    "Sold Barnaby, 10 lb at 2¼d a lb",
    "Toll to Saltby",
  ]
  expect cells(tab, 3) == ["", "6s", "6d", "", "2d"] and cells(tab, 4) == ["", "", "", "1s 10d", ""]
  expect cells(tab, 5) == ["£1 6s", "£1", "19s 6d", "£1 1s 4d", "£1 1s 2d"]
  expect figures(tab)[1] == "£1 1s 2d" and cells(tab, 1).has("20 August")
}

test "the ledger names the cart's hire, and the field that was paid for" {
  var game = game_with(Order { geese: [:white], cart: :tumbril, is_shod: false })
  expect game.play(:on_the_road(:walk(:parsons_path)))
  expect game.play(:on_the_road(:graze))
  tab = open_game(game)
  tab.click("Ledger")
  expect cells(tab, 2)[1..] == ["Cart hire", "Bought 1 Great White", "Grazing on Parson's Piece"]
  expect cells(tab, 3)[1..] == ["4s", "3s 9d", "1d"]
}

test "the diary and the field book record a day's grazing" {
  tab = open_game(game_of(three_greys[..1]))
  tab.click("Cart Agnes")
  tab.click("Diary")
  expect tab.is_visible("The first day is still ahead of you.")
  choose(tab, "Fields to Thorney")
  tab.click("Walk")
  tab.click("Graze")
  expect tab.texts(css(".diary li")) == [
    "19 August, fine. Walked 4¼ miles, with every bird riding.",
    "20 August, fine. Grazed Parson's Piece, and the flock put on 11 oz.",
  ]

  tab.click("Fields")
  expect [1, 3, 4, 5, 6, 7].map(column => cells(tab, column)[0])
    == ["Parson's Piece", "Fair", "Good", "10d", "11 oz", "86 lb 13 oz"]
}

test "a year is listed once, from the moment that it ends" {
  tab = open_game(game_of(three_greys[..1]))
  tab.click("Years")
  expect tab.is_visible("You haven't finished a drove yet.")
  tab.click("Sell for 1s 6d")
  tab.click("Sell")
  expect cells(tab, 4) == ["−6d"]
  tab.click("Go home for the winter")
  tab.click("Go home")
  expect [1, 2, 3, 4, 5].flat_map(column => cells(tab, column))
    == ["1", "1", "0", "−6d", "£1 1s 6d"]
}

// Scrolls down the flock book, and returns the names that it saw. No bird's tick, name, feet,
// weight or button may be off to the side, or cut short.
fn read_down_the_flock(tab: BrowserTab, window_width: Int) -> Set<Text> {
  headings = List.filled_by(9, index => text_of(tab, ".book thead th:nth-child({index + 1})"))
  columns = [0] + ["Name", "Feet", "Weight", "Seat"].map(
    title => headings.find(title) else panic("no such column")
  )
  book = tab.bounding_box(css(".book"))
  expect book.x >= 0.0 and book.x + book.width <= F64(window_width)

  var names = Set<Text>()
  tab.scroll_by(css(".book"), 0.0, -9999.0)
  loop {
    for index in columns {
      boxes = tab.bounding_boxes(css(".book tbody tr:has(button) > :nth-child({index + 1})"))
      expect boxes.all(box => box.x >= book.x and box.x + box.width <= book.x + book.width)
    }

    unread = cells(tab, 2).filter(name => not names.has(name))
    if unread.is_empty() { return names }

    for name in unread {
      names.add(name)
      for index in columns {
        cell = css(".book tr:has([aria-label='Select {name}']) > :nth-child({index + 1})")
        expect not tab.overflows_horizontally(cell)
      }
    }

    tab.scroll_by(css(".book"), 0.0, 500.0)
  }
}

test "what a drover needs of the flock book shows at any width, without scrolling sideways" {
  set_time_limit(240s)
  tab = open_game(a_score_of_greys())
  tab.click("Cart the sorest")
  for width in [360, 390, 768, 1024, 1179, 1180] {
    tab.resize(width, 800)
    expect read_down_the_flock(tab, width).size == 20
  }
}

test "a phone has room for every name, and for the longest weight" {
  set_time_limit(240s)
  open_game(game_of(List.filled(80, Goose { breed: :grey, ounces: 334, soreness: 25 }))).close()
  tab = test_tabs.open_blank_tab()
  tab.resize(360, 800)
  tab.add_touch_screen()
  tab.visit("/")
  expect read_down_the_flock(tab, 360).size == 80
}

test "a narrow flock book keeps its ticks, its order and its other columns" {
  tab = open_game(game_of(three_greys))
  for label in ["Sell for 1s 10d", "Sell", "Weight", "Select Clover"] { tab.click(label) }

  tab.resize(360, 800)
  tab.click("Cart Clover")
  expect cells(tab, 5) == ["Cart", "Set down", "Sold"] and tab.is_checked("Select Clover")
  expect [2, 3, 4, 6, 7, 8, 9].map(column => cells(tab, column)[1])
    == ["Clover", "Tender", "9 lb 6 oz", "In the cart", "Fen Grey", "40%", "4s 8d"]
}
