import random
import test_tabs { BrowserTab, css, open_blank_tab, open_tab }
import ../helpers/games { at_home_with, drove_in, game_offering }
import ../helpers/page {
  cells, choose, figures, open_game, saved_game, store_game, store_text, text_of,
}

with test_tabs

fn bill(tab: BrowserTab) -> Text { tab.texts(css(".bill p")).join("") }

test "the bill and the picture follow the order, and buying pays that bill" {
  tab = open_tab("/")

  // That's 4 × 24d, 8 × 33d and 4 × 45d for the birds, and 16 × 2d for their shoes.
  expect bill(tab) == "That comes to £2 7s 8d, and leaves 12s 4d for the road."
  expect tab.count(css(".scene .shod")) == 16

  tab.click("One Great White fewer")
  tab.click("Shoe them in tar and sand")
  choose(tab, "The miller's cart")
  expect bill(tab) == "That comes to £2 5s 3d, and leaves 14s 9d for the road."
  expect tab.count(css(".scene .white")) == 3 and tab.count(css(".scene .shod")) == 0

  tab.click("Buy 15 geese")
  expect figures(tab)[..5] == ["1", "14s 9d", "15", "0", "0"]
}

test "a thin purse gets a warning, and an overdrawn one can't buy" {
  tab = open_tab("/")
  for _ in 0..3 { tab.click("One Great White more") }

  expect bill(tab)
    == "That comes to £2 19s 5d, and leaves only 7d. Tolls, tar and grazing may take 14s 3d."
  expect not tab.is_disabled("Buy 19 geese")
  tab.click("One Fen Grey more")
  expect bill(tab) == "That comes to £3 1s 7d, which is 1s 7d more than you have."
  expect tab.is_disabled("Buy 20 geese")
}

test "two shillings buy one Fen Grey, but not its shoes" {
  tab = open_game(at_home_with(24))
  expect ["Fen Greys", "Saddlebacks", "Great Whites"].map(pen => tab.value(pen)) == ["0", "0", "0"]
  expect bill(tab) == "A drove needs at least one goose."
  tab.click("One Fen Grey more")
  expect bill(tab) == "That comes to 2s 2d, which is 2d more than you have."
  for label in ["Shoe them in tar and sand", "Buy 1 goose"] { tab.click(label) }

  expect figures(tab)[..3] == ["1", "0d", "1"]
}

test "the bill follows a count as it's typed, and one click or tap buys that" {
  set_time_limit(120s)
  is_by_touch = each(false, true)
  tab = open_blank_tab()
  if is_by_touch { tab.add_touch_screen() }
  tab.visit("/")
  for (typed, button, words) in [
    ("2", "Buy 10 geese", "£1 10s 2d, and leaves £1 9s 10d for the road."),
    ("13", "Buy 21 geese", "£3 2s 3d, which is 2s 3d more than you have."),
    ("", "Buy 8 geese", "£1 4s 4d, and leaves £1 15s 8d for the road."),
    ("geese", "Buy 8 geese", "£1 4s 4d, and leaves £1 15s 8d for the road."),
    ("12", "Buy 20 geese", "£2 19s 4d, and leaves only 8d. Tolls, tar and grazing may take 15s."),
  ] {
    tab.type("Saddlebacks", typed)
    expect bill(tab) == "That comes to {words}" and tab.value("Saddlebacks") == typed
    expect tab.is_disabled(button) == (typed == "13")
  }

  if is_by_touch { tab.tap("Buy 20 geese") } else { tab.click("Buy 20 geese") }
  expect figures(tab)[..3] == ["1", "8d", "20"]
}

// The line about the limit goes, which moves the button. That mustn't happen under the press.
test "the first press of Buy counts, after typing a full flock down" {
  tab = open_game(at_home_with(25 * 240))
  expect ["Fen Greys", "Saddlebacks", "Great Whites"].map(pen => tab.value(pen))
    == ["20", "40", "20"]
  tab.type("Saddlebacks", "10")
  expect bill(tab) == "That comes to £7 14s 10d, and leaves £17 5s 2d for the road."
  tab.click("Buy 50 geese")
  expect figures(tab)[..3] == ["1", "£17 5s 2d", "50"]
}

// What a player might type in a pen, and how many birds that asks for.
const typings: List<(Text, Int)> = [
  ("", 0), ("geese", 0), ("1.5", 0), ("7x", 0), ("-3", 0), ("0", 0), ("3", 3), ("07", 7),
  (" 12 ", 12), ("+9", 9), ("１５", 15), ("41", 41), ("500", 500), ("99999999999999999999", 500),
]

// Changes the order in some way, and keeps `counts` up with it. The focus stays where it lands.
fn fiddle(tab: BrowserTab, edit counts: List<Int>, edit rng: random.Rng) {
  pen = rng.below(3)
  (title, room) = (Breed.all[pen].title, 80 - counts.sum() + counts[pen])
  match rng.below(8) {
    0 => choose(tab, Cart.all[rng.below(3)].title)
    1 => tab.click("Shoe them in tar and sand")
    2 if counts[pen] < room => {
      tab.click("One {title} more")
      counts[pen] += 1
    }
    3 if counts[pen] > 0 => {
      tab.click("One {title} fewer")
      counts[pen] -= 1
    }
    else => {
      (typed, wanted) = typings[rng.below(typings.size)]
      tab.type("{title}s", typed)
      counts[pen] = min(wanted, room)
    }
  }
}

test "however an order is made, the page shows it at once, and one press buys just that" {
  set_time_limit(240s)
  var rng = random.new(each(0..16)), counts: List<Int> = [20, 40, 20]
  tab = open_game(at_home_with(25 * 240))
  for _ in 0..6 {
    fiddle(tab, edit counts, edit rng)
    expect text_of(tab, ".bill button") == "Buy {geese(counts.sum())}"
    expect Breed.all.map(breed => tab.count(css(".scene .{breed.name}"))) == counts
  }

  billed = bill(tab)
  expect tab.is_disabled(css(".bill button")) == (counts.sum() == 0)
  if counts.sum() == 0 { return }

  tab.click(css(".bill button"))
  flock = drove_in(saved_game(tab)).flock
  expect Breed.all.map(breed => flock.birds.count(bird => bird.goose.breed == breed)) == counts
  expect billed.starts_with("That comes to {money(25 * 240 - flock.ledger.purse)},")
}

test "a typed count is kept to what makes sense" {
  tab = open_tab("/")
  for (typed, kept) in [
    ("geese", "0"), ("500", "68"), ("1,000", "0"), ("-3", "0"), ("", "0"), ("07", "7"), ("0", "0"),
  ] {
    tab.type("Fen Greys", typed)
    tab.press("tab")
    expect tab.value("Fen Greys") == kept
  }

  tab.type("Saddlebacks", "0")
  tab.type("Great Whites", "0")
  tab.press("enter")
  expect bill(tab) == "A drove needs at least one goose." and tab.is_disabled("Buy 0 geese")
}

test "an emptied box can be typed in, and gives way to the buttons and to another tab's game" {
  tab = open_tab("/")
  tab.type("Saddlebacks", "")
  for key in ["x", "backspace", "1", "1"] { tab.press(key) }

  expect tab.value("Saddlebacks") == "11" and tab.is_visible("Buy 19 geese")
  tab.click("One Saddleback fewer")
  expect tab.value("Saddlebacks") == "10"

  tab.type("Saddlebacks", "geese")
  store_game(tab, at_home_with(25 * 240))
  expect tab.value("Saddlebacks") == "40" and tab.is_visible("Buy 80 geese")
}

test "the limit is written by the pens just while it stops their + buttons" {
  tab = open_game(at_home_with(24 * 240))
  for (greys, whites) in [(80, 0), (79, 0), (79, 1)] {
    for (pen, count) in [("Saddlebacks", 0), ("Great Whites", whites), ("Fen Greys", greys)] {
      tab.type(pen, "{count}")
      tab.press("enter")
    }

    is_full = greys + whites == 80
    expect tab.is_disabled("One Fen Grey more") == is_full
    expect tab.is_visible(css(".pens + p", text: "A flock is 80 birds at most.")) == is_full
  }
}

fn offers(tab: BrowserTab) -> List<Text> { tab.texts(css(".inn-offer > *")) }

fn order_whites(tab: BrowserTab, count: Int) {
  for (pen, wanted) in [("Fen Greys", 0), ("Saddlebacks", 0), ("Great Whites", count)] {
    tab.type(pen, "{wanted}")
    tab.press("enter")
  }
}

test "the offers show their terms, and none is chosen at first" {
  tab = open_game(game_offering([:anchor, :swan, :wheatsheaf]))
  expect offers(tab) == [
    "The Anchor, Saltby",
    "6 geese of 9 lb or more, by day 4, at 10d a lb",
    "Pledge 6s",
    "The Swan, Otterford",
    "6 geese of 10 lb or more, by day 12, at 8d a lb",
    "Pledge 6s",
    "The Wheatsheaf, Sheafley",
    "6 geese of 9 lb or more, by day 24, at 10d a lb",
    "Pledge 6s",
  ]
  expect tab.count(css(".inn-offer :checked")) == 0
}

test "each offer wants two geese for every whole pound, and a shilling for each" {
  set_time_limit(120s)
  (purse, wanted) = each((2 * 240 - 1, 2), (2 * 240, 4), (5 * 240 - 1, 8), (5 * 240, 10))
  tab = open_game(at_home_with(purse))
  expect tab.texts(css(".inn-offer small")).map(terms => terms.starts_with("{wanted} geese of "))
    == [true, true, true]
  expect tab.texts(css(".inn-offer span")) == List.filled(3, "Pledge {wanted}s")
}

test "neither a reload nor another flock alters an offer, even before the game's first move" {
  tab = open_tab("/")
  if each(false, true) {
    store_text(tab, "torn")
    tab.reload()
  }

  shown = offers(tab)
  order_whites(tab, 3)
  expect shown.size == 9 and offers(tab) == shown
  for _ in 0..2 {
    tab.reload()
    expect offers(tab) == shown
  }

  expect offers(open_tab("/")) == shown
}

test "the bill includes each pledge, and says why a flock won't do for its bargains" {
  set_time_limit(120s)
  tab = open_game(game_offering([:anchor, :swan]))
  order_whites(tab, 12)
  choose(tab, "The Anchor, Saltby")
  expect bill(tab).starts_with("That comes to £2 13s, and leaves only 7s.")
  choose(tab, "The Swan, Otterford")
  expect bill(tab).starts_with("That comes to £2 19s, and leaves only 1s.")

  order_whites(tab, 11)
  expect bill(tab) == "That's too few. You're promising 12 geese, and buying 11."
  expect tab.is_disabled("Buy 11 geese")
  order_whites(tab, 13)
  expect bill(tab) == "That comes to £3 2s 11d, which is 2s 11d more than you have."
  expect tab.is_disabled("Buy 13 geese")

  order_whites(tab, 12)
  for label in ["Buy 12 geese", "Ledger"] { tab.click(label) }

  expect figures(tab)[1] == "1s"
  expect cells(tab, 2)[3..] == ["Pledge paid to the Anchor", "Pledge paid to the Swan"]
}

test "bargains that no route can keep are refused, until one is given up" {
  tab = open_game(game_offering([:feathers, :wheatsheaf]))
  for inn in ["The Wheatsheaf, Sheafley", "The Feathers, Quilling"] { choose(tab, inn) }

  expect bill(tab) == "No route passes both Quilling and Sheafley."
    and tab.is_disabled("Buy 16 geese")
  choose(tab, "The Feathers, Quilling")
  tab.click("Buy 16 geese")
  expect figures(tab)[1] == "6s 4d"
}

test "the bill names all three towns that no route passes, and then prices the two that one does" {
  tab = open_game(game_offering([:swan, :feathers, :wheatsheaf]))
  for inn in ["The Swan, Otterford", "The Feathers, Quilling", "The Wheatsheaf, Sheafley"] {
    choose(tab, inn)
  }

  expect bill(tab) == "No route passes all of Otterford, Quilling and Sheafley."
  expect tab.is_disabled("Buy 16 geese")
  choose(tab, "The Feathers, Quilling")
  expect bill(tab)
    == "That comes to £2 19s 8d, and leaves only 4d. Tolls, tar and grazing may take 12s."
  expect tab.is_enabled("Buy 16 geese")
}

test "the right edge of a pen's + adds a bird of that breed, in any window" {
  set_time_limit(120s)
  tab = open_tab("/")
  for width in [360, 521, 600, 961, 970, 1024, 1080, 1300] {
    tab.resize(width, 1200)
    expect not tab.overflows_horizontally(css(".pen"))

    plus = tab.bounding_box("One Saddleback more")
    tab.point_at("One Saddleback more", plus.width - 2.0, plus.height / 2.0)
    tab.pointer_down()
    tab.pointer_up()
    expect ["Fen Greys", "Saddlebacks", "Great Whites"].map(pen => tab.value(pen))
      == ["4", "9", "4"]
    tab.click("One Saddleback fewer")
  }
}
