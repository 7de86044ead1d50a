// Paying a toll or a grazing fee with a goose, on the page. The rule is in rules/payment.tests.
import test_tabs { BrowserTab, css, open_tab }
import ./helpers/games {
  eleven_in_the_field, game_of, geese_of, in_parsons_piece, sixteen_at_home, ten_pounders, two_for,
}
import ./helpers/page {
  choose, figures, open_at_the_gate, open_game, question, saved_text, text_of,
}
import ./rules/game { Game }

with test_tabs

test "Walk asks for the lightest goose, and a yes sells it, pays the toll and walks" {
  set_time_limit(120s)
  tab = open_at_the_gate(sixteen_at_home())
  expect tab.is_visible("Toll 10d") and text_of(tab, "#caption-walk") == "Pay with Barnaby"
  if each(true, false) { tab.click("Walk") } else { tab.press("w") }
  expect tab.is_visible("Pay the toll with Barnaby?")
  expect question(tab)
    == "The village higgler gives 1s 5d for Barnaby, at 2¼d a lb."
      + " The toll for 15 geese is then 9d, which leaves 1s in the purse."

  tab.click("Pay and walk")
  expect figures(tab)[..5] == ["1", "1s", "15", "0", "1"]
  expect tab.is_visible("Day 2 of 42") and tab.is_visible("12 miles to Saltby")
  tab.click("Ledger")
  expect tab.texts(css(".books tbody tr > *"))[10..20] == [
    "19 August", "Sold Barnaby, 7 lb 11 oz at 2¼d a lb", "", "1s 5d", "1s 9d",
    "19 August", "Toll to Saltby", "9d", "", "1s",
  ]

  // The keys still work, and the way that was chosen isn't carried past Saltby.
  while not tab.is_visible("At Saltby") { tab.press("w") }

  expect text_of(tab, "#caption-walk") == "Choose a way"
}

// Agnes is 10 lb 12 oz after the walk, and a cottager gives 1s 6d for her.
test "the reckoning counts the goose as sold along the way, and the toll as a toll" {
  set_time_limit(120s)
  tab = open_at_the_gate(game_of(geese_of([(176, 0), (123, 0)]), pence: 0))
  for label in ["Walk", "Pay and walk", "Sell for 1s 6d", "Sell"] { tab.click(label) }

  expect tab.texts(css(".accounts dt"))[2..4] == ["Tolls", "Sold along the way"]
  expect tab.texts(css(".accounts dd"))[2..4] == ["−1d", "2s 11d"]
}

test "only a drover who's short of coin is asked" {
  set_time_limit(120s)
  (pence, way, is_asked, purse, walking) = each(
    (10, "Turnpike to Saltby", false, "0d", "16"),
    (9, "Turnpike to Saltby", true, "1s 5d", "15"),
    (4, "Lane to Otterford", false, "4d", "16"),
  )

  tab = open_game(sixteen_at_home(pence: pence))
  choose(tab, way)
  tab.click("Walk")
  if is_asked { tab.click("Pay and walk") }
  expect tab.count(css("dialog")) == 0 and tab.is_visible("Day 2 of 42")
  expect figures(tab)[1..3] == [purse, walking]
}

test "Graze asks for the lightest goose, and a yes sells it, pays the fee and grazes" {
  set_time_limit(120s)
  tab = open_game(eleven_in_the_field())
  expect text_of(tab, "#caption-graze") == "Pay with Keziah"
  if each(true, false) { tab.click("Graze") } else { tab.press("g") }
  expect tab.is_visible("Pay the grazing fee with Keziah?")
  expect question(tab)
    == "A cottager gives 1s 4d for Keziah, at 1¾d a lb."
      + " The grazing fee for 10 geese is then 5d, which leaves 1s 1d in the purse."

  tab.click("Pay and graze")
  expect figures(tab) == ["1", "1s 1d", "10", "0", "1", "10 lb 11 oz"]
  expect tab.is_visible("Day 2 of 42") and tab.is_visible("Parson's Piece, 80 lb 10 oz left")
}

test "a rider may be taken, and a tick makes no difference" {
  set_time_limit(120s)
  geese = geese_of([(144, 0), (144, 25), (144, 25), (192, 80)])
  var game = game_of(geese, ways: [:fen_causeway], pence: 0)
  expect game.play(:on_the_road(:lift(1)))
  tab = open_game(game)
  tab.click("Select Dorcas")
  choose(tab, "Turnpike to Crowhurst")
  tab.click("Walk")
  expect question(tab)
    == "The town poulterer gives 2s 5d for Barnaby, at 3¼d a lb."
      + " The toll for 3 geese is then 2d, which leaves 2s 3d in the purse."

  tab.click("Pay and walk")
  expect figures(tab)[..5] == ["1", "2s 3d", "3", "0", "1"] and tab.is_visible("0 of 2 seats")
}

test "the last goose isn't asked for, and nor is one for tar" {
  set_time_limit(120s)
  (one, four) = (ten_pounders(1), ten_pounders(4))
  (game, deed, caption) = each(
    (game_of(one, pence: 0), "Walk", "Can't pay 1d"),
    (in_parsons_piece(one), "Graze", "Can't pay 1d"),
    (game_of(four, ways: [:fen_causeway], pence: 0), "Shoe", "Can't pay 8d"),
  )

  tab = open_game(game)
  if deed == "Walk" { choose(tab, "Turnpike to Saltby") }
  expect text_of(tab, "#caption-{deed.lower_ascii()}") == caption and tab.is_disabled(deed)
  before = saved_text(tab)
  tab.press_in(deed, "enter")
  tab.press(deed.lower_ascii().first_bytes(1))
  expect tab.count(css("dialog")) == 0 and saved_text(tab) == before
}

test "declining changes nothing, and no key answers for the drover" {
  set_time_limit(120s)
  tab = open_at_the_gate(sixteen_at_home())
  before = saved_text(tab)
  for key in ["w", "w", "r"] { tab.press(key) }

  if each(true, false) { tab.click("Keep Barnaby") } else { tab.press("escape") }
  expect tab.count(css("dialog")) == 0 and saved_text(tab) == before
  tab.press("w")
  expect tab.is_visible("Pay the toll with Barnaby?")
}

// A drover may be tapping Enter on Graze, day after day, when the purse runs out.
test "pressing Enter once too often doesn't hand over a goose" {
  set_time_limit(120s)
  tab = open_game(eleven_in_the_field())
  before = saved_text(tab)
  tab.press_in("Graze", "enter")
  expect tab.is_visible("Pay the grazing fee with Keziah?")
  tab.press("enter")
  expect saved_text(tab) == before
}

// No name is longer than Alderman's.
test "the largest flock can pay with a goose on a phone" {
  set_time_limit(120s)
  geese = geese_of(List.filled_by(80, id => (if id == 69 { 123 } else { 160 }, 0)))
  bargains = [two_for(:anchor), two_for(:feathers), two_for(:george)]
  at_saltby = game_of(geese, bargains: bargains, ways: [:fen_causeway], pence: 30)
  in_a_field = in_parsons_piece(geese, pence: 30)
  (game, deed, yes, purse) =
    each((at_saltby, "Walk", "Pay and walk", "6d"), (in_a_field, "Graze", "Pay and graze", "3d"))

  tab = open_game(game)
  tab.resize(360, 740)
  if deed == "Walk" { choose(tab, "Turnpike to Crowhurst") }
  expect tab.has_text(deed, "Pay with Alderman")
  expect not tab.overflows_horizontally(deed) and not tab.overflows_horizontally(css("html"))

  tab.click(deed)
  box = tab.bounding_box(css("dialog"))
  expect box.x >= 0.0 and box.x + box.width <= 360.0 and box.y + box.height <= 740.0
  expect not tab.overflows_horizontally(css("dialog"))
  tab.click(yes)
  expect figures(tab)[1..3] == [purse, "79"]
}
