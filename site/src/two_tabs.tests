// A move, or a yes to a question, changes only the game that the player saw.
import json
import test_tabs { css, open_tab }
import ./helpers/games {
  a_score_of_greys, at_home_with, eleven_in_the_field, game_of, near_saltby, one_goose,
  sixteen_at_home, sold_up_early, sound_geese, three_at_saltby, two_for,
}
import ./helpers/page {
  choose, figures, open_game, records, saved_game, saved_text, store_game, walk_to,
}
import ./rules/drove { Step }
import ./rules/game { Game, Move }
import ./rules/order { suggested_order }

with test_tabs

const refusal = "That can't be done any more."

test "two tabs drive the same flock" {
  tab = open_game(a_score_of_greys())
  other = open_tab("/")
  choose(other, "Lane to Otterford")
  walk_to(tab, "Turnpike to Saltby")
  expect other.is_visible("At Saltby") and other.is_disabled("Walk")
  other.click("Shoe")
  expect figures(tab)[1] == "12s 4d" and tab.is_disabled("Shoe")
}

type Screen = home | road | reckoning | ruin

// A game that shows this screen, with this many pence more than it needs to.
fn game_on(screen: Screen, extra: u8) -> Game {
  if screen is :home | :ruin {
    purse: Size = if screen == :home { 720 } else { 0 }
    return at_home_with(purse + extra)
  }

  var away = one_goose(pence: 240 + Int(extra))
  if screen == :reckoning { expect away.play(:on_the_road(:sell([0]))) }
  away
}

// The other tab's game allows each of these moves too, so the rules can't be what refuses them.
test "no control changes a game that the player hasn't seen" {
  set_time_limit(120s)
  (screen, clicks) = each(
    (Screen.home, "Buy 16 geese"),
    (Screen.road, "Walk"),
    (Screen.road, "Rest"),
    (Screen.road, "Shoe"),
    (Screen.road, "Cart the sorest"),
    (Screen.road, "Have the boy do it daily"),
    (Screen.road, "Sell for 1s 10d,Sell"),
    (Screen.road, "New game,Start afresh"),
    (Screen.reckoning, "Go home for the winter,Go home"),
    (Screen.ruin, "Begin again"),
  )

  tab = open_game(game_on(screen, 0))
  if screen == :road { choose(tab, "Lane to Otterford") }
  shown = figures(tab)
  unseen = game_on(screen, 1)
  store_game(tab, unseen, is_heard: false)
  for label in clicks.split(',') { tab.click(label) }

  expect saved_text(tab) == json.encode(unseen)
  expect tab.is_visible(refusal) and figures(tab) != shown
}

test "a yes to a sale, a delivery or a payment is refused if another tab has moved first" {
  set_time_limit(120s)
  at_saltby =
    game_of(sound_geese(4), bargains: [two_for(:anchor), two_for(:swan)], ways: [:fen_causeway])
  (game, ask, meanwhile, yes) = each(
    (one_goose(), "Sell for 1s 10d", "Walk", "Sell"),
    (at_saltby, "Deliver", "Rest", "Hand them over"),
    (at_saltby, "Deliver", "Deliver,Hand them over", "Hand them over"),
    (sixteen_at_home(), "Walk", "Rest", "Pay and walk"),
    (sixteen_at_home(), "Walk", "Walk,Pay and walk", "Pay and walk"),
  )

  (tab, other) = (open_game(game), open_tab("/"))
  if game != at_saltby {
    choose(tab, "Turnpike to Saltby")
    choose(other, "Turnpike to Saltby")
  }

  tab.click(ask)
  for label in meanwhile.split(',') { other.click(label) }

  newer = saved_text(other)
  tab.click(yes)
  expect tab.is_visible(refusal) and saved_text(tab) == newer and figures(tab) == figures(other)
}

// The higgler would give 1s 10d for the one goose, and out on the lane a cottager gives 1s 5d.
test "a yes is refused even if this tab hasn't yet heard of the other's move" {
  set_time_limit(120s)
  (game, ask, step, yes, shown) = each(
    (one_goose(), "Sell for 1s 10d", Step.walk(:long_drift), "Sell", "1 £1 1 0 0"),
    (eleven_in_the_field(), "Graze", Step.rest, "Pay and graze", "1 2d 11 0 0"),
  )

  tab = open_game(game)
  tab.click(ask)
  var newer = copy game
  expect newer.play(:on_the_road(step))
  store_game(tab, newer, is_heard: false)
  tab.click(yes)
  expect tab.is_visible(refusal) and saved_text(tab) == json.encode(newer)
  expect figures(tab)[..5].join(" ") == shown
}

test "a yes to starting afresh is refused if another tab has played on, until it's asked again" {
  set_time_limit(120s)
  (screen, move) = each((Screen.road, "Rest"), (Screen.home, "Buy 16 geese"))
  tab = open_game(game_on(screen, 0))
  tab.click("New game")
  other = open_tab("/")
  other.click(move)
  newer = saved_game(other)
  tab.click("Start afresh")
  expect tab.is_visible(refusal) and saved_game(tab) == newer

  for label in ["New game", "Start afresh"] { tab.click(label) }

  expect figures(tab) == ["1", "£3"] and figures(other) == ["1", "£3"]
}

test "a yes to going home is refused once another tab has finished the next year" {
  set_time_limit(120s)
  tab = open_game(sold_up_early())
  tab.click("Go home for the winter")
  other = open_tab("/")
  for label in ["Go home for the winter", "Go home", "Buy 5 geese"] { other.click(label) }

  other.click(css(".book thead [type=checkbox]"))
  for label in ["Sell 5 geese", "Sell"] { other.click(label) }

  second_year = records(other)
  tab.click("Go home")
  expect tab.is_visible(refusal) and tab.is_visible("Sold up early")
  expect figures(tab)[0] == "2" and records(tab) == second_year
}

// Each game has the button that asks a question there, and the one that says yes.
fn questions() -> List<(Game, Text, Text)> {
  [
    (game_on(:home, 0), "New game", "Start afresh"),
    (one_goose(), "New game", "Start afresh"),
    (three_at_saltby(), "Sell for 2s 5d", "Sell"),
    (three_at_saltby(), "Deliver", "Hand them over"),
    (eleven_in_the_field(), "Graze", "Pay and graze"),
    (near_saltby(sound_geese(3), day: 5), "Rest", "Rest anyway"),
    (game_on(:reckoning, 0), "Go home for the winter", "Go home"),
  ]
}

// What another tab could make of this game, by one move or by starting afresh.
fn games_after(game: Game) -> List<Game> {
  moves: List<Move> = [
    :let_boy_load_cart(true),
    :set_out(suggested_order(game.purse())),
    :on_the_road(:rest),
    :on_the_road(:set_down(0)),
    :go_home,
  ]

  var later: List<Game> = [Game(2)]
  for move in moves {
    var next = copy game
    if next.play(move) and next != game { later.push(next) }
  }

  later
}

test "a yes changes the game that it was asked of, and no other" {
  set_time_limit(240s)
  (start, ask, yes) = questions()[each(0..questions().size)]

  // With the cart loaded, a word to the boy changes the game but not its drove.
  var asked_of = copy start
  _ = asked_of.play(:on_the_road(:cart_the_sorest))
  tab = open_game(asked_of)
  for newer in games_after(asked_of) {
    tab.click(ask)
    store_game(tab, newer)

    // Some questions go with the screen that asked them.
    if tab.is_visible(yes) {
      tab.click(yes)
      expect tab.is_visible(refusal)
    }

    expect saved_game(tab) == newer
    store_game(tab, asked_of)
    tab.reload()
  }

  for label in [ask, yes] { tab.click(label) }

  expect saved_game(tab) != asked_of and not tab.is_visible(refusal)
}
