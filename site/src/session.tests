import json
import random
import test_tabs
import ./helpers/games {
  at_home_with, eleven_in_the_field, game_of, near_saltby, sound_geese, three_at_saltby,
}
import ./helpers/page {
  figures, open_game, saved_game, saved_text, store_game, store_text, text_of,
}
import ./rules/game { Homestead }
import ./rules/goose { Goose }

with test_tabs

type Screen = home | road | reckoning | ruin

// A game that shows this screen, with this many pence more than it needs to.
fn game_on(screen: Screen, extra: u8) -> Game {
  if screen is :home | :ruin {
    purse: Size = if screen == :home { 720 } else { 0 }
    return at_home_with(purse + extra)
  }

  var away = game_of([Goose { breed: :grey, ounces: 160 }], pence: 240 + Int(extra))
  if screen == :reckoning { expect away.play(:on_the_road(:sell([0]))) }
  away
}

// The other tab's game allows each of these moves too, so the rules can't be what refuses them.
test "no control changes a game that the player hasn't seen" {
  set_time_limit(120s)
  (screen, clicks) = each(
    (Screen.home, "Buy 16 geese"),
    (Screen.road, "Walk"),
    (Screen.road, "Rest"),
    (Screen.road, "Shoe"),
    (Screen.road, "Cart the sorest"),
    (Screen.road, "Have the boy do it daily"),
    (Screen.road, "Sell for 1s 10d,Sell"),
    (Screen.road, "New game,Start afresh"),
    (Screen.reckoning, "Go home for the winter,Go home"),
    (Screen.ruin, "Begin again"),
  )

  tab = open_game(game_on(screen, 0))
  if screen == :road { page.choose(tab, "Lane to Otterford") }
  shown = figures(tab)
  unseen = game_on(screen, 1)
  store_game(tab, unseen, is_heard: false)
  for label in clicks.split(',') { tab.click(label) }

  expect saved_text(tab) == json.encode(unseen)
  expect tab.is_visible("That can't be done any more.") and figures(tab) != shown
}

test "a yes to starting afresh is refused if another tab has played on, until it's asked again" {
  set_time_limit(120s)
  (screen, move) = each((Screen.road, "Rest"), (Screen.home, "Buy 16 geese"))
  tab = open_game(game_on(screen, 0))
  tab.click("New game")
  other = test_tabs.open_tab("/")
  other.click(move)
  newer = saved_game(other)
  tab.click("Start afresh")
  expect tab.is_visible("That can't be done any more.") and saved_game(tab) == newer

  for label in ["New game", "Start afresh"] { tab.click(label) }

  expect figures(tab) == ["1", "£3"] and figures(other) == ["1", "£3"]
}

// Each game has the button that asks a question there, and the one that says yes.
fn questions() -> List<(Game, Text, Text)> {
  [
    (game_on(:home, 0), "New game", "Start afresh"),
    (game_on(:road, 0), "New game", "Start afresh"),
    (three_at_saltby(), "Sell for 2s 5d", "Sell"),
    (three_at_saltby(), "Deliver", "Hand them over"),
    (eleven_in_the_field(), "Graze", "Pay and graze"),
    (near_saltby(sound_geese(3), day: 5), "Rest", "Rest anyway"),
    (game_on(:reckoning, 0), "Go home for the winter", "Go home"),
  ]
}

// What another tab could make of this game, by one move or by starting afresh.
fn games_after(game: Game) -> List<Game> {
  moves: List<Move> = [
    :let_boy_load_cart(true),
    :set_out(suggested_order(game.purse())),
    :on_the_road(:rest),
    :on_the_road(:set_down(0)),
    :go_home,
  ]

  var later: List<Game> = [Game(2)]
  for move in moves {
    var next = copy game
    if next.play(move) and next != game { later.push(next) }
  }

  later
}

test "a yes changes the game that it was asked of, and no other" {
  set_time_limit(240s)
  (start, ask, yes) = questions()[each(0..questions().size)]

  // With the cart loaded, a word to the boy changes the game but not its drove.
  var asked_of = copy start
  _ = asked_of.play(:on_the_road(:cart_the_sorest))
  tab = open_game(asked_of)
  for newer in games_after(asked_of) {
    tab.click(ask)
    store_game(tab, newer)

    // Some questions go with the screen that asked them.
    if tab.is_visible(yes) {
      tab.click(yes)
      expect tab.is_visible("That can't be done any more.")
    }

    expect saved_game(tab) == newer
    store_game(tab, asked_of)
    tab.reload()
  }

  for label in [ask, yes] { tab.click(label) }

  expect saved_game(tab) != asked_of and not tab.is_visible("That can't be done any more.")
}

// In the next two, what's shown isn't what's stored, and yet no other tab has played.
test "play goes on while the browser's storage is full, and is saved once there's room" {
  tab = open_game(game_on(:road, 0))
  tab.set_storage_full(true)
  for _ in 0..2 { tab.click("Rest") }

  tab.set_storage_full(false)
  tab.click("Rest")
  tab.reload()
  expect tab.is_visible("Day 4 of 42")
}

test "a save that can't be read doesn't stop a new game, and is put aside" {
  tab = open_game(game_on(:road, 0))
  store_text(tab, "torn")
  tab.reload()
  for label in each("Buy 16 geese", "New game,Start afresh").split(',') { tab.click(label) }

  expect tab.stored(:local, "{save_key}.unread") == "torn"
  expect not tab.is_visible("That can't be done any more.")
}

const game_is_new = "Your saved game couldn't be read, so this is a new one."

const game_is_kept =
  "Your saved game couldn't be read. The game on screen will be saved at your next move."

test "a save that's damaged under an open tab doesn't make its game a new one" {
  tab = open_game(game_on(:road, 0))
  tab.click("Rest")
  store_text(tab, "torn")
  expect tab.is_visible("Day 2 of 42") and text_of(tab, ".alert") == game_is_kept
  tab.click("Rest")
  expect text_of(tab, ".alert") == ""
  tab.reload()
  expect tab.is_visible("Day 3 of 42")
}

type Happening = damage | reload | move | save_elsewhere | erase

test "the banner calls a game new just if the page opened on a save that's still damaged" {
  set_time_limit(240s)

  // Every two happenings get a turn straight after some damage.
  var runs =
    Happening.all.flat_map(first => Happening.all.map(next => [Happening.damage, first, next]))
  var rng = random.new(1), banner = ""
  rng.shuffle(edit runs)
  tab = test_tabs.open_tab("/")
  for turn, happening in runs.flat_map(run => run) {
    shown = figures(tab)
    match happening {
      :damage => store_text(tab, "torn {turn}")
      :reload => tab.reload()
      :move => tab.click(if tab.is_visible("Rest") { "Rest" } else { "Buy 16 geese" })
      :save_elsewhere => store_game(tab, game_on(:road, 0))
      :erase => store_text(tab, none)
    }

    banner = match happening {
      :damage => if banner == "" { game_is_kept } else { banner }
      :reload if banner != "" => game_is_new
      else => ""
    }

    expect text_of(tab, ".alert") == banner
    if happening == :damage { expect figures(tab) == shown }
    if banner == game_is_new { expect figures(tab) == ["1", "£3"] }
  }
}
